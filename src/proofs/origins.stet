part of origins

// Whether this transfer is a source record of the lot.
internal spec fn makes(transfers: Transfers, number: Int, lot: Int) -> Bool {
  transfers.kind_of(number).is_origin
    and any output in transfers.outputs_of(number) { output == lot }
}

// These two look at the first `count` transfers.
internal spec fn is_output(transfers: Transfers, count: Int, lot: Int) -> Bool {
  any number in 0..count { makes(transfers, number, lot) }
}

internal spec fn is_empty_mix(transfers: Transfers, count: Int, lot: Int) -> Bool {
  any number in 0..count {
    makes(transfers, number, lot) and transfers.inputs_of(number).is_empty()
  }
}

internal spec fn can_make(transfers: Transfers, starts: Bits, lot: Int, steps: Int) -> Bool {
  decreases max(steps, 0)

  starts.holds(lot)
    or steps > 0 and any number in 0..transfers.kinds.size {
      makes(transfers, number, lot) and every input in transfers.inputs_of(number) {
        can_make(transfers, starts, input, steps - 1)
      }
    }
}

// Whether none of these lots can have come before all the others.
internal spec fn are_stuck(transfers: Transfers, received: Bits, lots: Bits) -> Bool {
  every lot: Int {
    if lots.holds(lot) {
      not received.holds(lot) and every number in 0..transfers.kinds.size {
        if makes(transfers, number, lot) {
          any input in transfers.inputs_of(number) { lots.holds(input) }
        }
      }
    }
  }
}

internal spec fn Origins.are_right(
  self,
  lot_count: Int,
  received: Bits,
  transfers: Transfers,
) -> Bool {
  count = transfers.kinds.size
  (every gap in @gaps { gap.0 < lot_count })
    and (every lot: u32 {
      @gaps.has((lot, :no_record))
        == (lot < lot_count and not received.holds(lot) and not is_output(transfers, count, lot))
    })
    and (every lot: u32 {
      @gaps.has((lot, :no_inputs)) == is_empty_mix(transfers, count, lot)
    })
    and (every gap in @gaps {
      if gap.1 is :circular { @unmade.holds(gap.0) }
    })
    and are_stuck(transfers, received, @unmade)
    and (every lot: u32 {
      if @starts.holds(lot) { received.holds(lot) or @gaps.has((lot, :no_record)) }
    })
    and every lot in 0..lot_count {
      @unmade.holds(lot) or can_make(transfers, @starts, lot, @depth.steps)
    }
}

// Whether the first `count` inputs of a source record have been made.
spec fn is_ready(transfers: Transfers, made: Bits, number: Int, count: Int) -> Bool {
  0 <= number < transfers.kinds.size
    and transfers.kind_of(number).is_origin
    and every at, input in transfers.inputs_of(number) { at >= count or made.holds(input) }
}

spec fn Making.is_sound(self, transfers: Transfers) -> Bool {
  @depth.steps >= 0
    and (every lot: Int {
      if @starts.holds(lot) { @made.holds(lot) }
    })
    and (every lot: Int {
      if @made.holds(lot) { can_make(transfers, @starts, lot, @depth.steps) }
    })
    and every waiter in @waiters { is_ready(transfers, @made, waiter.recipe, waiter.ready) }
}

spec fn is_carried_out(transfers: Transfers, made: Bits, number: Int) -> Bool {
  not transfers.kind_of(number).is_origin
    or every output in transfers.outputs_of(number) { made.holds(output) }
}

// Whether no source record could make anything more.
spec fn is_closed(transfers: Transfers, made: Bits) -> Bool {
  every number in 0..transfers.kinds.size {
    is_carried_out(transfers, made, number)
      or any input in transfers.inputs_of(number) { not made.holds(input) }
  }
}

// The lot that the waiter at this position waits for, or -1.
spec fn awaited_by(transfers: Transfers, waiters: [Waiter], at: Int) -> Int {
  waiter = waiters.get(at) else return -1
  input = transfers.inputs_of(waiter.recipe).get(waiter.ready) else return -1
  input
}

// Whether following `next` from the waiter at `first` comes to the one at `at`.
spec fn comes_to(transfers: Transfers, waiters: [Waiter], first: Int, at: Int) -> Bool {
  at <= first < waiters.size
    and awaited_by(transfers, waiters, first) == awaited_by(transfers, waiters, at)
}

// Whether each lot's list has all the waiters for that lot.
spec fn Making.is_linked(self, transfers: Transfers) -> Bool {
  (every at in 0..@waiters.size { awaited_by(transfers, @waiters, at) >= 0 })
    and (every at in 0..@waiters.size {
      lot = awaited_by(transfers, @waiters, at)
      @made.holds(lot)
        or @awaited.holds(lot)
          and @last_waiter.get(u32(lot)) is some(last)
          and comes_to(transfers, @waiters, last, at)
    })
    and every later, waiter in @waiters {
      every at in 0..later {
        if comes_to(transfers, @waiters, later, at) {
          waiter.next is some(next) and comes_to(transfers, @waiters, next, at)
        }
      }
    }
}

// Whether the waiter at this position still lacks its lot, or is about to be attempted.
spec fn Making.is_pending(self, transfers: Transfers, at: Int) -> Bool {
  not @made.holds(awaited_by(transfers, @waiters, at))
    or any first in @woken { comes_to(transfers, @waiters, first, at) }
}

spec fn Making.has_seen_to(self, transfers: Transfers, number: Int) -> Bool {
  is_carried_out(transfers, @made, number)
    or any at, waiter in @waiters { waiter.recipe == number and @is_pending(transfers, at) }
}

// Whether no lot has been unmade since `before`, and no waiter forgotten.
spec fn Making.continues(self, before: Making, transfers: Transfers) -> Bool {
  (every lot: Int {
    if before.made.holds(lot) { @made.holds(lot) }
  })
    and every at, waiter in before.waiters {
      @waiters.get(at) == waiter
        and (not before.is_pending(transfers, at) or @is_pending(transfers, at))
    }
}

proof fn can_still_make(transfers: Transfers, starts: Bits, steps: Int) {
  require steps >= 0
  claim every lot: Int {
    if can_make(transfers, starts, lot, steps) { can_make(transfers, starts, lot, steps + 1) }
  }

  if steps > 0 { can_still_make(transfers, starts, steps - 1) }
}

proof fn one_step_deeper(transfers: Transfers, starts: Bits, made: Bits, number: Int, steps: Int) {
  require steps >= 0, is_ready(transfers, made, number, transfers.inputs_of(number).size)
  require every lot: Int {
    if made.holds(lot) { can_make(transfers, starts, lot, steps) }
  }

  claim every lot: Int {
    if made.holds(lot) or makes(transfers, number, lot) {
      can_make(transfers, starts, lot, steps + 1)
    }
  }

  can_still_make(transfers, starts, steps)
}
