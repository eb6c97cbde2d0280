part of origins

// Whether this transfer is a source record of the lot.
internal spec fn makes(transfers: Transfers, number: Int, lot: Int) -> Bool {
  transfers.kind_of(number).is_origin
    and any output in transfers.outputs_of(number) { output == lot }
}

// These two look at the first `count` transfers.
internal spec fn is_output(transfers: Transfers, count: Int, lot: Int) -> Bool {
  any number in 0..count { makes(transfers, number, lot) }
}

internal spec fn is_empty_mix(transfers: Transfers, count: Int, lot: Int) -> Bool {
  any number in 0..count {
    makes(transfers, number, lot) and transfers.inputs_of(number).is_empty()
  }
}

internal spec fn can_make(transfers: Transfers, starts: Bits, lot: Int, steps: Int) -> Bool {
  decreases max(steps, 0)

  starts.holds(lot)
    or steps > 0 and any number in 0..transfers.kinds.size {
      makes(transfers, number, lot) and every input in transfers.inputs_of(number) {
        can_make(transfers, starts, input, steps - 1)
      }
    }
}

internal spec fn Origins.are_right(
  self,
  lot_count: Int,
  received: Bits,
  transfers: Transfers,
) -> Bool {
  count = transfers.kinds.size
  (every gap in @gaps { gap.0 < lot_count })
    and (every lot: u32 {
      @gaps.has((lot, :no_record))
        == (lot < lot_count and not received.holds(lot) and not is_output(transfers, count, lot))
    })
    and (every lot: u32 {
      if is_empty_mix(transfers, count, lot) {
        any gap in @gaps { gap.0 == lot }
      }
    })
    and (every gap in @gaps {
      if gap.1 is :no_inputs { is_empty_mix(transfers, count, gap.0) }
    })
    and (every lot: u32 {
      if @starts.holds(lot) { received.holds(lot) or @gaps.has((lot, :no_record)) }
    })
    and every lot in 0..lot_count {
      @unmade.holds(lot) or can_make(transfers, @starts, lot, @depth.steps)
    }
}

// Whether the first `count` inputs of a source record have been made.
spec fn is_ready(transfers: Transfers, made: Bits, number: Int, count: Int) -> Bool {
  0 <= number < transfers.kinds.size
    and transfers.kind_of(number).is_origin
    and every at, input in transfers.inputs_of(number) { at >= count or made.holds(input) }
}

spec fn Making.is_sound(self, transfers: Transfers) -> Bool {
  @depth.steps >= 0
    and (every lot: Int {
      if @starts.holds(lot) { @made.holds(lot) }
    })
    and (every lot: Int {
      if @made.holds(lot) { can_make(transfers, @starts, lot, @depth.steps) }
    })
    and every waiter in @waiters { is_ready(transfers, @made, waiter.recipe, waiter.ready) }
}

proof fn can_still_make(transfers: Transfers, starts: Bits, steps: Int) {
  require steps >= 0
  claim every lot: Int {
    if can_make(transfers, starts, lot, steps) { can_make(transfers, starts, lot, steps + 1) }
  }

  if steps > 0 { can_still_make(transfers, starts, steps - 1) }
}

proof fn one_step_deeper(transfers: Transfers, starts: Bits, made: Bits, number: Int, steps: Int) {
  require steps >= 0, is_ready(transfers, made, number, transfers.inputs_of(number).size)
  require every lot: Int {
    if made.holds(lot) { can_make(transfers, starts, lot, steps) }
  }

  claim every lot: Int {
    if made.holds(lot) or makes(transfers, number, lot) {
      can_make(transfers, starts, lot, steps + 1)
    }
  }

  can_still_make(transfers, starts, steps)
}
