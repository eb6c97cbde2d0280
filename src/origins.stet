// Finds the lots for which the records don't say where they came from.

import graph { Graph }
import ./bits { Bits, Placed }
import ./links { too_large }
import ./transfers { Transfers }

pub table GapReason | description: Str {
  no_record         | "has no record of being received or made"
  no_inputs         | "has a mixing record with no inputs"
  circular          | "can't have been made first, as its records go in a circle"
}

// Returns them in the order of their numbers.
internal fn find_gaps(
  lot_count: Size,
  received: Bits,
  transfers: Transfers,
) -> List<(u32, GapReason)> {
  proved require every number in 0..transfers.kinds.size {
    every lot in transfers.outputs_of(number) { lot < lot_count }
  }

  claim every gap in result { gap.0 < lot_count }

  var has_source = copy received, reasons = Map<u32, GapReason>()
  for number in 0..transfers.count() {
    invariant every lot, _ in reasons { lot < lot_count }

    recipe = transfers.at(number)
    if not recipe.kind.is_origin { continue }
    for lot in recipe.outputs { has_source.add(lot) }
    if recipe.inputs.is_empty() { reasons[recipe.outputs[0]] = :no_inputs }
  }

  // A lot with no record is already a gap, so what's made from it isn't another.
  var starts = copy received
  for lot in has_source.complement(lot_count).list() {
    invariant every gap, _ in reasons { gap < lot_count }

    reasons[lot] = :no_record
    starts.add(lot)
  }

  unmade = makeable(transfers, starts, lot_count).complement(lot_count)
  for lot in circular_lots(transfers, Placed.of(unmade)) {
    invariant every gap, _ in reasons { gap < lot_count }

    reasons[lot] = :circular
  }

  var gaps = reasons.into_list()
  gaps.sort_by_int(((lot, _)) => lot)
  gaps
}

// A recipe whose first `ready` inputs have been made. `next` is another that waits for the same
// lot.
data Waiter { recipe: u32, ready: u32, next: u32? }

type Making {
  made: Bits,
  awaited: Bits,
  waiters: List<Waiter> = [],
  last_waiter: Map<u32, u32> = Map(),  // For each lot that's awaited.
  woken: List<u32> = [],
}

// Marks each lot that some recipe can make from lots that are already marked, until there are no
// more. Recipes come in any order, so one that isn't ready waits for its first unmarked input.
fn makeable(transfers: Transfers, take starts: Bits, lot_count: Size) -> Bits {
  var making = Making { made: starts, awaited: Bits.with_room_for(lot_count) }
  for number in 0..transfers.count() {
    if not transfers.kinds[number].is_origin { continue }
    making.attempt(transfers, u32(number), 0)
    while making.woken.pop() is some(at) {
      waiter = making.waiters[at]
      if waiter.next is some(next) { making.woken.push(next) }
      making.attempt(transfers, waiter.recipe, waiter.ready)
    }
  }

  take making.made
}

inline fn Making.attempt(edit self, transfers: Transfers, number: u32, ready: u32) {
  recipe = transfers.at(number)
  for at in Int(ready)..recipe.inputs.size {
    input = recipe.inputs[at]
    if @made.has(input) { continue }
    @awaited.add(input)
    next = @last_waiter.put(input, u32(@waiters.size))
    @waiters.push(Waiter { recipe: number, ready: u32(at), next })
    return
  }

  for lot in recipe.outputs {
    @made.add(lot)
    if @awaited.has(lot) and @last_waiter.swap_remove(lot) is some(waiter) { @woken.push(waiter) }
  }
}

// A lot that can't be made always needs another such lot, so they all lead back to circles. This
// returns the lots on those circles, since that's where a record is missing.
fn circular_lots(transfers: Transfers, unmade: Placed) -> List<u32> {
  claim every lot in result { unmade.holds(lot) }

  if unmade.count == 0 { return [] }

  var needs = List<(Int, Int)>()
  for number in 0..transfers.count() {
    recipe = transfers.at(number)
    if not recipe.kind.is_origin { continue }
    for lot in recipe.outputs {
      place = unmade.find(lot) else continue
      for input in recipe.inputs {
        if unmade.find(input) is some(needed) { needs.push((place, needed)) }
      }
    }
  }

  stuck = Graph.from_edges(unmade.count, needs) else panic(too_large)
  components = stuck.strongly_connected_components()
  unmade.bits.list().filter(lot => stuck.is_on_cycle(components, unmade.place_of(lot)))
}
