// Finds the lots for which the records don't say where they came from.

part proofs/origins

import graph { Graph }
import ./bits { Bits, Placed }
import ./capacity { too_large }
import ./diary { Depth }
import ./transfers { Transfers }

pub table GapReason | description: Str {
  no_record         | "has no record of being received or made"
  no_inputs         | "has a mixing record with no inputs"
  circular          | "can't have been made first, as its records go in a circle"
}

// `gaps` is in the order of the lots' numbers. `unmade` has the lots that can't have been made,
// even given those that have no record. Each is on a circle, or was made from one that is.
internal data Origins {
  gaps: List<(u32, GapReason)>,
  unmade: Bits,
  starts: ProofOnly<Bits>,
  depth: ProofOnly<Depth>,
}

internal fn find_gaps(lot_count: Size, received: Bits, transfers: Transfers) -> Origins {
  proved require every number in 0..transfers.kinds.size {
    (every lot in transfers.inputs_of(number) { lot < lot_count })
      and every lot in transfers.outputs_of(number) { lot < lot_count }
  }

  claim result.are_right(lot_count, received, transfers)

  var reasons = Map<u32, GapReason>()
  unsourced = read_sources(received, transfers, edit reasons).complement(lot_count)
  blame(edit reasons, unsourced.list(), :no_record)

  // A lot with no record is already a gap, so what's made from it isn't another.
  making = Making.run(transfers, received.union(unsourced), lot_count)
  unmade = making.made.complement(lot_count)
  prove are_stuck(transfers, received, unmade)
  blame(edit reasons, circular_lots(transfers, unmade, lot_count), :circular)

  gaps = in_order(reasons)
  Origins { gaps, unmade, starts: making.starts, depth: making.depth }
}

// Returns the lots that have a source record, and notes each mix with no inputs.
fn read_sources(received: Bits, transfers: Transfers, edit reasons: Map<u32, GapReason>) -> Bits {
  spec count = transfers.kinds.size
  proved require reasons.is_empty()
  claim every lot: Int {
    result.holds(lot) == (received.holds(lot) or is_output(transfers, count, lot))
  }

  claim every lot: u32 { reasons.has(lot) == is_empty_mix(transfers, count, lot) }
  claim every _, reason in reasons { reason is :no_inputs }

  var has_source = copy received
  for number in 0..transfers.count() {
    invariant every lot: u32 { reasons.has(lot) == is_empty_mix(transfers, number, lot) }

    recipe = transfers.at(number)
    if not recipe.kind.is_origin { continue }
    has_source.add_all(recipe.outputs)
    if recipe.inputs.is_empty() { reasons[recipe.outputs[0]] = :no_inputs }
  }

  has_source
}

fn blame(edit reasons: Map<u32, GapReason>, lots: [u32], reason: GapReason) {
  claim every lot: u32 {
    reasons.get(lot) == if lots.has(lot) { some(reason) } else { (old reasons).get(lot) }
  }

  for lot in lots { reasons[lot] = reason }
}

fn in_order(take reasons: Map<u32, GapReason>) -> List<(u32, GapReason)> {
  claim every gap: (u32, GapReason) { result.has(gap) == (reasons.get(gap.0) == gap.1) }
  claim every lot, reason in reasons { result.has((lot, reason)) }

  var gaps = reasons.into_list()
  gaps.sort_by_int(((lot, _)) => lot)
  gaps
}

// A recipe whose first `ready` inputs have been made. `next` is another that waits for the same
// lot.
data Waiter { recipe: u32, ready: u32, next: u32? }

type Making {
  made: Bits,
  awaited: Bits,
  waiters: List<Waiter> = [],
  last_waiter: Map<u32, u32> = Map(),  // For each lot that's awaited.
  woken: List<u32> = [],
  starts: ProofOnly<Bits>,
  depth: ProofOnly<Depth> = proof_only(Depth { steps: 0 }),
}

// Marks each lot that some recipe can make from lots that are already marked, until there are no
// more. Recipes come in any order, so one that isn't ready waits for its first unmarked input.
fn Making.run(transfers: Transfers, take starts: Bits, lot_count: Size) -> Making {
  claim result.starts == starts and result.is_sound(transfers)
  claim is_closed(transfers, result.made)

  spec given = starts
  var making = Making {
    made: starts,
    awaited: Bits.with_room_for(lot_count),
    starts: proof_only(given),
  }

  for number in 0..transfers.count() {
    invariant making.starts == given and making.is_sound(transfers)
    invariant making.is_linked(transfers)
    invariant every done in 0..number { making.has_seen_to(transfers, done) }

    if not transfers.kinds[number].is_origin { continue }
    making.attempt(transfers, u32(number), 0)
    while not making.woken.is_empty() {
      invariant making.starts == given and making.is_sound(transfers)
      invariant every done in 0..number + 1 { making.has_seen_to(transfers, done) }

      waiter = making.take_woken(proof_only(transfers))
      making.attempt(transfers, waiter.recipe, waiter.ready)
    }
  }

  making
}

inline fn Making.take_woken(edit self, transfers: ProofOnly<Transfers>) -> Waiter {
  proved require @is_linked(transfers)
  claim @is_linked(transfers) and @waiters.has(result)
  claim identical(self, Making { ..old self, woken: @woken })
  claim every at, waiter in @waiters {
    if (old self).is_pending(transfers, at) { waiter == result or @is_pending(transfers, at) }
  }

  waiter = @waiters[@woken.remove(@woken.size - 1)]
  if waiter.next is some(next) { @woken.push(next) }
  waiter
}

inline fn Making.attempt(edit self, transfers: Transfers, number: u32, ready: u32) {
  proved require @is_sound(transfers) and is_ready(transfers, @made, number, ready)
  proved require @is_linked(transfers)
  claim @is_sound(transfers) and @starts == old @starts
  claim @is_linked(transfers)
    and @continues(old self, transfers)
    and @has_seen_to(transfers, number)

  recipe = transfers.at(number)
  for at in Int(ready)..recipe.inputs.size {
    input = recipe.inputs[at]
    if @made.has(input) { continue }
    @awaited.add(input)
    next = @last_waiter.put(input, u32(@waiters.size))
    @waiters.push(Waiter { recipe: number, ready: u32(at), next })
    return
  }

  proof one_step_deeper(transfers, @starts, @made, number, @depth.steps)
  @depth = proof_only(Depth { steps: @depth.steps + 1 })
  @make(recipe.outputs, proof_only(transfers))
}

inline fn Making.make(edit self, lots: [u32], transfers: ProofOnly<Transfers>) {
  proved require @is_linked(transfers)
  claim @is_linked(transfers) and @continues(old self, transfers)
  claim @waiters == old @waiters and @starts == old @starts and @depth == old @depth
  claim every lot: Int {
    @made.holds(lot) == ((old @made).holds(lot) or any new in lots { new == lot })
  }

  for lot in lots {
    @made.add(lot)
    if @awaited.has(lot) and @last_waiter.swap_remove(lot) is some(waiter) { @woken.push(waiter) }
  }
}

// A loop through several circles may take a pass for each, so without a limit, one through
// thousands would take quadratic time.
const most_passes = 16

// A lot that can't be made always needs another such lot, so they all lead back to circles. This
// returns the lots on those circles, since that's where a record is missing. If it runs out of
// passes, it also returns some lots that lie between circles.
fn circular_lots(transfers: Transfers, unmade: Bits, lot_count: Size) -> List<u32> {
  claim every lot in result { unmade.holds(lot) }

  var stuck = Placed.of(unmade)
  for _ in 0..most_passes {
    invariant every lot: Int {
      if stuck.holds(lot) { unmade.holds(lot) }
    }

    if stuck.count == 0 { break }

    // A lot isn't on a circle if its loop could be started from outside. Dropping it may break the
    // rest of that loop into smaller ones.
    outside = stuck.bits.complement(lot_count)
    made = Making.run(within_loops(transfers, stuck), outside, lot_count).made
    if made == outside { break }
    stuck = Placed.of(made.complement(lot_count))
  }

  stuck.bits.list()
}

// The source records of these lots, each with only the inputs that are on its own lot's loop.
fn within_loops(transfers: Transfers, lots: Placed) -> Transfers {
  loop_of = loops_among(transfers, lots)
  var recipes = Transfers {}
  each_recipe(transfers, lots, (lot, inputs) => {
    (start, own_loop) = (recipes.lots.size, loop_of[lots.place_of(lot)])
    for input in inputs {
      if lots.find(input) is some(place) and loop_of[place] == own_loop { recipes.lots.push(input) }
    }

    recipes.lots.push(lot)
    recipes.announce(:mix, recipes.lots.size - start)
  })

  recipes
}

// A number for each place, which two lots share if each needs the other, through just these lots.
fn loops_among(transfers: Transfers, lots: Placed) -> List<u32> {
  var edges = List<(Int, Int)>()
  each_recipe(transfers, lots, (lot, inputs) => {
    for input in inputs {
      if lots.find(input) is some(needed) { edges.push((lots.place_of(lot), needed)) }
    }
  })

  needs = Graph.from_edges(lots.count, edges) else panic(too_large)
  needs.strongly_connected_components().labels
}

// Passes each of the lots with the inputs of a source record, once for each such record.
inline fn each_recipe(transfers: Transfers, lots: Placed, visit: fn(u32, [u32])) {
  for number in 0..transfers.count() {
    recipe = transfers.at(number)
    if not recipe.kind.is_origin { continue }
    for lot in recipe.outputs {
      if lots.bits.has(lot) { visit(lot, recipe.inputs) }
    }
  }
}
