// Works out what one piece of equipment may have carried from lot to lot.

import ./runs { Group, Grouped, group_count }

// A lot was in the equipment from `start` to `end`, including both.
pub data Use { equipment: u32, lot: u32, start: Moment, end: Moment } where start <= end

pub Use is Grouped {
  inline fn group(self) -> Group { @equipment % group_count }
}

// The positions in a log of two uses, between which a residue may have passed.
pub data UsePair { source: Size, target: Size }

pub data EquipmentLog { uses: List<Use> = [], cleanings: List<Moment> = [] }

// Records come roughly in order of time, so moving each back a little usually leaves nothing
// to sort. An item never passes one with the same time.
const furthest_move = 16

inline fn push_nearly_in_order<T: Plain>(edit items: List<T>, item: T, time_of: fn(T) -> Moment) {
  claim is_permutation(items, old items + [item])

  var at = items.size
  items.push(item)
  while at > 0 and time_of(items[at - 1]) > time_of(item) and items.size - at <= furthest_move {
    items.swap(at - 1, at)
    at -= 1
  }
}

pub inline fn EquipmentLog.add_use(edit self, use: Use) {
  claim every other: Use { @uses.has(other) == (other == use or (old @uses).has(other)) }

  push_nearly_in_order(edit @uses, use, other => other.start)
}

pub inline fn EquipmentLog.add_cleaning(edit self, time: Moment) {
  claim every other: Moment {
    @cleanings.has(other) == (other == time or (old @cleanings).has(other))
  }

  push_nearly_in_order(edit @cleanings, time, other => other)
}

pub fn EquipmentLog.sort(edit self) {
  claim @is_sorted()
  claim is_permutation(@uses, old @uses) and is_permutation(@cleanings, old @cleanings)

  if @is_sorted() { return }
  @uses.sort_by_int(use => use.start.micros())
  @cleanings.sort()
}

pub fn EquipmentLog.is_sorted(self) -> Bool {
  @cleanings.is_sorted() and every at in 1..@uses.size { @uses[at - 1].start <= @uses[at].start }
}

// Nothing is carried past a cleaning, or to a lot that had already left.
pub spec fn EquipmentLog.may_carry(self, source: Int, target: Int) -> Bool {
  0 <= source < @uses.size
    and 0 <= target < @uses.size
    and @uses[source].start <= @uses[target].end
    and every time in @cleanings { not (@uses[source].end < time < @uses[target].start) }
}

// Whether suspicion has already spread along every one of these pairs.
pub spec fn has_spread(suspects: SpecSet<Int>, pairs: [UsePair]) -> Bool {
  every pair in pairs {
    if suspects.has(pair.source) { suspects.has(pair.target) }
  }
}

// Whether it has spread between every two of the first `count` uses that may carry it.
pub spec fn EquipmentLog.misses_none(self, suspects: SpecSet<Int>, count: Int) -> Bool {
  every source in 0..count {
    every target in 0..count {
      if suspects.has(source) and @may_carry(source, target) { suspects.has(target) }
    }
  }
}

// Pairs each use with just one earlier use, the one that ended last. The others since the last
// cleaning reach it through that one, so a long campaign doesn't need to list every pair.
pub fn EquipmentLog.pairs(self) -> List<UsePair> {
  require @is_sorted()
  claim every pair in result { @may_carry(pair.source, pair.target) }

  // Following just these pairs finds every use that a suspect one may have carried to.
  claim every suspects: SpecSet<Int> {
    if has_spread(suspects, result) { @misses_none(suspects, @uses.size) }
  }

  var pairs = List<UsePair>(), last_out: Size = 0, passed: Size = 0
  for next in 1..@uses.size {
    invariant last_out < next
    invariant every at in 0..min(next, @uses.size) { @uses[at].end <= @uses[last_out].end }
    invariant every at in 0..passed { @cleanings[at] <= @uses[last_out].end }

    earlier = @uses[last_out]
    use = @uses[next]

    while passed < @cleanings.size and @cleanings[passed] <= earlier.end { passed += 1 }

    if not is_cleaned_between(@cleanings, passed, earlier.end, use.start) {
      pairs.push(UsePair { source: last_out, target: next })
    }

    if use.start <= earlier.end { pairs.push(UsePair { source: next, target: last_out }) }
    if use.end > earlier.end { last_out = next }
  }

  pairs
}

// A cleaning with the same time as either use doesn't count, since it may have been on the other
// side of that use. `passed` is how many cleanings aren't after `end`.
fn is_cleaned_between(cleanings: [Moment], passed: Size, end: Moment, start: Moment) -> Bool {
  proved require cleanings.is_sorted(), passed <= cleanings.size
  proved require every at in 0..passed { cleanings[at] <= end }
  proved require passed == cleanings.size or end < cleanings[passed]
  claim result == any time in cleanings { end < time < start }

  cleanings.get(passed) is some(next) and next < start
}
