// Numbers the names of equipment from 0, in the order that they're first mentioned. There are few
// enough of them to stay in the cache, so each is looked up at once.

import ./spelling { Spelling, hash_of, longest_short }

// A slot is 0 if it's vacant, and otherwise a number plus 1. Their count is a power of two.
pub type Roster {
  pub readonly names: List<Text> = [],
  spellings: List<Spelling> = [],
  slots: List<u32> = [0],
}

// With so many vacant slots, the first one that's tried is nearly always the right one.
const slots_per_name = 8

pub fn Roster.new() -> Roster { Roster {} }

pub inline fn Roster.number_of(edit self, name: Str) -> u32 {
  if name.size <= longest_short {
    spelling = Spelling.of_short(name)
    slot = @slots[Int(spelling.short_hash()) & (@slots.size - 1)]
    if slot != 0 and @spellings[slot - 1].matches(spelling) { return slot - 1 }
  }

  @find_or_add(name)
}

pub fn Roster.into_names(take self) -> List<Text> { take @names }

fn Roster.find_or_add(edit self, name: Str) -> u32 {
  slot = @slots[@position(name)]
  if slot != 0 { return slot - 1 }

  @names.push(name)
  @spellings.push(
    if name.size <= longest_short { Spelling.of_short(name) } else { Spelling.of_long(0, 0) }
  )
  var placed = @names.size - 1
  if @names.size * slots_per_name > @slots.size {
    @slots = List.filled(max(slots_per_name, @slots.size * 2), 0)
    placed = 0
  }

  for number in placed..@names.size {
    at = @position(@names[number])
    @slots[at] = u32(number + 1)
  }

  u32(@names.size - 1)
}

// Finds the slot that has the name, or else the vacant one where it belongs.
fn Roster.position(self, name: Str) -> Int {
  var at = Int(hash_of(name)) & (@slots.size - 1)
  while @slots[at] != 0 and @names[@slots[at] - 1] != name { at = (at + 1) & (@slots.size - 1) }
  at
}
