// Numbers the names of equipment from 0, in the order that they're first mentioned. There are few
// enough of them to stay in the cache, so each is looked up at once.

import ./spelling { Spelling, longest_short }

data Slot { spelling: Spelling, number: u32 }

// No short name has this spelling.
const vacant = Slot { spelling: Spelling.of_long(0, 0), number: 0 }

// The short names are in `slots` too, which is a faster hash table. Its size is a power of two.
pub type Roster { names: Set<Text> = Set(), slots: List<Slot> = [vacant] }
  claim every slot in @slots { slot.is_right(@names.keys()) }

spec fn Slot.is_right(self, names: [Text]) -> Bool {
  not @spelling.is_short()
    or names.get(@number) is some(name) and name.bytes == @spelling.short_name()
}

pub spec fn Roster.all(self) -> [Text] { @names.keys() }

const slots_per_name = 4

pub fn Roster.new() -> Roster { Roster {} }

pub inline fn Roster.number_of(edit self, name: Str) -> u32 {
  claim @all().get(result) == name and (old self).all().is_prefix_of(@all())

  if name.size <= longest_short {
    slot = @slots[@position(Spelling.of_short(name))]
    if slot.spelling.is_short() { return slot.number }
  }

  @find_or_add(name)
}

pub fn Roster.into_names(take self) -> List<Text> {
  claim result == @all()
  claim every later in 0..result.size {
    every earlier in 0..later { result[earlier] != result[later] }
  }

  (take @names).into_list()
}

fn Roster.find_or_add(edit self, name: Str) -> u32 {
  claim @all().get(result) == name and (old self).all().is_prefix_of(@all())

  if @names.position(name) is some(known) { return u32(known) }

  number = u32(@names.size)
  @names.add(name)
  if name.size > longest_short { return number }
  while @names.size * slots_per_name > @slots.size {
    for slot in replace(edit @slots, List.filled(@slots.size * 2, vacant)) {
      if slot.spelling.is_short() { @put(slot) }
    }
  }

  @put(Slot { spelling: Spelling.of_short(name), number })
  number
}

fn Roster.put(edit self, slot: Slot) {
  proved require slot.is_right(@all())

  at = @position(slot.spelling)
  @slots[at] = slot
}

// Finds the slot that has the name, or else the vacant one where it belongs.
inline fn Roster.position(self, spelling: Spelling) -> Int {
  var at = Int(spelling.short_hash()) & (@slots.size - 1)
  while not @slots[at].spelling.matches(spelling) and @slots[at].spelling.is_short() {
    at = (at + 1) & (@slots.size - 1)
  }

  at
}
