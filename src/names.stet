// Numbers the names of lots from 0, in the order that they're first mentioned.

import xxh

// A history has millions of names, so they share one buffer and don't each own a Text.
type PackedTexts { text: Text = "", bounds: List<Int> = [0] }

fn PackedTexts.count(self) -> Size { @bounds.size - 1 }

fn PackedTexts.at(self, index: Int) -> Str { @text[@bounds[index]..@bounds[index + 1]] }

fn PackedTexts.push(edit self, item: Str) {
  @text.add(item)
  @bounds.push(@text.size)
}

fn PackedTexts.clear(edit self) {
  @text.clear()
  @bounds.truncate(1)
}

// Keeping the hash lets a search pass over other names without reading them.
data Slot { hash: u32, id: u32 }

const vacant = Slot { hash: 0, id: 0xffff_ffff }

pub type Names {
  texts: PackedTexts = PackedTexts {},
  slots: List<Slot> = [vacant, vacant],  // Its size is a power of two, and it's at most half full.
}

pub fn Names.count(self) -> Size { @texts.count() }

pub fn Names.name(self, id: Int) -> Str { @texts.at(id) }

pub fn Names.find(self, name: Str) -> u32? {
  slot = @slots[@position(name, hash_of(name))]
  if slot == vacant { none } else { slot.id }
}

// Returns the name's number, which is the next unused one if the name is new.
fn Names.add(edit self, name: Str, hash: u32) -> u32 {
  at = @position(name, hash)
  if @slots[at] != vacant { return @slots[at].id }

  id = u32(@count())
  @slots[at] = Slot { hash, id }
  @texts.push(name)
  if @count() * 2 > @slots.size { @grow() }
  id
}

fn hash_of(name: Str) -> u32 { u32.wrap(xxh.xxh64(name)) }

// Finds the slot that has the name, or else the vacant one where it belongs.
fn Names.position(self, name: Str, hash: u32) -> Int {
  probe(@slots, hash, slot => slot.hash == hash and @name(slot.id) == name)
}

fn Names.grow(edit self) {
  var slots = List.filled(@slots.size * 2, vacant)
  for slot in @slots {
    if slot != vacant { slots[probe(slots, slot.hash, _ => false)] = slot }
  }

  @slots = slots
}

fn home(slots: [Slot], hash: u32) -> Int { Int(hash) & (slots.size - 1) }

fn probe(slots: [Slot], hash: u32, is_wanted: fn(Slot) -> Bool) -> Int {
  var at = home(slots, hash)
  while slots[at] != vacant and not is_wanted(slots[at]) { at = (at + 1) & (slots.size - 1) }
  at
}

// A lookup misses the cache three times in a row: at its slot, its bounds and its text. Taking each
// of those steps for many names at once lets the misses overlap, which is about four times as fast.
fn Names.prefetch(self, hashes: [u32]) {
  for hash in hashes { @slots.prefetch(home(@slots, hash)) }
  likely_ids = hashes.filter_map(hash => {
    slot = @slots[probe(@slots, hash, other => other.hash == hash)]
    if slot == vacant { none } else { some(slot.id) }
  })

  for id in likely_ids { @texts.bounds.prefetch(id) }
  for id in likely_ids { @texts.text.bytes.prefetch(@texts.bounds[id]) }
}

const lookups_at_once = 256

// A list of names, with repeats, that are looked up in groups as they arrive.
pub type Mentions {
  names: Names = Names {},
  ids: List<u32> = [],
  waiting: PackedTexts = PackedTexts {},
}

pub fn Mentions.new() -> Mentions { Mentions {} }

pub fn Mentions.count(self) -> u32 { u32(@ids.size + @waiting.count()) }

// Returns the position that this name's number will have in the list from `finish`.
pub fn Mentions.add(edit self, name: Str) -> ignorable u32 {
  position = @count()
  @waiting.push(name)
  if @waiting.count() == lookups_at_once { @look_up_waiting() }
  position
}

// Returns the distinct names, and the number of the name in each mention.
pub fn Mentions.finish(take self) -> (Names, List<u32>) {
  @look_up_waiting()
  (take @names, take @ids)
}

fn Mentions.look_up_waiting(edit self) {
  hashes = List.filled_by(@waiting.count(), index => hash_of(@waiting.at(index)))
  @names.prefetch(hashes)
  for index, hash in hashes { @ids.push(@names.add(@waiting.at(index), hash)) }
  @waiting.clear()
}
