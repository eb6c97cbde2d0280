part of masks

spec fn row_in(words: [u64], width: Int, row: Int) -> [u64] {
  opaque

  words.slice(row * width, row * width + width) else []
}

spec fn row_has(words: [u64], width: Int, row: Int, bit: Int) -> Bool {
  opaque

  0 <= bit < 64 * width and is_set(words, 64 * (row * width) + bit)
}

// Whether the first `count` starts have their own bits, and nothing else is set.
spec fn are_seeds(words: [u64], width: Int, row_of: [u32], starts: [u32], count: Int) -> Bool {
  every row: u32, bit: Int {
    row_has(words, width, row, bit)
      == (0 <= bit < min(count, starts.size) and row_of.get(starts[bit]) == row)
  }
}

proof fn sets_one_bit(before: [u64], after: [u64], width: Int, row: u32, bit: Int) {
  require 64 * (row * width) + bit < 64 * before.size
  require 0 <= bit < 64 * width, before.size <= 1 << 48, after.size == before.size
  require every number: Int {
    is_set(after, number) == (number == 64 * (row * width) + bit or is_set(before, number))
  }

  claim every other: u32, at: Int {
    row_has(after, width, other, at)
      == (other == row and at == bit or row_has(before, width, other, at))
  }
}

// Whether the word at `index` has exactly its own bits and those of its row's inputs.
spec fn is_combined(
  word: u64,
  own: u64,
  finished: [u64],
  inputs: Graph,
  width: Int,
  index: Int,
) -> Bool {
  opaque

  if width <= 0 or index < 0 or index / width >= inputs.node_count { return false }
  (rows, at) = (inputs.successors(index / width), index % width)
  (every row in rows { row * width + at < min(finished.size, index) }) and every bit in 0..64 {
    has_bit(word, bit)
      == (has_bit(own, bit) or any row in rows {
        finished.get(row * width + at) is some(input) and has_bit(input, bit)
      })
  }
}

spec fn is_spread_up_to(words: [u64], seeds: [u64], inputs: Graph, width: Int, end: Int) -> Bool {
  words.size == seeds.size and 0 <= end <= words.size and every index, word in words {
    if index < end {
      is_combined(word, seeds[index], words[..end], inputs, width, index)
    } else {
      word == seeds[index]
    }
  }
}

proof fn one_more_level(
  before: [u64],
  after: [u64],
  seeds: [u64],
  inputs: Graph,
  width: Int,
  start: Int,
  end: Int,
) {
  require is_spread_up_to(before, seeds, inputs, width, start),
    after.size == before.size,
    start <= end <= after.size
  require every index, word in after {
    if start <= index < end {
      is_combined(word, before[index], before[..start], inputs, width, index)
    } else {
      word == before[index]
    }
  }

  claim is_spread_up_to(after, seeds, inputs, width, end)
}

spec fn Masks.are_spread(self, seeds: [u64], inputs: Graph) -> Bool {
  opaque

  @width > 0
    and @words.size == inputs.node_count * @width
    and is_spread_up_to(@words, seeds, inputs, @width, @words.size)
}

spec fn Masks.has(self, row: Int, bit: Int) -> Bool { row_has(@words, @width, row, bit) }

proof fn row_is_a_union(masks: Masks, seeds: [u64], inputs: Graph, row: u32, bit: Int) {
  require masks.are_spread(seeds, inputs), row < inputs.node_count
  claim every input in inputs.successors(row) { input < row }
  claim masks.has(row, bit)
    == (row_has(seeds, masks.width, row, bit)
      or any input in inputs.successors(row) { masks.has(input, bit) })
  claim masks.has(row, bit) == is_set(row_in(masks.words, masks.width, row), bit)

  (words, width) = (masks.words, masks.width)
  at = if 0 <= bit < 64 * width { bit / 64 } else { 0 }
  index = row * width + at
  prove is_combined(words[index], seeds[index], words[..words.size], inputs, width, index)
}

spec fn Masks.are_from(self, seeds: [u64], layout: Rows, reach: Reach) -> Bool {
  @are_spread(seeds, layout.inputs)
    and @row_of == layout.row_of
    and layout.are_for(reach)
    and are_seeds(seeds, @width, @row_of, reach.starts, reach.starts.size)
}

proof fn bit_has_a_chain(
  masks: Masks,
  seeds: [u64],
  layout: Rows,
  reach: Reach,
  row: u32,
  bit: Int,
) {
  decreases row
  require masks.are_from(seeds, layout, reach), row < layout.leaders.size, masks.has(row, bit)
  claim 0 <= bit < reach.starts.size and connects(reach, reach.starts[bit], layout.leaders[row])

  row_is_a_union(masks, seeds, layout.inputs, row, bit)
  if layout.inputs.successors(row).first_where(other => masks.has(other, bit)) is some(input) {
    bit_has_a_chain(masks, seeds, layout, reach, input, bit)
    connects_through(reach, reach.starts[bit], layout.leaders[input], layout.leaders[row])
  }
}

spec fn Masks.lot_has(self, lots: Placed, lot: Int, bit: Int) -> Bool {
  lots.holds(lot) and @row_of.get(lots.place(lot)) is some(row) and @has(row, bit)
}

proof fn chain_has_a_bit(
  masks: Masks,
  seeds: [u64],
  layout: Rows,
  reach: Reach,
  lot: Int,
  bit: Int,
) {
  require masks.are_from(seeds, layout, reach), 0 <= bit < reach.starts.size
  claim if leads(reach.links, reach.start_lots[bit], lot) { masks.lot_has(reach.lots, lot, bit) }

  prove every source: u32, target: u32 {
    if layout.join(source, target) and masks.has(masks.row_of[source], bit) {
      masks.has(masks.row_of[target], bit)
    }
  } by {
    row_is_a_union(masks, seeds, layout.inputs, masks.row_of[target], bit)
  }

  prove masks.lot_has(reach.lots, reach.start_lots[bit], bit) by {
    row_is_a_union(masks, seeds, layout.inputs, masks.row_of[reach.starts[bit]], bit)
  }

  stays_inside(
    reach.links,
    other => masks.lot_has(reach.lots, other, bit),
    reach.start_lots[bit],
    lot,
  )
}

proof fn masks_are_right(masks: Masks, seeds: [u64], layout: Rows, reach: Reach) {
  require masks.are_from(seeds, layout, reach)
  claim masks.are_for(reach.lots, reach.links, reach.start_lots)

  prove every place: u32, bit: Int {
    if place < reach.lots.count {
      is_set(masks.mask_at(place), bit)
        == (0 <= bit < reach.starts.size
          and leads(reach.links, reach.start_lots[bit], reach.lots.bits.member(place)))
    }
  } by {
    row = masks.row_of[place]
    row_is_a_union(masks, seeds, layout.inputs, row, bit)
    if masks.has(row, bit) {
      bit_has_a_chain(masks, seeds, layout, reach, row, bit)
      connects_through(reach, reach.starts[bit], layout.leaders[row], place)
    }

    if 0 <= bit < reach.starts.size {
      chain_has_a_bit(masks, seeds, layout, reach, reach.lots.bits.member(place), bit)
    }
  }
}

spec fn are_picked(mask: [u64], names: [Str], picked: [Str]) -> Bool {
  picked.size == rank(mask, 64 * mask.size)
    and every at, name in picked { names.get(nth_set(mask, at)) == name }
}

proof fn filter_has_ranks(mask: [u64], names: [Str], is_wanted: fn(Str) -> Bool) {
  require every bit, name in names { is_set(mask, bit) == is_wanted(name) }
  claim names.filter(is_wanted).size == rank(mask, names.size)
  claim every bit, name in names {
    if is_set(mask, bit) { names.filter(is_wanted).get(rank(mask, bit)) == name }
  }

  if names.size > 0 { filter_has_ranks(mask, names[..names.size - 1], is_wanted) }
}

pub proof fn picks_by_rule(mask: [u64], names: [Str], is_wanted: fn(Str) -> Bool, picked: [Str]) {
  require mask.size <= 1 << 48, names.size <= 1 << 48
  require every bit: Int {
    is_set(mask, bit) == (0 <= bit < names.size and is_wanted(names[bit]))
  }

  claim names.filter(is_wanted).size == rank(mask, 64 * mask.size)
  claim if are_picked(mask, names, picked) { picked == names.filter(is_wanted) }

  filter_has_ranks(mask, names, is_wanted)
}
