part of links

// The next four list the links in the order that they're laid out. Each takes `count` items.
spec fn with_fan(done: [Link], source: Int, targets: [u32], count: Int, cause: Int) -> [Link] {
  claim every link: Link {
    result.has(link)
      == (done.has(link)
        or link.source == source
          and link.cause == cause
          and count <= targets.size
          and any at in 0..count { targets[at] == link.target })
  }

  if not 0 < count <= targets.size { return done }
  with_fan(done, source, targets, count - 1, cause)
    + [Link { source, target: targets[count - 1], cause }]
}

spec fn with_pairs(done: [Link], sources: [u32], count: Int, targets: [u32], cause: Int) -> [Link] {
  claim every link: Link {
    result.has(link)
      == (done.has(link)
        or link.cause == cause
          and count <= sources.size
          and (any at in 0..count { sources[at] == link.source })
          and any target in targets { target == link.target })
  }

  if not 0 < count <= sources.size { return done }
  with_fan(
    with_pairs(done, sources, count - 1, targets, cause),
    sources[count - 1],
    targets,
    targets.size,
    cause,
  )
}

spec fn transfer_links(transfers: Transfers, count: Int) -> [Link] {
  if count <= 0 { return [] }
  (inputs, outputs) = (transfers.inputs_of(count - 1), transfers.outputs_of(count - 1))
  cause = cause_of(transfers.kind_of(count - 1))
  with_pairs(transfer_links(transfers, count - 1), inputs, inputs.size, outputs, cause)
}

spec fn with_residues(done: [Link], residues: [Residue], count: Int) -> [Link] {
  claim every link: Link {
    result.has(link)
      == (done.has(link)
        or count <= residues.size and any at in 0..count { link == link_of(residues[at]) })
  }

  if not 0 < count <= residues.size { return done }
  with_residues(done, residues, count - 1) + [link_of(residues[count - 1])]
}

proof fn transfers_are_recorded(transfers: Transfers, count: Int, link: Link) {
  require 0 <= count <= transfers.kinds.size
  claim transfer_links(transfers, count).has(link) == any number in 0..count {
    link.cause == cause_of(transfers.kinds[number])
      and (any input in transfers.inputs_of(number) { input == link.source })
      and any output in transfers.outputs_of(number) { output == link.target }
  }

  if count > 0 { transfers_are_recorded(transfers, count - 1, link) }
}

proof fn all_are_recorded(transfers: Transfers, residues: [Residue]) {
  spec all = with_residues(transfer_links(transfers, transfers.kinds.size), residues, residues.size)
  claim every link: Link { all.has(link) == is_recorded(transfers, residues, link) } by {
    transfers_are_recorded(transfers, transfers.kinds.size, link)
  }
}

spec fn fits_words(link: Link) -> Bool {
  0 <= link.target < most_lots and 0 <= link.cause < by_equipment + (1 << 32)
}

spec fn words_for(link: Link) -> [u32] {
  if link.cause < by_equipment { return [u32.wrap(link.target + link.cause * most_lots)] }
  [u32.wrap(link.target + by_equipment * most_lots), u32.wrap(link.cause - by_equipment)]
}

// The words for those of the links that leave a lot.
spec fn encoded(all: [Link], lot: Int) -> [u32] {
  last = all.last() else return []
  earlier = encoded(all[..all.size - 1], lot)
  if last.source == lot { earlier + words_for(last) } else { earlier }
}

proof fn size_of_fan(done: [Link], source: u32, targets: [u32], count: Int, cause: Int) {
  require 0 <= count <= targets.size, cause < by_equipment
  claim every lot: Int {
    encoded(with_fan(done, source, targets, count, cause), lot).size
      == encoded(done, lot).size + if lot == source { count } else { 0 }
  }

  if count > 0 { size_of_fan(done, source, targets, count - 1, cause) }
}

spec fn are_counts(counts: [u32], done: [Link]) -> Bool {
  counts.size >= 2
    and counts[0] == 0
    and counts[1] == 0
    and (every at in 2..counts.size { counts[at] == encoded(done, at - 2).size })
    and encoded(done, counts.size - 2).size == 0
}

// Whether no lot has run past the end of its own words.
spec fn Layout.has_room(self) -> Bool {
  @next.size == @starts.size and every at in 1..@next.size - 1 { @next[at] <= @starts[at + 1] }
}

spec fn Layout.has_words_of(self, lot: Int) -> Bool {
  @starts.get(lot + 1) is some(start)
    and every at, word in encoded(@done, lot) { @words.get(start + at) == word }
}

spec fn Layout.is_right(self) -> Bool {
  opaque

  @next.size == @starts.size
    and @next.first() == @starts.first()
    and (every link in @done { fits_words(link) and 0 <= link.source < @next.size - 1 })
    and (every at in 1..@next.size { @next[at] == @starts[at] + encoded(@done, at - 1).size })
    and (not @has_room()
      or @next.last() != @starts.last()
      or every lot in 0..@next.size - 2 { @has_words_of(lot) })
}

proof fn lots_lie_apart(layout: Layout, low: Int, high: Int) {
  require layout.has_room(), 1 <= low < high < layout.next.size
  require every at in 1..layout.next.size { layout.starts[at] <= layout.next[at] }
  claim layout.next[low] <= layout.starts[high]

  if low < high - 1 { lots_lie_apart(layout, low, high - 1) }
}

proof fn stays_right(before: Layout, after: Layout, link: Link) {
  require before.is_right(), fits_words(link), 0 <= link.source < before.next.size - 1
  require after.starts == before.starts, after.done == before.done + [link]
  require after.next.size == before.next.size, after.words.size == before.words.size

  spec (start, end) = (before.next[link.source + 1], after.next[link.source + 1])

  require end == start + words_for(link).size, end <= after.words.size
  require every at in 0..after.next.size {
    at == link.source + 1 or after.next[at] == before.next[at]
  }

  require every at, word in after.words {
    word == if start <= at < end { words_for(link)[at - start] } else { before.words[at] }
  }

  claim after.is_right()

  if after.has_room() and after.next.last() == after.starts.last() {
    prove every lot in 0..after.next.size - 2 { after.has_words_of(lot) } by {
      if lot < link.source { lots_lie_apart(after, lot + 1, link.source + 1) }
      if lot > link.source { lots_lie_apart(after, link.source + 1, lot + 1) }
    }
  }
}

proof fn decodes_all(all: [Link], rest: [u32], link: Link) {
  require every other in all { fits_words(other) }
  claim decoded(encoded(all, link.source) + rest, link.source).has(link)
    == (all.has(link) or decoded(rest, link.source).has(link))

  if all.last() is some(last) {
    if last.source == link.source {
      decodes_all(all[..all.size - 1], words_for(last) + rest, link)
    } else {
      decodes_all(all[..all.size - 1], rest, link)
    }
  }
}

proof fn reads_back(layout: Layout, outputs: Outputs) {
  require layout.is_right(), layout.starts.size >= 2, layout.starts[0] == layout.starts[1]
  require encoded(layout.done, layout.starts.size - 2).size == 0
  require every at in 2..layout.starts.size {
    layout.starts[at] == layout.starts[at - 1] + encoded(layout.done, at - 2).size
  }

  require outputs.words == layout.words,
    outputs.bounds.size == layout.next.size - 1,
    outputs.bounds.is_prefix_of(layout.next)
  claim every link: Link { outputs.links().has(link) == layout.done.has(link) }

  unfold layout.is_right()
  prove every lot in 0..layout.next.size - 2 {
    outputs.links_from(lot) == decoded(encoded(layout.done, lot), lot)
  } by {
    prove (outputs.words.slice(outputs.bounds[lot], outputs.bounds[lot + 1]) else [])
      == encoded(layout.done, lot)
  }

  prove every link: Link {
    outputs.links_from(link.source).has(link) == layout.done.has(link)
  } by {
    decodes_all(layout.done, [], link)
  }
}
