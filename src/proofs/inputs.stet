part of inputs

// Whether one of the first `count` transfers has this input and this output.
pub spec fn is_moved(transfers: Transfers, count: Int, input: u32, output: u32) -> Bool {
  any number in 0..count {
    transfers.inputs_of(number).has(input) and transfers.outputs_of(number).has(output)
  }
}

spec fn are_unmarked(transfers: Transfers) -> Bool {
  every number in 0..transfers.kinds.size {
    every input in transfers.inputs_of(number) { input < is_last }
  }
}

// Whether the last list has its end.
spec fn is_closed(words: [u32]) -> Bool {
  words.size == 1 or words.last() is some(word) and word >= is_last
}

spec fn are_closed(first: [u32], words: [u32]) -> Bool {
  is_closed(words) and every start in first { start < words.size }
}

spec fn is_open_after(before: [u32], after: [u32]) -> Bool {
  before.is_prefix_of(after) and every at in before.size..after.size { after[at] < is_last }
}

spec fn has_after(before: [u32], after: [u32], word: u32) -> Bool {
  any at in before.size..after.size { after[at] == word }
}

spec fn Draft.used(self) -> [u32] { @words[..min(@end, @words.size)] }

spec fn Draft.is_valid(self) -> Bool {
  @end <= @words.size
    and are_closed(@first, @used())
    and every extra in @extras { extra.1 < is_last }
}

spec fn Draft.has(self, lot: u32, input: u32) -> Bool {
  lists(@used(), @first.get(lot) else 0, input) or @extras.has((lot, input))
}

spec fn Draft.has_list(self, start: u32, members: [u32]) -> Bool {
  start < @end and every input: u32 { lists(@used(), start, input) == members.has(input) }
}

proof fn list_stays(before: [u32], after: [u32], at: Int, input: u32) {
  decreases before.size - at
  require is_closed(before), before.is_prefix_of(after), 0 <= at < before.size
  claim lists(after, at, input) == lists(before, at, input)

  if at + 1 < before.size { list_stays(before, after, at + 1, input) }
}

proof fn one_more_list(before: [u32], after: [u32]) {
  require is_closed(before), before.is_prefix_of(after)
  require every at in before.size..after.size - 1 { after[at] < is_last }
  claim every start in 0..before.size {
    every input: u32 { lists(after, start, input) == lists(before, start, input) }
  } by {
    list_stays(before, after, start, input)
  }

  claim every input: u32 {
    lists(after, before.size, input)
      == any at in before.size..after.size { (after[at] & ~is_last) == input }
  }
}
