// Says which finished batches to put forward for release. This is the answer that people act on.

part of grades

// The rule for release.
spec fn Grades.should_put_forward(self, batch: [u8]) -> Bool {
  @found.history.diary.finishes.has(batch)
    and (@found.right_verdict(batch) is :clear
      or @right_grade(batch) == :out_of_order and not @found.history.doubts(batch))
}

// The finished batches to put forward for release, in the order that they were first mentioned:
// those that are clear, and those that are `out_of_order` and that no gap leads to.
pub fn Grades.batches_put_forward(self) -> List<Str> {
  claim every batch: Str { result.has(batch) == @should_put_forward(batch) } by {
    release_by_number(self, batch)
  }

  claim are_distinct(result)

  history = @found.history

  // A flagged lot's verdict doesn't say whether a gap leads to it too.
  doubted = history.from_gaps.lots.bits
  held = doubted.union(@lots_with(:material)).union(@lots_with(:carryover))
  history.names_of(history.finished.intersection(held.complement(history.lot_count())))
}

// Whether `batches_put_forward` lists this batch.
pub fn Grades.is_put_forward(self, batch: Str) -> Bool {
  spec diary = @found.history.diary
  claim result == @should_put_forward(batch)

  // Nobody signs off a batch that a suspect could have got into, or that follows a gap.
  claim if result {
    not is_exposed(@found, batch, before_all)
      and not is_exposed(@found, batch, after_all)
      and not @found.history.doubts(batch)
  }

  // Whatever counts as a gap, nothing of unknown origin is in it, just as if it were clear.
  claim if result {
    diary.accounts_for(batch) and every source: Str {
      if diary.mentions(source) and diary.leads(source, batch) { diary.accounts_for(source) }
    }
  }

  proof release_by_number(self, batch)
  proof clear_is_accounted_for(@found.history, batch)
  history = @found.history
  lot = @found.number_of(batch) else return false
  if not history.finished.has(lot) or history.from_gaps.reaches(lot) { return false }
  place = @found.routes.lots.find(lot) else return true
  grade_at(@exposures.times[place]) is :out_of_order
}
