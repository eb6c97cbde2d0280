// The uses and cleanings of all equipment, packed to about a third of their size. Only grades need
// their times, and a history has to keep them whether it will be graded or not.

import ./bits { Bits }
import ./equipment { Use }
import ./logbook { Cleaning, Logbook }
import ./packed { Packed }
import ./threads
import ./times { moment_at }

const page_size = 2048

type UsePage {
  count: Size,
  equipment: Packed,
  lots: Packed,
  starts: Packed,
  lengths: Packed,
  uses: ProofOnly<List<Use>>,
}
  claim @count == @uses.size and every at, use in @uses {
    @equipment.number(at) == use.equipment
      and @lots.number(at) == use.lot
      and @starts.number(at) == use.start.micros()
      and @lengths.number(at) == use.end.micros() - use.start.micros()
  }

type CleaningPage {
  count: Size,
  equipment: Packed,
  times: Packed,
  cleanings: ProofOnly<List<Cleaning>>,
}
  claim @count == @cleanings.size and every at, cleaning in @cleanings {
    @equipment.number(at) == cleaning.equipment and @times.number(at) == cleaning.time.micros()
  }

pub type Archive {
  use_pages: List<UsePage>,
  cleaning_pages: List<CleaningPage>,
  pub readonly uses: ProofOnly<List<Use>>,
  pub readonly cleanings: ProofOnly<List<Cleaning>>,
}
  claim every use: Use {
    @uses.has(use) == any page in @use_pages { page.uses.has(use) }
  }
  claim every cleaning: Cleaning {
    @cleanings.has(cleaning) == any page in @cleaning_pages { page.cleanings.has(cleaning) }
  }

pub fn Archive.of(take logbook: Logbook) -> Archive {
  claim result.uses == logbook.all_uses() and result.cleanings == logbook.all_cleanings()

  (uses, cleanings) = (logbook.uses.all(), logbook.cleanings.all())
  use_pages = threads.filled_by(uses.size, uses.size.ceil_div(page_size), number => {
    UsePage.of(page_in(uses, number))
  })

  cleaning_pages = threads.filled_by(cleanings.size, cleanings.size.ceil_div(page_size), number => {
    CleaningPage.of(page_in(cleanings, number))
  })

  proof pages_have_all(uses, use_pages.map(page => page.uses))
  proof pages_have_all(cleanings, cleaning_pages.map(page => page.cleanings))
  Archive {
    use_pages,
    cleaning_pages,
    uses: proof_only(logbook.all_uses()),
    cleanings: proof_only(logbook.all_cleanings()),
  }
}

fn page_in<T>(items: [T], number: Size) -> [T] {
  items[number * page_size..min((number + 1) * page_size, items.size)]
}

proof fn pages_have_all<T: Exact + Equal>(items: [T], pages: [List<T>]) {
  require pages.size == (items.size + page_size - 1) / page_size
  require every number, page in pages {
    page == items[number * page_size..min((number + 1) * page_size, items.size)]
  }

  claim every page in pages {
    every item in page { items.has(item) }
  }

  claim every at, item in items {
    any page in pages { page.has(item) }
  } by {
    prove pages[at / page_size][at % page_size] == item
  }
}

fn UsePage.of(uses: [Use]) -> UsePage {
  claim result.uses == uses

  UsePage {
    count: uses.size,
    equipment: Packed.of(uses.map(use => Int(use.equipment))),
    lots: Packed.of(uses.map(use => Int(use.lot))),
    starts: Packed.of(uses.map(use => use.start.micros())),
    lengths: Packed.of(uses.map(use => use.end.micros() - use.start.micros())),
    uses: proof_only(uses),
  }
}

fn UsePage.at(self, position: Size) -> Use {
  claim if position < @count { result == @uses[position] }

  start = @starts.at(position)
  Use {
    equipment: u32(@equipment.at(position)),
    lot: u32(@lots.at(position)),
    start: moment_at(start),
    end: moment_at(start + @lengths.at(position)),
  }
}

fn CleaningPage.of(cleanings: [Cleaning]) -> CleaningPage {
  claim result.cleanings == cleanings

  CleaningPage {
    count: cleanings.size,
    equipment: Packed.of(cleanings.map(cleaning => Int(cleaning.equipment))),
    times: Packed.of(cleanings.map(cleaning => cleaning.time.micros())),
    cleanings: proof_only(cleanings),
  }
}

fn CleaningPage.at(self, position: Size) -> Cleaning {
  claim if position < @count { result == @cleanings[position] }

  Cleaning { equipment: u32(@equipment.at(position)), time: moment_at(@times.at(position)) }
}

// The uses of just these lots.
pub fn Archive.uses_of(self, lots: Bits) -> List<Use> {
  claim every use: Use { result.has(use) == (@uses.has(use) and lots.holds(use.lot)) }

  var uses = List<Use>()
  for page in @use_pages { page.add_to(edit uses, lots) }

  uses
}

fn UsePage.add_to(self, edit uses: List<Use>, lots: Bits) {
  claim every use: Use {
    uses.has(use) == ((old uses).has(use) or @uses.has(use) and lots.holds(use.lot))
  }

  for position in 0..@count {
    if lots.has(u32(@lots.at(position))) { uses.push(@at(position)) }
  }
}

// For each piece of equipment, the times when it was cleaned.
pub fn Archive.cleaning_times(self, equipment_count: Size) -> List<List<Moment>> {
  claim every cleaning: Cleaning { has_time(result, cleaning) == @cleanings.has(cleaning) }

  var times = List.filled(equipment_count, List<Moment>())
  for number, page in @cleaning_pages {
    invariant every cleaning: Cleaning {
      has_time(times, cleaning)
        == any done in 0..number { @cleaning_pages[done].cleanings.has(cleaning) }
    }

    page.add_to(edit times)
  }

  times
}

pub spec fn has_time(times: [List<Moment>], cleaning: Cleaning) -> Bool {
  cleaning.equipment < times.size and times[cleaning.equipment].has(cleaning.time)
}

fn CleaningPage.add_to(self, edit times: [List<Moment>]) {
  claim every other: Cleaning {
    has_time(times, other) == (has_time(old times, other) or @cleanings.has(other))
  }

  for position in 0..@count {
    cleaning = @at(position)
    times[cleaning.equipment].push(cleaning.time)
  }
}
