// The uses and cleanings of all equipment, packed to about a third of their size. Only grades need
// their times, and a history has to keep them whether it will be graded or not.

import ./bits { Bits }
import ./logbook { Cleaning, Logbook, Stay }
import ./packed { Packed }
import ./threads
import ./times { moment_at }

const page_size = 2048

type StayPage {
  count: Size,
  equipment: Packed,
  lots: Packed,
  starts: Packed,
  lengths: Packed,
  stays: ProofOnly<List<Stay>>,
}
  claim @count == @stays.size and every at, stay in @stays {
    @equipment.number(at) == stay.equipment
      and @lots.number(at) == stay.lot
      and @starts.number(at) == stay.start.micros()
      and @lengths.number(at) == stay.end.micros() - stay.start.micros()
  }

type CleaningPage {
  count: Size,
  equipment: Packed,
  times: Packed,
  cleanings: ProofOnly<List<Cleaning>>,
}
  claim @count == @cleanings.size and every at, cleaning in @cleanings {
    @equipment.number(at) == cleaning.equipment and @times.number(at) == cleaning.time.micros()
  }

pub type Archive {
  stay_pages: List<StayPage>,
  cleaning_pages: List<CleaningPage>,
  pub readonly stays: ProofOnly<List<Stay>>,
  pub readonly cleanings: ProofOnly<List<Cleaning>>,
}
  claim every stay: Stay {
    @stays.has(stay) == any page in @stay_pages { page.stays.has(stay) }
  }
  claim every cleaning: Cleaning {
    @cleanings.has(cleaning) == any page in @cleaning_pages { page.cleanings.has(cleaning) }
  }

pub fn Archive.of(take logbook: Logbook) -> Archive {
  claim result.stays == logbook.all_stays() and result.cleanings == logbook.all_cleanings()

  (stays, cleanings) = (logbook.stays.all(), logbook.cleanings.all())
  stay_pages = threads.filled_by(stays.size, stays.size.ceil_div(page_size), number => {
    StayPage.of(page_in(stays, number))
  })

  cleaning_pages = threads.filled_by(cleanings.size, cleanings.size.ceil_div(page_size), number => {
    CleaningPage.of(page_in(cleanings, number))
  })

  proof pages_have_all(stays, stay_pages.map(page => page.stays))
  proof pages_have_all(cleanings, cleaning_pages.map(page => page.cleanings))
  Archive {
    stay_pages,
    cleaning_pages,
    stays: proof_only(logbook.all_stays()),
    cleanings: proof_only(logbook.all_cleanings()),
  }
}

fn page_in<T>(items: [T], number: Size) -> [T] {
  items[number * page_size..min((number + 1) * page_size, items.size)]
}

proof fn pages_have_all<T: Exact + Equal>(items: [T], pages: [List<T>]) {
  require pages.size == (items.size + page_size - 1) / page_size
  require every number, page in pages {
    page == items[number * page_size..min((number + 1) * page_size, items.size)]
  }

  claim every page in pages {
    every item in page { items.has(item) }
  }

  claim every at, item in items {
    any page in pages { page.has(item) }
  } by {
    prove pages[at / page_size][at % page_size] == item
  }
}

fn StayPage.of(stays: [Stay]) -> StayPage {
  claim result.stays == stays

  StayPage {
    count: stays.size,
    equipment: Packed.of(stays.map(stay => Int(stay.equipment))),
    lots: Packed.of(stays.map(stay => Int(stay.lot))),
    starts: Packed.of(stays.map(stay => stay.start.micros())),
    lengths: Packed.of(stays.map(stay => stay.end.micros() - stay.start.micros())),
    stays: proof_only(stays),
  }
}

fn StayPage.at(self, position: Size) -> Stay {
  claim if position < @count { result == @stays[position] }

  start = @starts.at(position)
  Stay {
    equipment: u32(@equipment.at(position)),
    lot: u32(@lots.at(position)),
    start: moment_at(start),
    end: moment_at(start + @lengths.at(position)),
  }
}

fn CleaningPage.of(cleanings: [Cleaning]) -> CleaningPage {
  claim result.cleanings == cleanings

  CleaningPage {
    count: cleanings.size,
    equipment: Packed.of(cleanings.map(cleaning => Int(cleaning.equipment))),
    times: Packed.of(cleanings.map(cleaning => cleaning.time.micros())),
    cleanings: proof_only(cleanings),
  }
}

fn CleaningPage.at(self, position: Size) -> Cleaning {
  claim if position < @count { result == @cleanings[position] }

  Cleaning { equipment: u32(@equipment.at(position)), time: moment_at(@times.at(position)) }
}

// The stays of just these lots.
pub fn Archive.stays_of(self, lots: Bits) -> List<Stay> {
  claim every stay: Stay {
    result.has(stay) == (@stays.has(stay) and lots.holds(stay.lot))
  }

  var stays = List<Stay>()
  for page in @stay_pages { page.add_to(edit stays, lots) }

  stays
}

fn StayPage.add_to(self, edit stays: List<Stay>, lots: Bits) {
  claim every stay: Stay {
    stays.has(stay) == ((old stays).has(stay) or @stays.has(stay) and lots.holds(stay.lot))
  }

  for position in 0..@count {
    if lots.has(u32(@lots.at(position))) { stays.push(@at(position)) }
  }
}

// For each piece of equipment, the times when it was cleaned.
pub fn Archive.cleaning_times(self, equipment_count: Size) -> List<List<Moment>> {
  claim every cleaning: Cleaning { has_time(result, cleaning) == @cleanings.has(cleaning) }

  var times = List.filled(equipment_count, List<Moment>())
  for number, page in @cleaning_pages {
    invariant every cleaning: Cleaning {
      has_time(times, cleaning)
        == any done in 0..number { @cleaning_pages[done].cleanings.has(cleaning) }
    }

    page.add_to(edit times)
  }

  times
}

pub spec fn has_time(times: [List<Moment>], cleaning: Cleaning) -> Bool {
  cleaning.equipment < times.size and times[cleaning.equipment].has(cleaning.time)
}

fn CleaningPage.add_to(self, edit times: [List<Moment>]) {
  claim every other: Cleaning {
    has_time(times, other) == (has_time(old times, other) or @cleanings.has(other))
  }

  for position in 0..@count {
    cleaning = @at(position)
    times[cleaning.equipment].push(cleaning.time)
  }
}
