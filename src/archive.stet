// The uses and cleanings of all equipment, packed to about a third of their size. Only grades need
// their times, and a history has to keep them whether it will be graded or not.

import ./bits { Bits }
import ./logbook { Cleaning, Logbook, Stay }
import ./packed { Packed }
import ./threads

const page_size = 2048

data StayPage { count: Size, equipment: Packed, lots: Packed, starts: Packed, lengths: Packed }

data CleaningPage { count: Size, equipment: Packed, times: Packed }

pub type Archive { stay_pages: List<StayPage>, cleaning_pages: List<CleaningPage> }

pub fn Archive.of(take logbook: Logbook) -> Archive {
  Archive {
    stay_pages: pages_of(logbook.stays.all(), StayPage.of),
    cleaning_pages: pages_of(logbook.cleanings.all(), CleaningPage.of),
  }
}

inline fn pages_of<T, Page>(items: [T], page_of: pure fn([T]) -> Page) -> List<Page> {
  threads.filled_by(items.size, items.size.ceil_div(page_size), number => {
    page_of(items[number * page_size..].first_items(page_size))
  })
}

fn StayPage.of(stays: [Stay]) -> StayPage {
  StayPage {
    count: stays.size,
    equipment: Packed.of(stays.map(stay => Int(stay.equipment))),
    lots: Packed.of(stays.map(stay => Int(stay.lot))),
    starts: Packed.of(stays.map(stay => stay.start.micros())),
    lengths: Packed.of(stays.map(stay => stay.end.micros() - stay.start.micros())),
  }
}

fn StayPage.at(self, position: Size) -> Stay {
  start = @starts.at(position)
  Stay {
    equipment: u32(@equipment.at(position)),
    lot: u32(@lots.at(position)),
    start: moment_at(start),
    end: moment_at(start + @lengths.at(position)),
  }
}

fn CleaningPage.of(cleanings: [Cleaning]) -> CleaningPage {
  CleaningPage {
    count: cleanings.size,
    equipment: Packed.of(cleanings.map(cleaning => Int(cleaning.equipment))),
    times: Packed.of(cleanings.map(cleaning => cleaning.time.micros())),
  }
}

fn CleaningPage.at(self, position: Size) -> Cleaning {
  Cleaning { equipment: u32(@equipment.at(position)), time: moment_at(@times.at(position)) }
}

pub fn moment_at(micros: Int) -> Moment {
  Moment.checked_from_micros(micros) else panic("it's the time of a record")
}

// The stays of just these lots.
pub fn Archive.stays_of(self, lots: Bits) -> List<Stay> {
  var stays = List<Stay>()
  for page in @stay_pages {
    for position in 0..page.count {
      if lots.has(u32(page.lots.at(position))) { stays.push(page.at(position)) }
    }
  }

  stays
}

// For each piece of equipment, the times when it was cleaned.
pub fn Archive.cleaning_times(self, equipment_count: Size) -> List<List<Moment>> {
  var times = List.filled(equipment_count, List<Moment>())
  for page in @cleaning_pages {
    for position in 0..page.count {
      cleaning = page.at(position)
      times[cleaning.equipment].push(cleaning.time)
    }
  }

  times
}
