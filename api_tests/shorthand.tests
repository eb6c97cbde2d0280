// Short ways to write a test's records, with times in seconds.

import lottrace { Records }

pub fn at(time: Int) -> Moment { Moment.from_seconds(time) }

pub fn received(lots: Str) -> Records {
  var records = Records.new()
  for lot in lots.words() { records.receive(lot) }
  records
}

pub fn run(edit records: Records, equipment: Str, uses: [(Str, Int, Int)]) {
  for (lot, start, end) in uses { records.use_equipment(equipment, lot, at(start), at(end)) }
}
