test "an archive gives back its records, on either side of a page's end" {
  count = each(0, 1, page_size, page_size + 1)
  stays = List.filled_by(count, n => {
    start = Moment.from_ms(n * n - 1000)
    Stay { equipment: u32(n % 3), lot: u32(n), start, end: start + 1us * (n % 300) }
  })

  var logbook = Logbook.new(), even = Bits.with_room_for(count)
  logbook.add(stays, stays.map(stay => Cleaning { equipment: stay.equipment, time: stay.end }))
  for lot in 0..count by 2 { even.add(u32(lot)) }

  archive = Archive.of(logbook)
  expect archive.stays_of(even).sorted_by(stay => stay.lot)
    == stays.filter(stay => stay.lot % 2 == 0)
  for equipment, times in archive.cleaning_times(4) {
    expect times == stays.filter(stay => stay.equipment == equipment).map(stay => stay.end)
  }
}
