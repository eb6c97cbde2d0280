test "an archive gives back its records, on either side of a page's end" {
  count = each(0, 1, page_size, page_size + 1)
  uses = List.filled_by(count, n => {
    start = Moment.from_ms(n * n - 1000)
    Use { equipment: u32(n % 3), lot: u32(n), start, end: start + 1us * (n % 300) }
  })

  var logbook = Logbook.new(), even = Bits.with_room_for(count)
  logbook.add(uses, uses.map(use => Cleaning { equipment: use.equipment, time: use.end }))
  for lot in 0..count by 2 { even.add(u32(lot)) }

  archive = Archive.of(logbook)
  expect archive.uses_of(even).sorted_by(use => use.lot) == uses.filter(use => use.lot % 2 == 0)
  for equipment, times in archive.cleaning_times(4) {
    expect times == uses.filter(use => use.equipment == equipment).map(use => use.end)
  }
}
