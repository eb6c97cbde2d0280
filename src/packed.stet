// A list of numbers that takes few bytes for each, if they're close together or round.

// Number n is `least` and some count of `unit`s. Each plane has one byte of every count, and the
// highest bytes come first.
pub type Packed { least: Int, unit: Int, planes: List<List<u8>> }

// Times are in microseconds, but most logs only have minutes, seconds or milliseconds.
const round_units: [Int; 3] = [60_000_000, 1_000_000, 1000]

pub fn Packed.of(numbers: [Int]) -> Packed {
  least = numbers.min() else 0
  offsets = numbers.map(number => number - least)
  for unit in round_units {
    if offsets.all(offset => offset % unit == 0) {
      return Packed { least, unit, planes: planes_of(offsets.map(offset => offset / unit)) }
    }
  }

  Packed { least, unit: 1, planes: planes_of(offsets) }
}

fn planes_of(counts: [Int]) -> List<List<u8>> {
  if counts.all(count => count == 0) { return [] }
  var planes = planes_of(counts.map(count => count / 256))
  planes.push(counts.map(count => u8.wrap(count)))
  planes
}

pub inline fn Packed.at(self, position: Size) -> Int {
  var count = 0
  for plane in @planes { count = count * 256 + plane[position] }
  @least + count * @unit
}
