// A list of numbers that takes few bytes for each, if they're close together or round.

// Number n is `least` and some count of `unit`s. Each plane has one byte of every count, and the
// highest bytes come first.
pub type Packed { least: Int, unit: Int, planes: List<List<u8>> }

pub spec fn Packed.number(self, position: Int) -> Int {
  opaque

  @least + count_in(@planes, position) * @unit
}

spec fn count_in(planes: [List<u8>], position: Int) -> Int {
  last = planes.last() else return 0
  count_in(planes[..planes.size - 1], position) * 256 + (last.get(position) else 0)
}

// Times are in microseconds, but most logs only have minutes, seconds or milliseconds.
const round_units: [Int; 3] = [60_000_000, 1_000_000, 1000]

pub fn Packed.of(numbers: [Int]) -> Packed {
  claim every position, number in numbers { result.number(position) == number }

  least = numbers.min() else 0
  offsets = numbers.map(number => number - least)
  for unit in round_units {
    if offsets.all(offset => offset % unit == 0) {
      return Packed { least, unit, planes: planes_of(offsets.map(offset => offset / unit)) }
    }
  }

  Packed { least, unit: 1, planes: planes_of(offsets) }
}

fn planes_of(counts: [Int]) -> List<List<u8>> {
  proved require every count in counts { count >= 0 }
  claim every position, count in counts { count_in(result, position) == count }

  if counts.all(count => count == 0) { return [] }

  // allow(may-not-terminate): Each call takes off one of at most eight bytes.
  var planes = planes_of(counts.map(count => count / 256))
  planes.push(counts.map(count => u8.wrap(count)))
  planes
}

pub inline fn Packed.at(self, position: Size) -> Int {
  claim result == @number(position)

  var count = 0
  for plane in @planes { count = count * 256 + plane[position] }

  @least + count * @unit
}
