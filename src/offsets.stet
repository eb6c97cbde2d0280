// Where each name starts in a text, in four bytes each, however long the text is.

// `lows` has the low 32 bits of each offset. `carries` has a position in `lows` for each time that
// the offsets pass a multiple of 2^32, so it's empty until there are 4 GB of names.
pub type Offsets { lows: List<u32> = [0], carries: List<Int> = [] }

pub fn Offsets.new() -> Offsets { Offsets {} }

pub inline fn Offsets.span_count(self) -> Size { @lows.size - 1 }

// Ends a span, which began where the last one ended.
pub inline fn Offsets.push(edit self, end: Size) {
  while end >> 32 > @carries.size { @carries.push(@lows.size) }
  @lows.push(u32.wrap(end))
}

pub inline fn Offsets.span(self, number: Int) -> (Int, Int) {
  if @carries.is_empty() { return (@lows[number], @lows[number + 1]) }
  (@far_offset(number), @far_offset(number + 1))
}

pub inline fn Offsets.prefetch(self, number: Int) { @lows.prefetch(number) }

fn Offsets.far_offset(self, at: Int) -> Int {
  (@carries.partition_point(carry => carry <= at) << 32) + @lows[at]
}
