// Where each name starts in a text, in four bytes each, however long the text is.

// `lows` has the low 32 bits of each offset. `carries` has a position in `lows` for each time that
// the offsets pass a multiple of 2^32, so it's empty until there are 4 GB of names.
pub type Offsets { lows: List<u32> = [0], carries: List<Int> = [] }
  claim @lows.size > 0 and @carries.is_sorted() and every carry in @carries { carry < @lows.size }
  claim @carries.size <= 1 << 24

// Span n is from `all()[n]` to `all()[n + 1]`.
pub spec fn Offsets.all(self) -> [Int] {
  opaque

  claim result.size == @lows.size

  range_list(0, @lows.size).map(at => (@carries.count(carry => carry <= at) << 32) + @lows[at])
}

pub fn Offsets.new() -> Offsets {
  claim result.all() == [0]

  Offsets {}
}

pub inline fn Offsets.span_count(self) -> Size {
  claim result == @all().size - 1

  @lows.size - 1
}

// Ends a span, which began where the last one ended.
pub inline fn Offsets.push(edit self, end: Size) {
  spec before = (old self).all()
  claim if before[before.size - 1] <= end { @all() == before + [end] }

  while end >> 32 > @carries.size {
    invariant @carries.is_sorted() and every carry in @carries { carry <= @lows.size }
    invariant every at in 0..@lows.size {
      @carries.count(carry => carry <= at) == (old @carries).count(carry => carry <= at)
    }

    @carries.push(@lows.size)
  }

  @lows.push(u32.wrap(end))
}

pub inline fn Offsets.span(self, number: Int) -> (Int, Int) {
  claim @all().get(number) == result.0 and @all().get(number + 1) == result.1

  if @carries.is_empty() { return (@lows[number], @lows[number + 1]) }
  (@far_offset(number), @far_offset(number + 1))
}

pub inline fn Offsets.prefetch(self, number: Int) { @lows.prefetch(number) }

fn Offsets.far_offset(self, at: Int) -> Int {
  claim @all().get(at) == result

  passed = @carries.partition_point(carry => carry <= at)
  prove @carries[..passed].count(carry => carry <= at) == passed
  (passed << 32) + @lows[at]
}
