// Waking a thread takes longer than a small job does.

import parallel

const least_for_threads = 4096

// Runs two jobs, side by side if there's enough to do. `size` is about how many items they cover.
pub inline fn both<A: Owned, B: Owned>(
  size: Int,
  first: nonblocking fn() -> A,
  second: pure fn() -> B,
) -> (A, B) {
  if size < least_for_threads { (first(), second()) } else { parallel.both_complete(first, second) }
}

// The same for four jobs. Their results are in the same order.
pub inline fn all_four<A: Owned, B: Owned, C: Owned, D: Owned>(
  size: Int,
  first: nonblocking fn() -> A,
  second: pure fn() -> B,
  third: pure fn() -> C,
  fourth: pure fn() -> D,
) -> (A, B, C, D) {
  ((a, b), (c, d)) = both(size, () => both(size, first, second), () => both(size, third, fourth))
  (a, b, c, d)
}

// Like `both`, where the second job edits `part`.
pub inline fn both_editing<Part>(
  size: Int,
  first: nonblocking fn(),
  edit part: Part,
  second: pure fn(edit Part),
) {
  if size >= least_for_threads {
    _ = parallel.both_complete(first, () => second(edit part))
  } else {
    first()
    second(edit part)
  }
}

pub inline fn filled_by<T>(size: Int, count: Size, item_at: pure fn(Int) -> T) -> List<T> {
  if size < least_for_threads {
    List.filled_by(count, item_at)
  } else {
    parallel.filled_by(count, item_at)
  }
}
