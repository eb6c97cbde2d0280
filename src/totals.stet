// Lists that share one buffer are counted first, and the running totals are then their bounds.

// Turns counts into running totals, and returns the last.
pub fn add_up(edit counts: [u32]) -> Int {
  claim every at in 1..counts.size { counts[at] == counts[at - 1] + (old counts)[at] }

  var total: u32 = 0
  for at in 0..counts.size {
    total += counts[at]
    counts[at] = total
  }

  total
}
