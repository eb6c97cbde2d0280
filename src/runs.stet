// One list of items, in which each batch that's added is sorted into a run for each group.

pub const group_count = 64

pub type Group = Int where 0 <= it < group_count

pub trait Grouped { group(self) -> Group }

// Run n is `items[bounds[n]..bounds[n + 1]]`, and belongs to the group `n % group_count`.
pub type Runs<T: Plain + Equal + Grouped> {
  items: List<T>,
  bounds: List<Int>,
  pub readonly added: ProofOnly<List<T>>,
}
  claim @bounds.size % group_count == 1 and @bounds.last() == @items.size
  claim every bound in @bounds { bound <= @items.size }
  claim every run in 0..@bounds.size - 1 {
    every item in run_in(@items, @bounds, run) {
      item.group() == run % group_count and @added.has(item)
    }
  }
  claim every item in @items { @added.has(item) }
  claim every item in @added {
    any batch in 0..@bounds.size / group_count {
      run_in(@items, @bounds, batch * group_count + item.group()).has(item)
    }
  }

spec fn run_in<T: Exact>(items: [T], bounds: [Int], run: Int) -> [T] {
  opaque

  items.slice(bounds.get(run) else 0, bounds.get(run + 1) else 0) else []
}

// Whether an item is in one of the group's runs before this batch's.
pub spec fn Runs.is_before(self, item: T, group: Int, batch: Int) -> Bool {
  any earlier in 0..batch {
    run_in(@items, @bounds, earlier * group_count + group).has(item)
  }
}

pub fn Runs.new() -> Runs<T> {
  claim result.added.is_empty()

  Runs { items: [], bounds: [0], added: proof_only([]) }
}

pub fn Runs.count(self) -> Size { @items.size }

// Every item, a run at a time.
pub fn Runs.all(self) -> [T] {
  claim every item in result { @added.has(item) }
  claim every item in @added { result.has(item) }

  @items
}

pub fn Runs.batch_count(self) -> Size { @bounds.size / group_count }

// Its items are in the order that they were added.
pub inline fn Runs.run(self, batch: Size, group: Group) -> [T] {
  claim result == run_in(@items, @bounds, batch * group_count + group)
  claim every item in result { item.group() == group and @added.has(item) }

  run = batch * group_count + group
  @items[@bounds[run]..@bounds[run + 1]]
}

pub inline fn Runs.prefetch(self, batch: Size, group: Group, at: Size) {
  if @bounds.get(batch * group_count + group) is some(start) { @items.prefetch(start + at) }
}

pub fn Runs.add(edit self, batch: [T]) {
  claim @added == old @added + batch

  filler = batch.first() else return
  (base, starts) = (@items.size, group_starts(batch))
  @items.grow_by(batch.size, filler)
  distribute(batch, starts, edit @items[base..])
  for group in 0..group_count {
    invariant @bounds.size == old @bounds.size + group and (old @bounds).is_prefix_of(@bounds)
    invariant every at in old @bounds.size - 1..@bounds.size {
      @bounds[at] == base + starts[at + 1 - old @bounds.size]
    }

    @bounds.push(base + starts[group + 1])
  }

  @added = proof_only(@added + batch)

  spec first_run = old @bounds.size - 1
  prove every run in 0..first_run {
    run_in(@items, @bounds, run) == run_in(old @items, old @bounds, run)
  }

  prove every run in first_run..first_run + group_count {
    run_in(@items, @bounds, run) == run_in(@items[base..], starts, run - first_run)
  }

  prove every item in batch {
    run_in(@items, @bounds, first_run / group_count * group_count + item.group()).has(item)
  }
}

spec fn size_of<T: Grouped>(batch: [T], end: Int, group: Int) -> Int {
  claim result >= 0

  if not 0 < end <= batch.size { return 0 }
  size_of(batch, end - 1, group) + Int(batch[end - 1].group() == group)
}

proof fn size_grows<T: Grouped>(batch: [T], end: Int, group: Int) {
  about size_of(batch, end, group)

  decreases batch.size - end

  claim size_of(batch, end, group) <= size_of(batch, batch.size, group)

  if 0 < end < batch.size { size_grows(batch, end + 1, group) }
}

spec fn are_starts<T: Grouped>(batch: [T], starts: [Int]) -> Bool {
  starts.size == group_count + 1
    and starts.is_sorted()
    and starts[0] == 0
    and starts[group_count] == batch.size
    and every group in 0..group_count {
      starts[group + 1] == starts[group] + size_of(batch, batch.size, group)
    }
}

// Where each group's run starts in the batch, and then where the last one ends.
inline fn group_starts<T: Plain + Grouped>(batch: [T]) -> List<Int> {
  claim are_starts(batch, result)

  var sizes = List.filled(group_count, 0), starts: List<Int> = [0]
  for at, item in batch {
    invariant sizes.sum() == at and every group, size in sizes { size == size_of(batch, at, group) }

    sizes[item.group()] += 1
  }

  for group, size in sizes {
    invariant starts[group] == sizes[..group].sum()

    starts.push(starts[group] + size)
  }

  starts
}

inline fn distribute<T: Plain + Equal + Grouped>(batch: [T], starts: [Int], edit out: [T]) {
  proved require are_starts(batch, starts) and out.size == batch.size
  proved require every item in out { batch.has(item) }
  claim every item in out { batch.has(item) }
  claim every item in batch { run_in(out, starts, item.group()).has(item) }
  claim every group in 0..group_count {
    every item in run_in(out, starts, group) { item.group() == group and batch.has(item) }
  }

  var next = copy starts
  for done, item in batch {
    invariant every group in 0..group_count {
      next[group] == starts[group] + size_of(batch, done, group)
    }

    invariant every group in 0..group_count {
      every at, other in out {
        if starts[group] <= at < next[group] { other.group() == group and batch.has(other) }
      }
    }

    invariant every earlier in 0..done {
      any at in starts[batch[earlier].group()]..next[batch[earlier].group()] {
        out.get(at) == batch[earlier]
      }
    }

    prove size_of(batch, done + 1, item.group()) <= size_of(batch, batch.size, item.group())
    prove every group in 0..group_count {
      group == item.group() or not starts[group] <= next[item.group()] < next[group]
    }

    out[next[item.group()]] = item
    next[item.group()] += 1
  }

  prove every group in 0..group_count {
    run_in(out, starts, group) == out[starts[group]..next[group]]
  }
}
