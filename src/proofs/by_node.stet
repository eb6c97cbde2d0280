part of by_node

// Whether `numbers[start..stop]` has exactly this node's gates among `first..end`, in order.
pub spec fn is_group(
  nodes: [u32],
  first: Int,
  end: Int,
  node: Int,
  numbers: [u32],
  start: u32,
  stop: u32,
) -> Bool {
  start <= stop
    and (every at in start..stop {
      at < numbers.size
        and first <= numbers[at] < end
        and nodes.get(numbers[at]) == node
        and every earlier in start..at { numbers[earlier] < numbers[at] }
    })
    and every number in first..end {
      nodes.get(number) != node or any at in start..stop { numbers.get(at) == number }
    }
}

pub spec fn are_grouped(nodes: [u32], first: Int, end: Int, bounds: [u32], numbers: [u32]) -> Bool {
  every node in 0..bounds.size - 1 {
    is_group(nodes, first, end, node, numbers, bounds[node], bounds[node + 1])
  }
}

// How many of the gates in `first..end` are this node's.
spec fn tally(nodes: [u32], first: Int, end: Int, node: Int) -> Int {
  decreases max(end - first, 0)

  claim result >= 0

  if end <= first {
    0
  } else {
    tally(nodes, first, end - 1, node) + Int(nodes.get(end - 1) == node)
  }
}

spec fn are_dealt(
  nodes: [u32],
  first: Int,
  end: Int,
  bounds: [u32],
  next: [u32],
  numbers: [u32],
) -> Bool {
  opaque

  next.size == bounds.size and every node in 0..bounds.size - 1 {
    next[node] == bounds[node] + tally(nodes, first, end, node)
      and is_group(nodes, first, end, node, numbers, bounds[node], next[node])
  }
}

proof fn one_more_is_dealt(
  nodes: [u32],
  first: u32,
  number: u32,
  end: u32,
  bounds: [u32],
  before: [u32],
  next: [u32],
  numbers: [u32],
) {
  require first <= number < end <= nodes.size, before.size == bounds.size, next.size == bounds.size
  require are_dealt(nodes, first, number, bounds, before, numbers), bounds.is_sorted()
  require every other in 0..bounds.size - 1 {
    bounds[other + 1] == bounds[other] + tally(nodes, first, end, other)
  }

  spec node = nodes[number]

  require node < bounds.size - 1, before[node] < numbers.size
  require every other, at in next { at == before[other] + Int(other == node) }

  spec after = numbers.with_item_at(before[node], number)
  claim are_dealt(nodes, first, number + 1, bounds, next, after)

  prove every other in 0..bounds.size - 1 {
    next[other] == bounds[other] + tally(nodes, first, number + 1, other)
      and next[other] <= bounds[other + 1]
  }

  prove every other in 0..bounds.size - 1 {
    is_group(nodes, first, number + 1, other, after, bounds[other], next[other])
  } by {
    if other != node {
      prove next[other] <= before[node] or before[node] < bounds[other]
    }
  }
}
