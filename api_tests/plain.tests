// A plain version of the choices that the spec leaves to the package, which the model doesn't
// judge: which chain a lot gets when several are equally short, and how many levels there are.

import graph { Graph }
import ../plants/entry { Entry, Use }
import ./model { Link, Model }

// The links are in order of preference: those of material as they were recorded, and then those of
// each piece of equipment, in the order that the equipment was first mentioned.
pub type Plain { lots: Set<Text>, links: List<Link> }

pub fn Plain.of(entries: [Entry]) -> Plain {
  var logs = Map<Text, List<Use>>()
  for entry in entries {
    if entry is :use(use) { logs.get_or_insert(use.equipment, []).push(use) }
    if entry is :clean(equipment, _) and not logs.has(equipment) { logs[equipment] = [] }
  }

  var links = Model.of(entries.filter(entry => entry is not :use(_))).links
  for _, uses in logs {
    links.append(residues(entries, uses.sorted_by(use => use.start)))
  }

  Plain { lots: Model.of(entries).lots, links }
}

// Each use is linked with the earlier one that ended last.
fn residues(entries: [Entry], uses: [Use]) -> List<Link> {
  var links = List<Link>()
  for at, use in uses {
    earlier = uses[..at].min_by(other => -other.end.seconds()) else continue
    via = use.equipment
    is_cleaned = entries.any(entry => {
      entry is :clean(equipment, time) and equipment == via and earlier.end < time < use.start
    })

    if not is_cleaned {
      links.push(Link { source: earlier.lot, target: use.lot, via })
    }

    if use.start <= earlier.end {
      links.push(Link { source: use.lot, target: earlier.lot, via })
    }
  }

  links
}

// A breadth-first search, which gives the chain to each lot that it reaches.
pub fn Plain.chains_from(self, starts: [Text]) -> Map<Text, List<Link>> {
  var chains = Map.of(starts, start => (start, List<Link>()))
  var queue = chains.keys(), next = 0
  while next < queue.size {
    for link in @links {
      if link.source != queue[next] or chains.has(link.target) { continue }
      chains[link.target] = chains[link.source] + [link]
      queue.push(link.target)
    }

    next += 1
  }

  chains
}

// One more than the most links on any path, not counting those inside a loop.
pub fn Plain.level_count(self) -> Int {
  number = Map.of_pairs(List.filled_by(@lots.size, at => (@lots.keys()[at], at)))
  edges = @links.map(link => (number[link.source], number[link.target]))
  outputs = Graph.from_edges(@lots.size, edges) else panic("every link is between known lots")
  loop_of = outputs.strongly_connected_components().labels
  var level_of = List.filled(@lots.size, 0), is_settled = false
  while not is_settled {
    is_settled = true
    for (source, target) in edges {
      (from, to) = (loop_of[source], loop_of[target])
      if from == to or level_of[from] < level_of[to] { continue }
      level_of[to] = level_of[from] + 1
      is_settled = false
    }
  }

  (level_of.max() else -1) + 1
}
