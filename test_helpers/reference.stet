// A plain reading of the spec that's fast enough for large histories. It calls nothing of the
// package's.

import graph { Graph }
import ../plants/entry { Entry }

// `via` is "mixing", "splitting", "rework" or the name of some equipment.
pub data Link { source: Int, target: Int, via: Text }

data NumberedUse { lot: Int, start: Moment, end: Moment }

data Recipe { inputs: List<Int>, lot: Int }

pub const before_any_record = Int.min_value()

// A lot that's exposed by `latest` exposes the link's target, though not before `earliest`. Times
// are in seconds.
data Passage { link: Link, earliest: Int = before_any_record, latest: Int = Int.max_value() }

fn Passage.time_after(self, time: Int) -> Int? {
  if time <= @latest { max(time, @earliest) } else { none }
}

// A lot's number is its position in `lots`.
pub type Reference {
  pub readonly lots: Set<Text> = Set(),
  pub readonly received: Set<Int> = Set(),
  pub readonly finished: Set<Int> = Set(),
  pub readonly links: Set<Link> = Set(),
  recipes: List<Recipe> = [],
  passages_from: List<List<Passage>> = [],
}

pub fn Reference.of(entries: [Entry]) -> Reference {
  var reference = Reference {}
  var uses = Map<Text, List<NumberedUse>>(), cleanings = Map<Text, List<Moment>>()
  for entry in entries {
    match entry {
      :receive(lot) => reference.received.add(reference.number(lot))
      :finish(batch) => reference.finished.add(reference.number(batch))
      :mix(inputs, batch) => reference.transfer(inputs, [batch], "mixing")
      :split(source, portions) => reference.transfer([source], portions, "splitting")
      :rework_as(source, lot) => reference.transfer([source], [lot], "rework")
      :rework_into(source, lot) => reference.transfer([source], [lot], "rework", is_origin: false)
      :use(use) => {
        numbered = NumberedUse { lot: reference.number(use.lot), start: use.start, end: use.end }
        uses.get_or_insert(use.equipment, []).push(numbered)
      }
      :clean(machine, time) => cleanings.get_or_insert(machine, []).push(time)
    }
  }

  for machine, log in uses {
    reference.share(machine, log, cleanings.get_or_insert(machine, []))
  }

  reference
}

fn Reference.number(edit self, name: Str) -> Int {
  @lots.add(name)
  @passages_from.grow_to(@lots.size, [])
  @lots.position(name) else panic("it was just added")
}

fn Reference.transfer(
  edit self,
  sources: [Text],
  targets: [Text],
  via: Str,
  is_origin: Bool = true,
) {
  inputs = sources.map(name => @number(name))
  for name in targets {
    target = @number(name)
    if is_origin { @recipes.push(Recipe { inputs, lot: target }) }
    for source in inputs { @add(Passage { link: Link { source, target, via } }) }
  }
}

fn Reference.share(edit self, machine: Str, uses: [NumberedUse], cleanings: [Moment]) {
  for first in uses {
    for second in uses {
      if second.end < first.start or cleanings.any(time => first.end < time < second.start) {
        continue
      }

      @add(Passage {
        link: Link { source: first.lot, target: second.lot, via: machine },
        earliest: max(first.start, second.start).seconds(),
        latest: min(first.end, second.end).seconds(),
      })
    }
  }
}

fn Reference.add(edit self, take passage: Passage) {
  @links.add(passage.link)
  @passages_from[passage.link.source].push(passage)
}

// Each lot that a possible chain leads to, with the earliest time that one exposes it.
pub fn Reference.exposures(self, suspects: [Int]) -> Map<Int, Int> {
  var times = Map.of(suspects, suspect => (suspect, before_any_record)), due = copy suspects
  while due.pop() is some(lot) {
    for passage in @passages_from[lot] {
      time = passage.time_after(times[lot]) else continue
      if times.get(passage.link.target) is some(known) and known <= time { continue }
      times[passage.link.target] = time
      due.push(passage.link.target)
    }
  }

  times
}

// The earliest time that a chain exposes its last lot, or none if it isn't possible.
pub fn Reference.time_along(self, chain: [Link]) -> Int? {
  var time = before_any_record
  for link in chain {
    passages = @passages_from[link.source].filter(passage => passage.link == link)
    time = try passages.filter_map(passage => passage.time_after(time)).min()
  }

  time
}

// Has an edge from each lot to each one that it fed.
pub fn Reference.graph(self) -> Graph {
  edges = @links.keys().map(link => (link.source, link.target))
  Graph.from_edges(@lots.size, edges) else panic("every link is between known lots")
}

// Each lot whose source is missing, with the name of the reason.
pub fn Reference.gaps(self) -> Map<Int, Text> {
  var recipes_of = List.filled(@lots.size, List<List<Int>>())
  for recipe in @recipes { recipes_of[recipe.lot].push(recipe.inputs) }

  var exists = List.filled_by(@lots.size, lot => @received.has(lot) or recipes_of[lot].is_empty())
  loop {
    ready =
      @recipes.filter(each => not exists[each.lot] and each.inputs.all(input => exists[input]))
    if ready.is_empty() { break }
    for recipe in ready { exists[recipe.lot] = true }
  }

  waits_for = recipes_of.map(recipes => recipes.flatten().filter(input => not exists[input]))
  var gaps = Map<Int, Text>()
  for lot, recipes in recipes_of {
    if recipes.any(inputs => inputs.is_empty()) {
      gaps[lot] = "no_inputs"
    } else if recipes.is_empty() and not @received.has(lot) {
      gaps[lot] = "no_record"
    } else if not exists[lot]
        and is_on_circle(
          lot,
          graph.reachable(waits_for[lot], other => waits_for[other]),
          recipes_of,
        ) {
      gaps[lot] = "circular"
    }
  }

  gaps
}

// Whether `lot` is on a circle of some of these lots, which could only be made from each other.
fn is_on_circle(lot: Int, lots: Set<Int>, recipes_of: [List<List<Int>>]) -> Bool {
  if not lots.has(lot) { return false }
  on_loop = needs(lot, lots, recipes_of).filter(other => needs(other, lots, recipes_of).has(lot))
  kept = on_loop.filter(other => recipes_of[other].all(inputs => on_loop.has_any(Set.of(inputs))))

  // allow(may-not-terminate): Each call gets fewer lots.
  kept == lots or is_on_circle(lot, kept, recipes_of)
}

// `lot`, and those of the lots that it needs, directly or through others of them.
fn needs(lot: Int, lots: Set<Int>, recipes_of: [List<List<Int>>]) -> Set<Int> {
  graph.reachable([lot], other => recipes_of[other].flatten().filter(input => lots.has(input)))
}
