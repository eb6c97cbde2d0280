// A slow, plain reading of the spec, which calls nothing of the package's.

import ../plants/entry { Entry, Use }

// `via` is "mixing", "splitting", "rework" or the name of some equipment.
pub data Link { source: Text, target: Text, via: Text }

pub data Model {
  lots: Set<Text> = Set(),  // In the order that they're first mentioned.
  received: Set<Text> = Set(),
  finished: Set<Text> = Set(),
  recipes: List<(List<Text>, Text)> = [],
  links: List<Link> = [],
  pairs: List<(Use, Use)> = [],  // The two uses of each step through equipment.
}

pub fn Model.of(entries: [Entry]) -> Model {
  var model = Model {}
  for entry in entries {
    match entry {
      :receive(lot) => {
        model.lots.add(lot)
        model.received.add(lot)
      }
      :mix(inputs, batch) => model.make(inputs, [batch], "mixing")
      :split(source, portions) => model.make([source], portions, "splitting")
      :rework_as(source, lot) => model.make([source], [lot], "rework")
      :rework_into(source, target) => {
        model.lots.extend([source, target])
        model.links.push(Link { source, target, via: "rework" })
      }
      :use(use) => {
        model.lots.add(use.lot)
        for other in entries {
          if other is :use(later) and leaves_residue(entries, use, later) {
            model.links.push(Link { source: use.lot, target: later.lot, via: use.equipment })
            model.pairs.push((use, later))
          }
        }
      }
      :clean(_, _) => {}
      :finish(batch) => {
        model.lots.add(batch)
        model.finished.add(batch)
      }
    }
  }

  model
}

fn Model.make(edit self, inputs: [Text], outputs: [Text], via: Str) {
  @lots.extend(inputs)
  @lots.extend(outputs)
  for target in outputs {
    @recipes.push((inputs, target))
    for source in inputs { @links.push(Link { source, target, via }) }
  }
}

fn leaves_residue(entries: [Entry], first: Use, second: Use) -> Bool {
  if first.equipment != second.equipment or second.end < first.start { return false }
  not entries.any(entry => {
    entry is :clean(equipment, time)
      and equipment == first.equipment
      and first.end < time < second.start
  })
}

// The lots that the starts lead to, each with the fewest steps that it takes.
pub fn Model.distances(self, starts: [Text]) -> Map<Text, Int> {
  var found = Map.of(starts, start => (start, 0)), steps = 0
  loop {
    before = found.size
    for link in @links {
      if found.get(link.source) == steps and not found.has(link.target) {
        found[link.target] = steps + 1
      }
    }

    if found.size == before { return found }
    steps += 1
  }
}

// The lots that a chain of only mixing, splitting and rework leads to.
fn Model.made_from(self, suspects: [Text]) -> Map<Text, Int> {
  Model { links: @links.filter(link => link.is_material()) }.distances(suspects)
}

pub fn Link.is_material(self) -> Bool { @via is "mixing" | "splitting" | "rework" }

const before_any_record = Int.min_value()

// When the receiver is exposed from, if the step is possible for a giver that's exposed at `time`.
// Times of exposure are in seconds.
fn time_after(giver: Use, receiver: Use, time: Int) -> Int? {
  if time > giver.end.seconds() or time > receiver.end.seconds() { return none }
  max(time, max(giver.start, receiver.start).seconds())
}

// Each lot that a possible chain leads to, with every time that one exposes it from.
fn Model.exposures(self, suspects: [Text]) -> List<(Text, Int)> {
  var found = suspects.map(suspect => (suspect, before_any_record)), next = 0
  while next < found.size {
    (lot, time) = copy found[next]
    for link in @links {
      if link.source == lot and link.is_material() { found.push_unique((link.target, time)) }
    }

    for (giver, receiver) in @pairs {
      if giver.lot == lot and time_after(giver, receiver, time) is some(later) {
        found.push_unique((receiver.lot, later))
      }
    }

    next += 1
  }

  found
}

// The earliest time that a chain exposes its last lot, or none if it isn't possible. Two lots may
// have several pairs of uses on the same equipment.
pub fn Model.time_along(self, chain: [Link]) -> Int? {
  var time = before_any_record
  for link in chain.filter(link => not link.is_material()) {
    pairs = @pairs.filter(((giver, receiver)) => {
      link == Link { source: giver.lot, target: receiver.lot, via: giver.equipment }
    })

    time = try pairs.filter_map(((giver, receiver)) => time_after(giver, receiver, time)).min()
  }

  time
}

// `time` is only there for a carryover.
pub data Graded { grade: Text, time: Int? = none }

pub fn Model.grades(self, suspects: [Text]) -> Map<Text, Graded> {
  (made, exposures) = (@made_from(suspects), @exposures(suspects))
  Map.of(@distances(suspects).keys(), lot => {
    if made.has(lot) { return (lot, Graded { grade: "material" }) }
    time = exposures.filter(each => each.0 == lot).map(each => each.1).min()
    (lot, Graded { grade: if time is none { "out_of_order" } else { "carryover" }, time })
  })
}

// A flag that's only out of order is no reason to hold a batch back, but a gap still is.
pub fn Model.put_forward(self, suspects: [Text]) -> List<Text> {
  (graded, from_gaps) = (@grades(suspects), @distances(@gaps().map(((lot, _)) => lot)))
  @lots.keys().filter(lot => {
    @finished.has(lot)
      and not from_gaps.has(lot)
      and (not graded.has(lot) or graded[lot].grade == "out_of_order")
  })
}

// Each lot whose source is missing, with the name of the reason.
pub fn Model.gaps(self) -> List<(Text, Text)> {
  var exists = @lots.filter(lot => @received.has(lot) or not @has_recipe(lot))
  for _ in 0..@lots.size {
    for (inputs, lot) in @recipes {
      if inputs.all(input => exists.has(input)) { exists.add(lot) }
    }
  }

  var gaps = List<(Text, Text)>()
  for lot in @lots {
    if @recipes.has(([], lot)) {
      gaps.push((lot, "no_inputs"))
    } else if not @received.has(lot) and not @has_recipe(lot) {
      gaps.push((lot, "no_record"))
    } else if not exists.has(lot) and @is_on_circle(lot, @lots.difference(exists)) {
      gaps.push((lot, "circular"))
    }
  }

  gaps
}

fn Model.has_recipe(self, lot: Str) -> Bool { @recipes.any(((_, made)) => made == lot) }

// Whether `lot` is on a circle of some of these lots, which could only be made from each other.
fn Model.is_on_circle(self, lot: Str, lots: Set<Text>) -> Bool {
  on_loop = @needs(lot, lots).filter(other => @needs(other, lots).has(lot))
  kept = on_loop.filter(other => {
    @recipes.all(((inputs, made)) => made != other or on_loop.has_any(Set.of(inputs)))
  })

  kept.has(lot) and (kept == lots or @is_on_circle(lot, kept))
}

// Those of the lots that `lot` needs, directly or through others of them.
fn Model.needs(self, lot: Str, lots: Set<Text>) -> Set<Text> {
  var needed = Set<Text>()
  for _ in 0..lots.size {
    for (inputs, made) in @recipes {
      if made == lot or needed.has(made) { needed.extend(inputs.filter(input => lots.has(input))) }
    }
  }

  needed
}
