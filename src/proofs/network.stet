part of network

pub spec fn name_in(history: History, lots: Placed, place: Int) -> [u8] {
  history.name_of(lots.bits.member(place))
}

// Whether the records allow a step that goes in by one gate and out by the other. For material,
// those are the same gate.
pub spec fn is_allowed(history: History, lots: Placed, first: Gate, last: Gate) -> Bool {
  first.source < lots.count
    and last.target < lots.count
    and passage_for(history, lots, first, last) is some(step)
    and history.diary.allows(step)
}

pub spec fn passage_for(history: History, lots: Placed, first: Gate, last: Gate) -> Passage? {
  Passage {
    source: name_in(history, lots, first.source),
    target: name_in(history, lots, last.target),
    via: try via_for(history.equipment, first.cause),
    earliest: max(first.opens, last.opens),
    latest: min(first.closes, last.closes),
  }
}

// Whether each way from one lot to the next is a step that the records allow.
pub spec fn are_allowed(history: History, lots: Placed, gates: [Gate]) -> Bool {
  opaque

  every last in gates {
    if last.source < lots.count {
      lots.count <= last.target or is_allowed(history, lots, last, last)
    } else {
      last.target < lots.count and every first in gates {
        if first.target == last.source and first.opens <= last.closes {
          is_allowed(history, lots, first, last)
        }
      }
    }
  }
}

spec fn is_among(history: History, lots: Placed, name: [u8]) -> Bool {
  lots.holds(number_in(history.lots.all(), name))
}

spec fn place_in(history: History, lots: Placed, name: [u8]) -> Int {
  lots.place(number_in(history.lots.all(), name))
}

spec fn is_followed(
  history: History,
  lots: Placed,
  gates: [Gate],
  step: Passage,
  origin: Int,
  time: Int,
) -> Bool {
  not (history.diary.allows(step)
      and is_among(history, lots, step.source)
      and is_among(history, lots, step.target))
    or time < step.earliest
    or not arrives(gates, origin, place_in(history, lots, step.source), min(time, step.latest))
    or arrives(gates, origin, place_in(history, lots, step.target), time)
}

// Whether each step that the records allow between these lots can be made through the gates.
spec fn miss_no_step(history: History, lots: Placed, gates: [Gate]) -> Bool {
  opaque

  every step: Passage, origin: u32, time: Int {
    is_followed(history, lots, gates, step, origin, time)
  }
}

spec fn is_placed(lots: Placed, link: Link, placed: MaterialLink) -> Bool {
  placed.source == lots.place(link.source)
    and placed.target == lots.place(link.target)
    and placed.cause == link.cause
}

spec fn is_material(lots: Placed, link: Link) -> Bool {
  link.cause < by_equipment and lots.holds(link.source) and lots.holds(link.target)
}

spec fn are_material(lots: Placed, all: [Link], material: [MaterialLink]) -> Bool {
  every placed in material {
    any link in all { is_material(lots, link) and is_placed(lots, link, placed) }
  }
}

spec fn has_material(lots: Placed, material: [MaterialLink], link: Link) -> Bool {
  not is_material(lots, link) or any placed in material { is_placed(lots, link, placed) }
}

spec fn is_gate_for(visit: Visit, lots: Placed, visited: Placed, gate: Gate) -> Bool {
  gate.source == lots.place(visit.use.lot)
    and gate.target == lots.count + visited.place(visit.campaign)
    and gate.cause == by_equipment + visit.use.equipment
    and gate.opens == visit.use.start.micros()
    and gate.closes == visit.use.end.micros()
}

pub proof fn gates_by_kind(network: Network) {
  spec gates = network.gates()

  claim every number, link in network.material { gates.has(Gate.always_open(link)) } by {
    prove gates[number] == Gate.always_open(link)
  }

  claim every at, gate in network.visits { gates.has(gate) and gates.has(gate.flipped()) } by {
    prove gates[network.material.size + 2 * at] == gate
    prove gates[network.material.size + 2 * at + 1] == gate.flipped()
  }

  claim every gate in gates {
    (any link in network.material { gate == Gate.always_open(link) })
      or any visit in network.visits { gate == visit or gate == visit.flipped() }
  }
}

proof fn gates_are_reversed(network: Network, other: Network) {
  require other.material.size == network.material.size, other.visits.size == network.visits.size
  require every at, link in network.material {
    other.material[at].source == link.target and other.material[at].target == link.source
  }

  require every at, gate in network.visits { is_reversed(gate.flipped(), other.visits[at]) }
  claim are_reversed(network.gates(), other.gates())

  gates_by_kind(other)
}

proof fn gates_are_sorted(before: Network, after: Network) {
  require before.is_valid(), after.node_count == before.node_count
  require is_permutation(after.material, before.material),
    is_permutation(after.visits, before.visits)
  require every later, gate in after.visits {
    every earlier in 0..later { after.visits[earlier].opens <= gate.opens }
  }

  claim are_same_gates(after.gates(), before.gates()) by {
    gates_by_kind(before)
    gates_by_kind(after)
  }

  claim after.is_valid() and after.is_sorted()
}

proof fn late_gates_are_dropped(before: Network, after: Network, deadline: Int) {
  spec (gates, kept) = (before.gates(), after.gates())

  require before.is_sorted(), deadline <= after_all, after.node_count == before.node_count
  require after.material == before.material, after.visits.is_prefix_of(before.visits)
  require after.visits.size == before.visits.size
    or deadline < before.visits[after.visits.size].opens

  claim after.is_sorted()
  claim every source: u32, target: u32 {
    arrives(kept, source, target, deadline) == arrives(gates, source, target, deadline)
  } by {
    still_arrives(gates, kept, source, target, deadline)
  }

  if kept.size < gates.size { prove gates[kept.size] == before.visits[after.visits.size] }
}

spec fn is_built(
  history: History,
  lots: Placed,
  uses: [Use],
  visits: [Visit],
  visited: Placed,
  network: Network,
) -> Bool {
  (every use: Use {
    uses.has(use) == (history.archive.uses.has(use) and lots.holds(use.lot))
  })
    and are_visits(history.archive.cleanings, uses, visits)
    and are_material(lots, history.outputs.links(), network.material)
    and (every link in history.outputs.links() { has_material(lots, network.material, link) })
    and network.node_count == lots.count + visited.count
    and network.visits.size == visits.size
    and every at, visit in visits {
      visited.holds(visit.campaign) and is_gate_for(visit, lots, visited, network.visits[at])
    }
}

proof fn pair_is_allowed(
  history: History,
  lots: Placed,
  visited: Placed,
  giving: Visit,
  taking: Visit,
  first: Gate,
  last: Gate,
) {
  spec all = history.archive.uses

  require all.has(giving.use),
    all.has(taking.use),
    lots.holds(giving.use.lot),
    lots.holds(taking.use.lot)
  require may_carry(history.archive.cleanings, giving.use, taking.use)
  require is_gate_for(giving, lots, visited, first), is_gate_for(taking, lots, visited, last)

  claim is_allowed(history, lots, first, last.flipped())

  unfold is_its_archive(history.diary, history.lots.all(), history.equipment, history.archive)
  if all.find(giving.use) is some(giver) and all.find(taking.use) is some(taker) {
    prove history.diary.carries(history.diary.uses[giver], history.diary.uses[taker])
  }
}

spec fn have_gates(visits: [Visit], lots: Placed, visited: Placed, gates: [Gate]) -> Bool {
  every visit in visits {
    visit.use.start <= visit.use.end and any gate in gates {
      is_gate_for(visit, lots, visited, gate) and gates.has(gate.flipped())
    }
  }
}

proof fn relay_arrives(
  visits: [Visit],
  lots: Placed,
  visited: Placed,
  gates: [Gate],
  origin: Int,
  first: Use,
  second: Use,
  time: Int,
  depth: Int,
) {
  require have_gates(visits, lots, visited, gates), relays(visits, first, second, depth)
  require first.start <= first.end,
    max(first.start, second.start).micros() <= min(time, second.end.micros())
  require arrives(
    gates,
    origin,
    lots.place(first.lot),
    min(time, min(first.end, second.end).micros()),
  )

  decreases max(depth, 0)

  spec is_done = arrives(gates, origin, lots.place(second.lot), time)
  claim is_done

  prove every giving in visits {
    every taking in visits {
      if giving.use == first and taking.use == second and giving.campaign == taking.campaign {
        is_done
      }
    }
  } by {
    prove every inward in gates {
      every outward in gates {
        if is_gate_for(giving, lots, visited, inward)
            and is_gate_for(taking, lots, visited, outward.flipped()) {
          is_done
        }
      }
    } by {
      arrives_on(gates, origin, inward, min(time, outward.closes))
      arrives_on(gates, origin, outward, time)
    }
  }

  prove every visit in visits {
    if depth > 0
        and visit.use.start <= max(first.start, second.start)
        and min(first.end, second.end) <= visit.use.end
        and relays(visits, first, visit.use, depth - 1)
        and relays(visits, visit.use, second, depth - 1) {
      is_done
    }
  } by {
    handed_on = min(time, min(visit.use.end, second.end).micros())
    relay_arrives(visits, lots, visited, gates, origin, first, visit.use, handed_on, depth - 1)
    relay_arrives(visits, lots, visited, gates, origin, visit.use, second, time, depth - 1)
  }
}

proof fn step_is_followed(
  history: History,
  lots: Placed,
  uses: [Use],
  visits: [Visit],
  visited: Placed,
  network: Network,
  step: Passage,
  origin: Int,
  time: Int,
) {
  spec gates = network.gates()
  spec source = number_in(history.lots.all(), step.source)
  spec target = number_in(history.lots.all(), step.target)

  require is_built(history, lots, uses, visits, visited, network),
    have_gates(visits, lots, visited, gates)
  require history.diary.allows(step), lots.holds(source), lots.holds(target), step.earliest <= time
  require arrives(gates, origin, lots.place(source), min(time, step.latest))

  spec is_done = arrives(gates, origin, lots.place(target), time)
  claim is_done

  (diary, all) = (history.diary, history.archive.uses)
  prove history.lots.all().get(source) == step.source
    and history.lots.all().get(target) == step.target
  if step.via is :equipment(_) {
    prove every giver, first in diary.uses {
      every taker, second in diary.uses {
        if first.lot == step.source
            and second.lot == step.target
            and diary.carries(first, second)
            and step.earliest == max(first.start.micros(), second.start.micros())
            and step.latest == min(first.end.micros(), second.end.micros()) {
          is_done
        }
      }
    } by {
      unfold is_its_archive(diary, history.lots.all(), history.equipment, history.archive)
      prove all[giver].lot == source and all[taker].lot == target
      prove uses.has(all[giver]) and uses.has(all[taker])
      prove may_carry(history.archive.cleanings, all[giver], all[taker])
      prove any depth: Int { relays(visits, all[giver], all[taker], depth) }
      prove every depth: Int {
        if relays(visits, all[giver], all[taker], depth) { is_done }
      } by {
        relay_arrives(visits, lots, visited, gates, origin, all[giver], all[taker], time, depth)
      }
    }
  } else {
    prove step.earliest == before_all and step.latest == after_all
    prove any entry in diary.transfers {
      entry.inputs.has(step.source) and entry.outputs.has(step.target)
    }

    prove any link in history.outputs.links() {
      link.source == source and link.target == target and link.cause < by_equipment
    } by {
      unfold has_all_material(diary, history.lots.all(), history.outputs.links())
    }

    prove every link in network.material {
      if link.source == lots.place(source) and link.target == lots.place(target) { is_done }
    } by {
      gates_by_kind(network)
      arrives_on(gates, origin, Gate.always_open(link), time)
    }
  }
}

proof fn network_is_right(
  history: History,
  lots: Placed,
  uses: [Use],
  visits: [Visit],
  visited: Placed,
  network: Network,
) {
  spec gates = network.gates()

  require is_built(history, lots, uses, visits, visited, network)

  claim network.is_valid()
    and are_allowed(history, lots, gates)
    and miss_no_step(history, lots, gates)

  prove every visit in visits {
    history.archive.uses.has(visit.use)
      and lots.holds(visit.use.lot)
      and visit.use.start <= visit.use.end
  }

  prove every at, gate in network.visits {
    gate.source < lots.count <= gate.target and gate.is_valid(network.node_count)
  } by {
    nth_of_rank(lots.bits.words, visits[at].use.lot)
  }

  prove every placed in network.material {
    is_allowed(history, lots, Gate.always_open(placed), Gate.always_open(placed))
  }

  prove every giver, first in network.visits {
    every taker, last in network.visits {
      if first.target == last.target and first.opens <= last.closes {
        is_allowed(history, lots, first, last.flipped())
      }
    }
  } by {
    pair_is_allowed(history, lots, visited, visits[giver], visits[taker], first, last)
  }

  prove network.is_valid() and are_allowed(history, lots, gates) by { gates_by_kind(network) }
  prove every step: Passage, origin: u32, time: Int {
    is_followed(history, lots, gates, step, origin, time)
  } by {
    if not is_followed(history, lots, gates, step, origin, time) {
      step_is_followed(history, lots, uses, visits, visited, network, step, origin, time)
    }
  }
}

// Whether a lot is exposed by this time, or a campaign has had a visit from one that was.
spec fn is_node_exposed(
  history: History,
  lots: Placed,
  gates: [Gate],
  suspect: [u8],
  node: Int,
  time: Int,
) -> Bool {
  if node < lots.count {
    return history.diary.exposes(suspect, name_in(history, lots, node), time)
  }

  any gate in gates {
    gate.target == node
      and gate.opens <= time
      and history.diary.exposes(
        suspect,
        name_in(history, lots, gate.source),
        min(time, gate.closes),
      )
  }
}

proof fn arrival_exposes(
  history: History,
  lots: Placed,
  gates: [Gate],
  source: u32,
  target: u32,
  deadline: Int,
) {
  spec suspect = name_in(history, lots, source)

  require are_allowed(history, lots, gates),
    source < lots.count,
    target < lots.count,
    deadline <= after_all

  claim if arrives(gates, source, target, deadline) {
    history.diary.exposes(suspect, name_in(history, lots, target), deadline)
  }

  diary = history.diary
  prove every time in before_all..=after_all { diary.exposes(suspect, suspect, time) } by {
    chain_exposes(diary, suspect, suspect, time, Passages { steps: [] })
  }

  prove every time in before_all..=after_all {
    every last in gates {
      if last.opens <= time
          and is_node_exposed(history, lots, gates, suspect, last.source, min(time, last.closes)) {
        is_node_exposed(history, lots, gates, suspect, last.target, time)
      }
    }
  } by {
    prove every first in gates {
      if is_allowed(history, lots, first, last)
          and first.opens <= time
          and diary.exposes(
            suspect,
            name_in(history, lots, first.source),
            min(min(time, last.closes), first.closes),
          ) {
        diary.exposes(suspect, name_in(history, lots, last.target), time)
      }
    } by {
      if passage_for(history, lots, first, last) is some(step) {
        exposes_on(diary, suspect, step, time)
      }
    }
  }

  holds_on_arrival(
    gates,
    (node, time) => is_node_exposed(history, lots, gates, suspect, node, time),
    source,
    target,
    deadline,
  )
}

// Whether every chain between two of the lots stays among them.
pub spec fn has_no_detours(history: History, lots: Placed) -> Bool {
  opaque

  (every lot: Int {
    if lots.holds(lot) { lot < history.lots.all().size }
  })
    and every source: u32, middle: u32, target: u32 {
      if lots.holds(source)
          and lots.holds(target)
          and leads(history.outputs.links(), source, middle)
          and leads(history.outputs.links(), middle, target) {
        lots.holds(middle)
      }
    }
}

pub proof fn reach_has_no_detours(history: History, lots: Placed, all: [Link], starts: [u32]) {
  spec forward = history.outputs.links()

  require all == forward or all == history.inputs.links()
  require every start in starts { start < history.lots.all().size }
  require every lot: Int { lots.holds(lot) == any_leads(all, starts, lot) }

  claim has_no_detours(history, lots)

  count = history.lots.all().size
  prove every link in forward { link.source < count and link.target < count }
  prove every lot: Int {
    every start in starts {
      if leads(all, start, lot) { lot < count }
    }
  }

  prove every source: u32, middle: u32, target: u32 {
    if lots.holds(source)
        and lots.holds(target)
        and leads(forward, source, middle)
        and leads(forward, middle, target) {
      lots.holds(middle)
    }
  } by {
    leads_back(forward, history.inputs.links(), middle, target)
    near = if all == forward { source } else { target }
    prove every start in starts {
      if leads(all, start, near) { leads(all, start, middle) }
    } by {
      leads_through(all, start, near, middle)
    }
  }
}

proof fn exposure_arrives(
  history: History,
  lots: Placed,
  gates: [Gate],
  source: u32,
  lot: [u8],
  time: Int,
  steps: [Passage],
) {
  spec suspect = history.name_of(source)

  require miss_no_step(history, lots, gates), has_no_detours(history, lots), lots.holds(source)
  require time <= after_all,
    history.diary.exposes_along(suspect, lot, time, steps),
    is_among(history, lots, lot)

  claim before_all <= time
    and arrives(gates, lots.place(source), place_in(history, lots, lot), time)

  arrives_at_once(gates, lots.place(source), time)
  if steps.last() is some(last) {
    (earlier, rest) = (min(time, last.latest), steps[..steps.size - 1])
    exposure_leads(history.diary, suspect, last.source, earlier, rest)
    giver_is_among(history, lots, source, last)
    exposure_arrives(history, lots, gates, source, last.source, earlier, rest)
  }
}

proof fn giver_is_among(history: History, lots: Placed, source: u32, step: Passage) {
  require has_no_detours(history, lots), lots.holds(source), is_among(history, lots, step.target)
  require history.diary.allows(step), history.diary.leads(history.name_of(source), step.source)
  claim is_among(history, lots, step.source)

  (diary, all, forward) = (history.diary, history.lots.all(), history.outputs.links())
  (middle, target) = (number_in(all, step.source), number_in(all, step.target))
  leads_by_name(history, source, step.source)
  allowed_is_shown(diary, step)
  prove leads(forward, u32(middle), u32(target))
}

// The gates lead exactly where the records do, and just as soon.
proof fn arrives_by_name(
  history: History,
  lots: Placed,
  gates: [Gate],
  source: u32,
  target: u32,
  time: Int,
) {
  require are_allowed(history, lots, gates),
    miss_no_step(history, lots, gates),
    has_no_detours(history, lots)
  require source < lots.count, target < lots.count, time <= after_all

  spec (suspect, lot) = (name_in(history, lots, source), name_in(history, lots, target))
  claim arrives(gates, source, target, time) == history.diary.exposes(suspect, lot, time)

  arrival_exposes(history, lots, gates, source, target, time)
  (first, last) = (lots.bits.member(source), lots.bits.member(target))
  prove lots.holds(first) and lots.holds(last)
  prove first < history.lots.all().size and last < history.lots.all().size
  prove every chain: Passages {
    if history.diary.exposes_along(suspect, lot, time, chain.steps) {
      arrives(gates, source, target, time)
    }
  } by {
    exposure_arrives(history, lots, gates, u32(first), lot, time, chain.steps)
  }
}

pub spec fn are_true_to(history: History, lots: Placed, gates: [Gate]) -> Bool {
  opaque

  every source: u32, target: u32, time: Int {
    if source < lots.count and target < lots.count and time <= after_all {
      arrives(gates, source, target, time) == history.diary.exposes(
        name_in(history, lots, source),
        name_in(history, lots, target),
        time,
      )
    }
  }
}

proof fn sorted_are_true(history: History, lots: Placed, gates: [Gate], sorted: [Gate]) {
  require are_allowed(history, lots, gates), miss_no_step(history, lots, gates)
  require has_no_detours(history, lots), are_same_gates(sorted, gates)
  claim are_allowed(history, lots, sorted) and are_true_to(history, lots, sorted)

  prove every source: u32, target: u32, time: Int {
    if source < lots.count and target < lots.count and time <= after_all {
      arrives(sorted, source, target, time) == history.diary.exposes(
        name_in(history, lots, source),
        name_in(history, lots, target),
        time,
      )
    }
  } by {
    arrives_by_name(history, lots, gates, source, target, time)
    still_arrives(sorted, gates, source, target, time)
  }
}

// Whether the gates lead back from one lot to another exactly if the other exposes it.
pub spec fn are_true_in_reverse(
  history: History,
  lots: Placed,
  gates: [Gate],
  deadline: Int,
) -> Bool {
  every source: u32, target: u32 {
    if source < lots.count and target < lots.count {
      arrives(gates, target, source, deadline) == history.diary.exposes(
        name_in(history, lots, source),
        name_in(history, lots, target),
        deadline,
      )
    }
  }
}

proof fn reversed_are_true(
  history: History,
  lots: Placed,
  forward: Network,
  backward: Network,
  deadline: Int,
) {
  spec (gates, others) = (forward.gates(), backward.gates())

  require has_no_detours(history, lots), deadline == before_all or deadline == after_all
  require are_allowed(history, lots, gates), miss_no_step(history, lots, gates)
  require forward.is_valid(), backward.is_valid()
  require are_reversed(gates, others), are_reversed(others, gates)

  claim are_true_in_reverse(history, lots, others, deadline)

  prove every source: u32, target: u32 {
    if source < lots.count and target < lots.count {
      arrives(others, target, source, deadline) == history.diary.exposes(
        name_in(history, lots, source),
        name_in(history, lots, target),
        deadline,
      )
    }
  } by {
    arrives_by_name(history, lots, gates, source, target, deadline)
    arrives_back(gates, others, source, target, deadline)
    arrives_back(others, gates, target, source, deadline)
  }
}
