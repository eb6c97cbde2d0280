// The part of a history that a question reaches, with the times when each link can be followed.
// Grades come from searching it in order of time, as do ingredients that are counted down to a
// grade.
//
// These words are used throughout:
// - A *place* is a lot's position among just the lots that a question reaches. Its *number* is its
//   position in the whole history.
// - A *campaign* is one piece of equipment, from one cleaning to the next.
// - A *node* is a lot or a campaign. The first nodes are the lots' places, and the rest are the
//   campaigns that those visit.
// - A *visit* is a use's part in a campaign. A use that goes on through a cleaning may have
//   several.
// - A *gate* is a way from one node to another, which is open for a span of time. A link of
//   material is a gate that's always open. A visit is two, into the campaign and out, for as long
//   as its use.
//
// The search takes four files:
// - This one builds a network, and sorts its gates by when they open.
// - sweep.stet goes through it once, from all the suspects together. That gives each lot's earliest
//   time and the gate that it came by, and so its own grade and the chain that shows it.
// - flood.stet goes through it with a bit for each suspect or failure, to find which of them get to
//   each lot. It keeps no times or chains, so that 64 of them can share the work.
// - schedule.stet works out, once for all the floods, how long bits can wait for each other.

part proofs/network

import graph { Graph }
import parallel
import ./arriving {
  are_reversed, are_same_gates, arrives, arrives_at_once, arrives_back, arrives_on,
  holds_on_arrival, is_reversed, still_arrives,
}
import ./bits { Bits, Placed, nth_of_rank }
import ./campaigns { Campaigns, Visit, are_visits, relays, visits_are_right }
import ./capacity { too_large }
import ./chains { via_for }
import ./diary { Passage, Passages, allowed_is_shown, chain_exposes, exposes_on }
import ./equipment { Use }
import ./history { History, has_all_material, is_its_archive, exposure_leads, leads_by_name }
import ./leading { Link, any_leads, leads, leads_back, leads_through }
import ./links { Cause, Outputs, by_equipment }
import ./logbook { may_carry }
import ./names { number_in }
import ./threads
import ./times { after_all, before_all }

// A mix, a split or a rework, between the lots in two places.
pub data MaterialLink { source: u32, target: u32, cause: Cause }

// Whatever is at `source` by the time that the gate closes gets to `target`, once it has opened.
pub data Gate { source: u32, target: u32, cause: Cause, opens: Int, closes: Int }

fn Gate.always_open(link: MaterialLink) -> Gate {
  MaterialLink { source, target, cause } = link
  Gate { source, target, cause, opens: before_all, closes: after_all }
}

fn Gate.flipped(self) -> Gate { Gate { ..self, source: @target, target: @source } }

// Each of `visits` is the gate from its lot to its campaign, and also stands for the one that goes
// back.
pub data Network { node_count: Size, material: List<MaterialLink>, visits: List<Gate> }

pub spec fn Network.gates(self) -> [Gate] {
  opaque

  claim result.size == @material.size + 2 * @visits.size

  @material.map(link => Gate.always_open(link)) + range_list(0, 2 * @visits.size).map(at => {
    if at % 2 == 0 { @visits[at / 2] } else { @visits[at / 2].flipped() }
  })
}

pub spec fn Gate.has_valid_times(self) -> Bool {
  if @opens == before_all {
    @closes == after_all
  } else {
    before_all < @opens <= @closes < after_all
  }
}

spec fn Gate.is_valid(self, node_count: Int) -> Bool {
  @source < node_count and @target < node_count and @has_valid_times()
}

pub spec fn Network.is_valid(self) -> Bool {
  every gate in @gates() { gate.is_valid(@node_count) }
}

pub spec fn Network.is_sorted(self) -> Bool {
  opaque

  every later, gate in @gates() {
    gate.is_valid(@node_count)
      and every earlier in 0..later { @gates()[earlier].opens <= gate.opens }
  }
}

// The network among these lots, ready to search from suspects.
pub fn Network.forward(history: History, lots: Placed) -> Network {
  proved require has_no_detours(history, lots)
  claim result.is_sorted() and lots.count <= result.node_count
  claim are_allowed(history, lots, result.gates()) and are_true_to(history, lots, result.gates())

  var network = Network.of(history, lots)
  spec unsorted = network.gates()
  network.sort()
  proof sorted_are_true(history, lots, unsorted, network.gates())
  network
}

// The same with time running backward, ready to search from failures as far as the deadline.
pub fn Network.backward(history: History, lots: Placed, deadline: Int) -> Network {
  proved require has_no_detours(history, lots), deadline == before_all or deadline == after_all
  claim result.is_sorted() and lots.count <= result.node_count
  claim are_true_in_reverse(history, lots, result.gates(), deadline)

  var network = Network.of(history, lots)
  spec unreversed = network
  network.reverse()
  network.sort()
  proof reversed_are_true(history, lots, unreversed, network, deadline)
  network.stop_at(deadline)
  network
}

fn Network.of(history: History, lots: Placed) -> Network {
  claim result.is_valid() and lots.count <= result.node_count
  claim are_allowed(history, lots, result.gates()) and miss_no_step(history, lots, result.gates())

  (material, (campaigns, uses)) = threads.both(
    history.lot_count(),
    () => material_among(lots, history.outputs),
    () => threads.both(
      history.lot_count(),
      () => Campaigns.of(history.archive.cleaning_times(history.equipment.size)),
      () => history.archive.uses_of(lots.bits),
    ),
  )

  visits = campaigns.visits(uses)
  proof visits_are_right(campaigns, history.archive.cleanings, uses, visits)
  visited = Placed.of(campaigns_of(visits, campaigns.count()))
  gates = threads.filled_by(visits.size, visits.size, at => gate_for(visits[at], lots, visited))
  network = Network { node_count: lots.count + visited.count, material, visits: gates }
  proof network_is_right(history, lots, uses, visits, visited, network)
  network
}

fn material_among(lots: Placed, outputs: Outputs) -> List<MaterialLink> {
  claim are_material(lots, outputs.links(), result)
  claim every link in outputs.links() { has_material(lots, result, link) }

  var material = List<MaterialLink>()
  members = lots.bits.list()
  for at, lot in members {
    invariant every link in outputs.links() {
      if any done in 0..at { members[done] == link.source } { has_material(lots, material, link) }
    }

    add_material(edit material, lots, outputs, lot)
  }

  material
}

inline fn add_material(
  edit material: List<MaterialLink>,
  lots: Placed,
  outputs: Outputs,
  lot: u32,
) {
  proved require lots.holds(lot) and are_material(lots, outputs.links(), material)
  claim are_material(lots, outputs.links(), material) and (old material).is_prefix_of(material)
  claim every link in outputs.links() {
    if link.source == lot { has_material(lots, material, link) }
  }

  source = lots.place_of(lot)
  var cursor = outputs.cursor_at(lot)
  while outputs.next_link(edit cursor) is some((output, cause)) {
    invariant are_material(lots, outputs.links(), material)
      and (old material).is_prefix_of(material)
    invariant cursor.source == lot and every link: Link {
      if outputs.links_ahead(cursor).has(link) { outputs.links().has(link) }
    }

    invariant every link in outputs.links() {
      if link.source == lot {
        outputs.links_ahead(cursor).has(link) or has_material(lots, material, link)
      }
    }

    if cause < by_equipment and lots.find(output) is some(target) {
      prove outputs.links().has(Link { source: lot, target: output, cause })
      material.push(MaterialLink { source, target, cause })
    }
  }
}

fn campaigns_of(visits: [Visit], count: Size) -> Bits {
  claim every visit in visits { result.holds(visit.campaign) }

  var visited = Bits.with_room_for(count)
  for visit in visits { visited.add(visit.campaign) }
  visited
}

fn gate_for(visit: Visit, lots: Placed, visited: Placed) -> Gate {
  claim is_gate_for(visit, lots, visited, result)

  Gate {
    source: lots.place_of(visit.use.lot),
    target: u32(lots.count + visited.place_of(visit.campaign)),
    cause: by_equipment + visit.use.equipment,
    opens: visit.use.start.micros(),
    closes: visit.use.end.micros(),
  }
}

// Afterward, one node can get to another in time exactly if the other could get to it before.
fn Network.reverse(edit self) {
  proved require @is_valid()
  claim @is_valid() and @node_count == old @node_count
  claim are_reversed((old self).gates(), @gates()) and are_reversed(@gates(), (old self).gates())

  for edit link in @material { (link.source, link.target) = (link.target, link.source) }
  for edit gate in @visits { (gate.opens, gate.closes) = (-gate.closes, -gate.opens) }
  proof gates_are_reversed(old self, self)
}

// Puts the gates in the order that they open. Those of material all tie, and go downstream, so that
// a lot has all its bits before it passes any on, unless it's on a loop.
//
// A sweep takes the gates in this order too, so it decides which chain shows a grade. Callers see
// that, and NOTES.md has the rule, so a change to how any gates tie changes their answers.
pub fn Network.sort(edit self) {
  proved require @is_valid()
  claim @is_sorted() and @is_valid() and @node_count == old @node_count
  claim are_same_gates(@gates(), (old self).gates())

  rank = @ranks()
  parallel.sort_by_int(edit @material, link => rank[link.source])
  parallel.sort_by_int(edit @visits, gate => gate.opens)
  proof gates_are_sorted(old self, self)
}

// Drops the visits that open after the deadline, which makes no difference until then.
fn Network.stop_at(edit self, deadline: Int) {
  proved require @is_sorted() and deadline <= after_all
  claim @is_sorted() and @node_count == old @node_count
  claim every source: u32, target: u32 {
    arrives(@gates(), source, target, deadline)
      == arrives((old self).gates(), source, target, deadline)
  }

  @visits.truncate(@visits.find_where(visit => visit.opens > deadline) else @visits.size)
  proof late_gates_are_dropped(old self, self, deadline)
}

fn Network.ranks(self) -> List<u32> {
  edges = @material.map(link => (Int(link.source), Int(link.target)))
  outputs = Graph.from_edges(@node_count, edges) else panic(too_large)

  // allow(slow-guard): It checks each start once.
  upstream = outputs.postorder(edges.map(edge => edge.0).reversed())
  var rank = List<u32>.filled(@node_count, 0)
  for at, node in upstream { rank[node] = u32(upstream.size - at) }
  rank
}

// The gates are numbered with those of material first, and then two for each visit. So this is also
// how many come before that visit's.
pub inline fn Network.first_gate_of(self, visit: Size) -> Int { @material.size + 2 * visit }

pub fn Network.gate_count(self) -> Size { @first_gate_of(@visits.size) }

pub inline fn Network.gate(self, number: Size) -> Gate {
  claim number < @gates().size and result == @gates()[number]

  if number < @material.size { return Gate.always_open(@material[number]) }
  at = number - @material.size
  if at % 2 == 0 { @visits[at / 2] } else { @visits[at / 2].flipped() }
}
