// The part of a history that a question reaches, with the times when each link can be followed.
//
// The first nodes are the places of the lots, and the rest are the campaigns that those visit.

import graph { Graph }
import parallel
import ./bits { Bits, Placed }
import ./campaigns { Campaigns, Visit }
import ./history { History }
import ./links { Cause, Outputs, by_equipment, too_large }
import ./reach { Arrival }
import ./threads

// Times are a Moment's microseconds, or else one of these.
pub const before_all = -(1 << 60)
pub const after_all = 1 << 60

// Whatever is at `source` by the time that the gate closes gets to `target`, once it has opened.
pub data Gate { source: u32, target: u32, cause: Cause, opens: Int, closes: Int }

fn Gate.always_open(link: Arrival) -> Gate {
  Arrival { source, target, cause } = link
  Gate { source, target, cause, opens: before_all, closes: after_all }
}

fn Gate.flipped(self) -> Gate { Gate { ..self, source: @target, target: @source } }

// Each link of material is a gate that's always open. Each visit is a gate from its lot to its
// campaign, and also stands for the one that goes back.
pub data Network { node_count: Size, material: List<Arrival>, visits: List<Gate> }

pub spec fn Network.gates(self) -> [Gate] {
  opaque

  claim result.size == @material.size + 2 * @visits.size

  @material.map(link => Gate.always_open(link)) + range_list(0, 2 * @visits.size).map(at => {
    if at % 2 == 0 { @visits[at / 2] } else { @visits[at / 2].flipped() }
  })
}

pub spec fn Gate.is_valid(self, node_count: Int) -> Bool {
  @source < node_count
    and @target < node_count
    and if @opens == before_all {
      @closes == after_all
    } else {
      before_all < @opens <= @closes < after_all
    }
}

pub spec fn Network.is_sorted(self) -> Bool {
  opaque

  every later, gate in @gates() {
    gate.is_valid(@node_count)
      and every earlier in 0..later { @gates()[earlier].opens <= gate.opens }
  }
}

pub fn Network.of(history: History, lots: Placed) -> Network {
  (material, (campaigns, stays)) = threads.both(
    history.lot_count(),
    () => material_among(lots, history.outputs),
    () => threads.both(
      history.lot_count(),
      () => Campaigns.of(history.archive.cleaning_times(history.equipment.size)),
      () => history.archive.stays_of(lots.bits),
    ),
  )

  visits = campaigns.visits(stays)
  visited = Placed.of(campaigns_of(visits, campaigns.count()))
  gates = threads.filled_by(visits.size, visits.size, at => gate_for(visits[at], lots, visited))
  Network { node_count: lots.count + visited.count, material, visits: gates }
}

fn material_among(lots: Placed, outputs: Outputs) -> List<Arrival> {
  var material = List<Arrival>()
  for lot in lots.bits.list() { add_material(edit material, lots, outputs, lot) }
  material
}

inline fn add_material(edit material: List<Arrival>, lots: Placed, outputs: Outputs, lot: u32) {
  source = lots.place_of(lot)
  var cursor = outputs.cursor_at(lot)
  while outputs.next_link(edit cursor) is some((output, cause)) {
    if cause < by_equipment and lots.find(output) is some(target) {
      material.push(Arrival { source, target, cause })
    }
  }
}

fn campaigns_of(visits: [Visit], count: Size) -> Bits {
  var visited = Bits.with_room_for(count)
  for visit in visits { visited.add(visit.campaign) }
  visited
}

fn gate_for(visit: Visit, lots: Placed, visited: Placed) -> Gate {
  Gate {
    source: lots.place_of(visit.stay.lot),
    target: u32(lots.count + visited.place_of(visit.campaign)),
    cause: by_equipment + visit.stay.equipment,
    opens: visit.stay.start.micros(),
    closes: visit.stay.end.micros(),
  }
}

// Afterward, one node can get to another in time exactly if the other could get to it before.
pub fn Network.reverse(edit self) {
  for edit link in @material { (link.source, link.target) = (link.target, link.source) }
  for edit gate in @visits { (gate.opens, gate.closes) = (-gate.closes, -gate.opens) }
}

// Puts the gates in the order that they open. Those of material all tie, and go downstream, so that
// a lot has all its bits before it passes any on, unless it's on a loop.
pub fn Network.sort(edit self) {
  rank = @ranks()
  parallel.sort_by_int(edit @material, link => rank[link.source])
  parallel.sort_by_int(edit @visits, gate => gate.opens)
}

fn Network.ranks(self) -> List<u32> {
  edges = @material.map(link => (Int(link.source), Int(link.target)))
  outputs = Graph.from_edges(@node_count, edges) else panic(too_large)

  // allow(slow-guard): It checks each start once.
  upstream = outputs.postorder(edges.map(edge => edge.0).reversed())
  var rank = List<u32>.filled(@node_count, 0)
  for at, node in upstream { rank[node] = u32(upstream.size - at) }
  rank
}

pub fn Network.gate_count(self) -> Size { @material.size + 2 * @visits.size }

pub inline fn Network.gate(self, number: Size) -> Gate {
  claim number < @gates().size and result == @gates()[number]

  if number < @material.size { return Gate.always_open(@material[number]) }
  at = number - @material.size
  if at % 2 == 0 { @visits[at / 2] } else { @visits[at / 2].flipped() }
}
