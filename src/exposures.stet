// Finds when each flagged lot is first exposed, and by which chain.

part proofs/exposures

import ./arriving { arrives, arrives_at_once }
import ./chains { Step, are_steps_along, via_for }
import ./diary { Passage, Timetable, kept_is_in_time }
import ./hops { Hop, Hops, Turns, no_hop }
import ./network { Gate, Network, are_allowed, are_true_to, is_allowed, name_in }
import ./sweep { Entry, are_earliest, earliest_entries, no_gate }
import ./times { after_all, before_all }
import ./tracing { Trace }

// For each of a trace's places, the earliest time that a chain exposes its lot, and that chain. The
// time is `before_all` for a chain of material, and `after_all` if no chain is possible.
pub type Exposures { pub readonly times: List<Int>, hops: Hops }

pub spec fn Exposures.are_for(self, found: Trace) -> Bool {
  @times.size == found.routes.lots.count
    and every place in 0..@times.size { is_exposure(found, self, place) }
}

// Whether a chain from any suspect exposes the lot by this time.
pub spec fn is_exposed(found: Trace, lot: [u8], time: Int) -> Bool {
  any suspect in found.suspects { found.history.diary.exposes(suspect, lot, time) }
}

pub spec fn is_earliest(found: Trace, lot: [u8], earliest: Int) -> Bool {
  every time in before_all..=after_all { is_exposed(found, lot, time) == (earliest <= time) }
}

pub fn Exposures.of(found: Trace, network: Network) -> Exposures {
  spec lots = found.routes.lots
  spec gates = network.gates()
  proved require network.is_sorted() and lots.count <= network.node_count
  proved require are_allowed(found.history, lots, gates), are_true_to(found.history, lots, gates)
  claim result.are_for(found)

  count = found.routes.lots.count
  entries = earliest_entries(network, found.starts)
  last_hops = List.filled_by(count, place => last_hop_to(network, entries, count, place))
  spec turns = entries[..count].map(entry => entry.depth.steps)
  exposures = Exposures {
    times: entries[..count].map(entry => entry.time),
    hops: Hops.of(last_hops, proof_only(Turns { by_place: turns })),
  }

  prove every place in 0..count { is_exposure(found, exposures, place) } by {
    exposure_is_right(found, gates, entries, exposures, place)
  }

  exposures
}

// A step through equipment goes through two gates, into a campaign and out again.
fn last_hop_to(network: Network, entries: [Entry], lot_count: Size, place: Size) -> Hop {
  claim is_read_from(network.gates(), entries, lot_count, place, result)

  entry = entries[place]
  if entry.gate == no_gate { return no_hop }
  last = network.gate(entry.gate)
  first = if last.source < lot_count { last } else { network.gate(entries[last.source].gate) }
  Hop { source: first.source, cause: first.cause }
}

// The chain that exposes a place's lot first. There has to be one.
pub fn Exposures.chain_to(self, found: Trace, place: u32) -> List<Step> {
  spec diary = found.history.diary
  spec lot = name_at(found, place)
  spec time = @time_at(place)
  proved require @are_for(found) and time < after_all
  claim any suspect in found.suspects { diary.is_chain(result, suspect, lot) }
  claim diary.is_in_time(result, time) and is_earliest(found, lot, time)
  claim time != before_all or every step in result { step.via is not :equipment(_) }

  path = @hops.path_back_from(place)
  steps = found.steps_along(@hops, path)
  proof steps_show_exposure(found, self, path, steps)
  steps
}
