part of tracing

spec fn Trace.found_verdict(self, lot: Int) -> Verdict {
  if @routes.lots.holds(lot) { return :flagged }
  if lot < 0 or @history.from_gaps.lots.holds(lot) { :unverified } else { :clear }
}

internal proof fn verdict_by_number(found: Trace, name: [u8]) {
  claim found.right_verdict(name) == found.found_verdict(number_in(found.history.lots.all(), name))

  reaches_by_name(found.history, found.routes, name)
  reaches_by_name(found.history, found.history.from_gaps, name)
  unfold found.right_verdict(name)
}

internal proof fn placed_is_flagged(found: Trace, place: u32, name: [u8]) {
  require is_place_of(found.history, found.routes, place, name)
  claim found.right_verdict(name) is :flagged
  claim number_in(found.history.lots.all(), name) == found.routes.lot_in[place]

  verdict_by_number(found, name)
}

internal proof fn mask_by_name(found: Trace, place: u32, name: [u8]) {
  require is_place_of(found.history, found.routes, place, name)
  claim every bit: Int {
    is_set(found.masks.mask_at(place), bit)
      == (0 <= bit < found.suspects.size and found.history.diary.leads(found.suspects[bit], name))
  } by {
    if 0 <= bit < found.suspects.size {
      leads_by_name(found.history, found.routes.starts[bit], name)
    }
  }
}
