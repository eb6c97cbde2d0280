part of history

spec fn are_its_gaps(diary: Diary, lots: [Name], gaps: [(u32, GapReason)]) -> Bool {
  opaque

  every lot, name in lots {
    (any gap in gaps { gap.0 == lot and gap.1 is :no_record }) == not diary.has_source(name)
      and (any gap in gaps { gap.0 == lot and gap.1 is :no_inputs }) == diary.has_empty_mix(name)
      and not (diary.accounts_for(name) and any gap in gaps { gap.0 == lot and gap.1 is :circular })
  }
}

internal spec fn History.are_named(self, gaps: [(u32, GapReason)], named: [Gap]) -> Bool {
  named.size == gaps.size and every at, gap in named {
    gap.lot.bytes == @name_of(gaps[at].0) and gap.reason == gaps[at].1
  }
}

spec fn has_sources(diary: Diary, lots: [Name], filed: Filed) -> Bool {
  are_distinct(lots)
    and lots.size <= u32.max_value()
    and is_set_of(lots, filed.received, diary.receipts)
    and are_transfers(lots, filed.transfers, diary.transfers)
}

proof fn sources_by_number(diary: Diary, lots: [Name], filed: Filed, lot: Int) {
  require has_sources(diary, lots, filed), 0 <= lot < lots.size
  claim filed.received.holds(lot) == diary.receipts.has(lots[lot])
  claim every number, entry in diary.transfers {
    makes(filed.transfers, number, lot) == entry.makes(lots[lot])
  }
}

proof fn stuck_is_unaccounted_for(
  diary: Diary,
  lots: [Name],
  filed: Filed,
  stuck: Bits,
  steps: Int,
) {
  decreases max(steps, 0)
  require has_sources(diary, lots, filed), are_stuck(filed.transfers, filed.received, stuck)
  claim every lot, name in lots {
    if stuck.holds(lot) { not diary.accounts_within(name, steps) }
  }

  if steps > 0 {
    stuck_is_unaccounted_for(diary, lots, filed, stuck, steps - 1)
  }
}

proof fn gaps_are_right(diary: Diary, lots: [Name], filed: Filed, found: Origins) {
  require has_sources(diary, lots, filed),
    found.are_right(lots.size, filed.received, filed.transfers)
  claim are_its_gaps(diary, lots, found.gaps)

  count = diary.transfers.size
  prove every lot, name in lots {
    diary.has_source(name) == not found.gaps.has((u32(lot), :no_record))
      and diary.has_empty_mix(name) == is_empty_mix(filed.transfers, count, u32(lot))
  } by {
    sources_by_number(diary, lots, filed, lot)
  }

  prove every depth: Depth {
    every lot, name in lots {
      if found.unmade.holds(lot) { not diary.accounts_within(name, depth.steps) }
    }
  } by {
    stuck_is_unaccounted_for(diary, lots, filed, found.unmade, depth.steps)
  }
}

proof fn gaps_by_name(history: History, gaps: [Gap]) {
  spec diary = history.diary

  require history.are_named(history.gap_lots, gaps)

  claim every lot: Text {
    gaps.has(Gap { lot, reason: :no_record }) == (diary.mentions(lot) and not diary.has_source(lot))
      and gaps.has(Gap { lot, reason: :no_inputs }) == diary.has_empty_mix(lot)
  } by {
    prove diary.mentions(lot) == (number_in(history.lots.all(), lot) >= 0)
  }

  claim every gap in gaps {
    if gap.reason is :circular { not diary.accounts_for(gap.lot) }
  }

  unfold are_its_gaps(diary, history.lots.all(), history.gap_lots)
}

spec fn has_spread(transfers: Transfers, found: Origins, doubted: Bits) -> Bool {
  (every gap in found.gaps { doubted.holds(gap.0) }) and every number in 0..transfers.kinds.size {
    every input in transfers.inputs_of(number) {
      every output in transfers.outputs_of(number) {
        if doubted.holds(input) { doubted.holds(output) }
      }
    }
  }
}

proof fn made_is_accounted_for(
  diary: Diary,
  lots: [Name],
  filed: Filed,
  found: Origins,
  doubted: Bits,
  steps: Int,
) {
  decreases max(steps, 0)
  require has_sources(diary, lots, filed),
    found.are_right(lots.size, filed.received, filed.transfers)
  require has_spread(filed.transfers, found, doubted)
  claim every lot, name in lots {
    if can_make(filed.transfers, found.starts, lot, steps) and not doubted.holds(lot) {
      diary.accounts_within(name, steps)
    }
  } by {
    sources_by_number(diary, lots, filed, lot)
  }

  if steps > 0 {
    made_is_accounted_for(diary, lots, filed, found, doubted, steps - 1)
  }
}

proof fn rest_are_accounted_for(
  diary: Diary,
  lots: [Name],
  filed: Filed,
  residues: [Residue],
  found: Origins,
  from_gaps: Routes,
) {
  require has_sources(diary, lots, filed),
    found.are_right(lots.size, filed.received, filed.transfers)
  require every link: Link {
    from_gaps.links.has(link) == is_recorded(filed.transfers, residues, link)
  }

  require from_gaps.starts == found.gaps.map(gap => gap.0)
  require every lot in 0..lots.size {
    if found.unmade.holds(lot) { from_gaps.lots.holds(lot) }
  }

  claim every lot, name in lots { from_gaps.lots.holds(lot) or diary.accounts_for(name) }

  (transfers, doubted) = (filed.transfers, from_gaps.lots.bits)
  prove every at, gap in found.gaps { doubted.holds(gap.0) } by {
    leads_to_itself(from_gaps.links, from_gaps.starts[at])
  }

  prove every number, kind in transfers.kinds {
    every input in transfers.inputs_of(number) {
      every output in transfers.outputs_of(number) {
        if doubted.holds(input) { doubted.holds(output) }
      }
    }
  } by {
    link = Link { source: input, target: output, cause: cause_of(kind) }
    any_leads_on(from_gaps.links, from_gaps.starts, link)
  }

  made_is_accounted_for(diary, lots, filed, found, doubted, found.depth.steps)
}

internal proof fn clear_is_accounted_for(history: History, name: [u8]) {
  spec diary = history.diary
  spec lot = number_in(history.lots.all(), name)
  claim every source: Str {
    if diary.mentions(source)
        and diary.leads(source, name)
        and not history.from_gaps.lots.holds(lot) {
      diary.accounts_for(source)
    }
  } by {
    (routes, middle) = (history.from_gaps, number_in(history.lots.all(), source))
    leads_by_name(history, middle, name)
    prove every start in routes.starts { not leads(routes.links, start, middle) } by {
      leads_through(routes.links, start, middle, lot)
    }
  }
}
