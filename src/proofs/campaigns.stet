part of campaigns

// Whether some of the use is during the campaign.
spec fn Campaigns.spans(self, use: Use, campaign: Int) -> Bool {
  opaque

  times = @cleanings.get(use.equipment) else return false
  passed = campaign - (@bounds.get(use.equipment) else 0)
  0 <= passed <= times.size
    and (passed == 0 or times[passed - 1] <= use.end)
    and (passed == times.size or use.start <= times[passed])
}

spec fn Campaigns.starts_in(self, use: Use, campaign: Int) -> Bool {
  use.end < use.start or every other: Int {
    (@spans(use, other) and not @spans(use, other - 1)) == (other == campaign)
  }
}

spec fn Campaigns.are_last_out(self, uses: [Use], last_out: [u32?]) -> Bool {
  every campaign, last in last_out {
    if last is some(number) {
      number < uses.size and @spans(uses[number], campaign) and @spans(uses[number], campaign + 1)
    }
  }
}

spec fn Campaigns.is_offered(self, uses: [Use], last_out: [u32?], use: Use, campaign: Int) -> Bool {
  not @spans(use, campaign + 1)
    or 0 <= campaign < last_out.size
      and last_out[campaign] is some(number)
      and number < uses.size
      and use.end <= uses[number].end
}

// If the use goes on into this campaign from the one before, so does a visitor that ends no
// sooner.
spec fn Campaigns.is_bridged(self, visits: [Visit], use: Use, campaign: Int) -> Bool {
  not (@spans(use, campaign - 1) and @spans(use, campaign)) or any visit in visits {
    visit.campaign == campaign and @spans(visit.use, campaign - 1) and use.end <= visit.use.end
  }
}

spec fn Campaigns.are_spanned(self, uses: [Use], visits: [Visit]) -> Bool {
  opaque

  (every visit in visits { uses.has(visit.use) and @spans(visit.use, visit.campaign) })
    and (every use in uses {
      use.start <= use.end
        and any visit in visits { visit.use == use and @starts_in(use, visit.campaign) }
    })
    and every campaign in 1..(@bounds.last() else 0) {
      every use in uses { @is_bridged(visits, use, campaign) }
    }
}

proof fn spanned_together(all: Campaigns, first: Use, second: Use, campaign: Int) {
  require all.spans(first, campaign), all.spans(second, campaign)
  claim first.equipment == second.equipment and 0 <= campaign < all.bounds[all.cleanings.size]
  claim if all.spans(first, campaign - 1) and not all.spans(second, campaign - 1) {
    first.start <= second.start
  }

  claim first.equipment < all.cleanings.size
    and every time in all.cleanings[first.equipment] { not (first.end < time < second.start) }
}

proof fn later_ends_go_on(all: Campaigns, uses: [Use], last: Use, campaign: Int) {
  require all.spans(last, campaign)
  claim every use in uses {
    if all.spans(use, campaign) and all.spans(use, campaign + 1) and use.end <= last.end {
      all.spans(last, campaign + 1)
    }
  }
}

proof fn spanners_relay(
  all: Campaigns,
  uses: [Use],
  visits: [Visit],
  first: Use,
  second: Use,
  campaign: Int,
) {
  require all.are_spanned(uses, visits), uses.has(first), uses.has(second)
  require all.spans(first, campaign), all.spans(second, campaign)

  decreases max(campaign, 0)

  claim relays(visits, first, second, campaign + 1)

  spanned_together(all, first, second, campaign)
  (is_first_old, is_second_old) = (all.spans(first, campaign - 1), all.spans(second, campaign - 1))

  // A use that wasn't in the campaign before starts in this one, and so visits it.
  prove is_first_old or is_visiting(visits, first, campaign)
  prove is_second_old or is_visiting(visits, second, campaign)

  // Each case is spelled out, since a caller's release gives up sooner than a proof here does.
  if is_first_old and is_second_old {
    spanned_together(all, first, second, campaign - 1)
    spanners_relay(all, uses, visits, first, second, campaign - 1)
    relays_deeper(visits, first, second, campaign)
  } else if not is_first_old and not is_second_old {
    visitors_relay(visits, first, second, campaign, campaign + 1)
  } else {
    older = if is_first_old { first } else { second }
    spanned_together(all, older, older, campaign - 1)
    prove all.is_bridged(visits, older, campaign)
    prove every middle in visits {
      if middle.campaign == campaign
          and all.spans(middle.use, campaign - 1)
          and older.end <= middle.use.end {
        relays(visits, first, second, campaign + 1)
      }
    } by {
      prove uses.has(middle.use) and all.spans(middle.use, campaign)
      if is_first_old {
        spanned_together(all, middle.use, second, campaign)
        spanners_relay(all, uses, visits, first, middle.use, campaign - 1)
        visitors_relay(visits, middle.use, second, campaign, campaign)
      } else {
        spanned_together(all, middle.use, first, campaign)
        visitors_relay(visits, first, middle.use, campaign, campaign)
        spanners_relay(all, uses, visits, middle.use, second, campaign - 1)
      }

      relays_through(visits, first, middle, second, campaign)
    }
  }
}

spec fn is_visiting(visits: [Visit], use: Use, campaign: Int) -> Bool {
  any visit in visits { visit.use == use and visit.campaign == campaign }
}

proof fn visitors_relay(visits: [Visit], first: Use, second: Use, campaign: Int, depth: Int) {
  require is_visiting(visits, first, campaign), is_visiting(visits, second, campaign)
  claim relays(visits, first, second, depth)
}

proof fn relays_through(visits: [Visit], first: Use, middle: Visit, second: Use, depth: Int) {
  require visits.has(middle), depth >= 0
  require middle.use.start <= max(first.start, second.start)
  require min(first.end, second.end) <= middle.use.end
  require relays(visits, first, middle.use, depth), relays(visits, middle.use, second, depth)
  claim relays(visits, first, second, depth + 1)
}

proof fn relays_deeper(visits: [Visit], first: Use, second: Use, depth: Int) {
  decreases max(depth, 0)

  claim if relays(visits, first, second, depth) { relays(visits, first, second, depth + 1) }

  if depth > 0 {
    prove every middle in visits {
      if relays(visits, first, middle.use, depth - 1)
          and relays(visits, middle.use, second, depth - 1) {
        relays(visits, first, middle.use, depth) and relays(visits, middle.use, second, depth)
      }
    } by {
      relays_deeper(visits, first, middle.use, depth - 1)
      relays_deeper(visits, middle.use, second, depth - 1)
    }
  }
}

// Two uses that may carry something both span the campaign that the later one starts in.
proof fn carriers_meet(all: Campaigns, cleanings: [Cleaning], first: Visit, second: Visit) {
  require every cleaning: Cleaning { has_time(all.cleanings, cleaning) == cleanings.has(cleaning) }
  require may_carry(cleanings, first.use, second.use)
  require all.spans(first.use, first.campaign), not all.spans(first.use, first.campaign - 1)
  require all.spans(second.use, second.campaign), not all.spans(second.use, second.campaign - 1)
  claim all.spans(first.use, second.campaign) or all.spans(second.use, first.campaign)

  equipment = first.use.equipment
  prove every time in all.cleanings[equipment] {
    not (first.use.end < time < second.use.start)
  } by {
    prove cleanings.has(Cleaning { equipment, time })
  }
}

pub proof fn visits_are_right(all: Campaigns, cleanings: [Cleaning], uses: [Use], visits: [Visit]) {
  require every cleaning: Cleaning { has_time(all.cleanings, cleaning) == cleanings.has(cleaning) }
  require all.are_spanned(uses, visits)
  claim are_visits(cleanings, uses, visits)

  prove every first in visits {
    every second in visits {
      if first.campaign == second.campaign and first.use.start <= second.use.end {
        may_carry(cleanings, first.use, second.use)
      }
    }
  } by {
    spanned_together(all, first.use, second.use, first.campaign)
  }

  prove every first in visits {
    every second in visits {
      if all.starts_in(first.use, first.campaign)
          and all.starts_in(second.use, second.campaign)
          and may_carry(cleanings, first.use, second.use) {
        any depth: Int { relays(visits, first.use, second.use, depth) }
      }
    }
  } by {
    carriers_meet(all, cleanings, first, second)
    shared = if all.spans(first.use, second.campaign) { second.campaign } else { first.campaign }
    spanners_relay(all, uses, visits, first.use, second.use, shared)
  }
}
