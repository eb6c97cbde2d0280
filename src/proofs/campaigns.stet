part of campaigns

// Whether some of the stay is during the campaign.
spec fn Campaigns.spans(self, stay: Stay, campaign: Int) -> Bool {
  opaque

  times = @cleanings.get(stay.equipment) else return false
  passed = campaign - (@bounds.get(stay.equipment) else 0)
  0 <= passed <= times.size
    and (passed == 0 or times[passed - 1] <= stay.end)
    and (passed == times.size or stay.start <= times[passed])
}

spec fn Campaigns.starts_in(self, stay: Stay, campaign: Int) -> Bool {
  stay.end < stay.start or every other: Int {
    (@spans(stay, other) and not @spans(stay, other - 1)) == (other == campaign)
  }
}

spec fn Campaigns.are_last_out(self, stays: [Stay], last_out: [u32?]) -> Bool {
  every campaign, last in last_out {
    if last is some(number) {
      number < stays.size
        and @spans(stays[number], campaign)
        and @spans(stays[number], campaign + 1)
    }
  }
}

spec fn Campaigns.is_offered(
  self,
  stays: [Stay],
  last_out: [u32?],
  stay: Stay,
  campaign: Int,
) -> Bool {
  not @spans(stay, campaign + 1)
    or 0 <= campaign < last_out.size
      and last_out[campaign] is some(number)
      and number < stays.size
      and stay.end <= stays[number].end
}

// If the stay goes on into this campaign from the one before, so does a visitor that ends no
// sooner.
spec fn Campaigns.is_bridged(self, visits: [Visit], stay: Stay, campaign: Int) -> Bool {
  not (@spans(stay, campaign - 1) and @spans(stay, campaign)) or any visit in visits {
    visit.campaign == campaign and @spans(visit.stay, campaign - 1) and stay.end <= visit.stay.end
  }
}

spec fn Campaigns.are_spanned(self, stays: [Stay], visits: [Visit]) -> Bool {
  opaque

  (every visit in visits { stays.has(visit.stay) and @spans(visit.stay, visit.campaign) })
    and (every stay in stays {
      stay.start <= stay.end
        and any visit in visits { visit.stay == stay and @starts_in(stay, visit.campaign) }
    })
    and every campaign in 1..(@bounds.last() else 0) {
      every stay in stays { @is_bridged(visits, stay, campaign) }
    }
}

proof fn spanned_together(all: Campaigns, first: Stay, second: Stay, campaign: Int) {
  require all.spans(first, campaign), all.spans(second, campaign)
  claim first.equipment == second.equipment and 0 <= campaign < all.bounds[all.cleanings.size]
  claim if all.spans(first, campaign - 1) and not all.spans(second, campaign - 1) {
    first.start <= second.start
  }

  claim first.equipment < all.cleanings.size
    and every time in all.cleanings[first.equipment] { not (first.end < time < second.start) }
}

proof fn later_ends_go_on(all: Campaigns, stays: [Stay], last: Stay, campaign: Int) {
  require all.spans(last, campaign)
  claim every stay in stays {
    if all.spans(stay, campaign) and all.spans(stay, campaign + 1) and stay.end <= last.end {
      all.spans(last, campaign + 1)
    }
  }
}

proof fn spanners_relay(
  all: Campaigns,
  stays: [Stay],
  visits: [Visit],
  first: Stay,
  second: Stay,
  campaign: Int,
) {
  require all.are_spanned(stays, visits), stays.has(first), stays.has(second)
  require all.spans(first, campaign), all.spans(second, campaign)

  decreases max(campaign, 0)

  claim relays(visits, first, second, campaign + 1)

  spanned_together(all, first, second, campaign)
  (is_first_old, is_second_old) = (all.spans(first, campaign - 1), all.spans(second, campaign - 1))
  prove is_first_old or any visit in visits { visit.stay == first and visit.campaign == campaign }
  prove is_second_old or any visit in visits { visit.stay == second and visit.campaign == campaign }
  if is_first_old and is_second_old {
    spanned_together(all, first, second, campaign - 1)
    spanners_relay(all, stays, visits, first, second, campaign - 1)
    relays_deeper(visits, first, second, campaign)
  } else {
    prove every middle in visits {
      if middle.campaign == campaign
          and all.spans(middle.stay, campaign - 1)
          and min(first.end, second.end) <= middle.stay.end {
        relays(visits, first, second, campaign + 1)
      }
    } by {
      spanned_together(all, middle.stay, middle.stay, campaign - 1)
      spanned_together(all, middle.stay, first, campaign)
      if is_first_old {
        spanners_relay(all, stays, visits, first, middle.stay, campaign - 1)
      }

      if is_second_old {
        spanners_relay(all, stays, visits, middle.stay, second, campaign - 1)
      }
    }
  }
}

proof fn relays_deeper(visits: [Visit], first: Stay, second: Stay, depth: Int) {
  decreases max(depth, 0)

  claim if relays(visits, first, second, depth) { relays(visits, first, second, depth + 1) }

  if depth > 0 {
    prove every middle in visits {
      if relays(visits, first, middle.stay, depth - 1)
          and relays(visits, middle.stay, second, depth - 1) {
        relays(visits, first, middle.stay, depth) and relays(visits, middle.stay, second, depth)
      }
    } by {
      relays_deeper(visits, first, middle.stay, depth - 1)
      relays_deeper(visits, middle.stay, second, depth - 1)
    }
  }
}

// Two stays that may carry something both span the campaign that the later one starts in.
proof fn carriers_meet(all: Campaigns, cleanings: [Cleaning], first: Visit, second: Visit) {
  require every cleaning: Cleaning { has_time(all.cleanings, cleaning) == cleanings.has(cleaning) }
  require may_carry(cleanings, first.stay, second.stay)
  require all.spans(first.stay, first.campaign), not all.spans(first.stay, first.campaign - 1)
  require all.spans(second.stay, second.campaign), not all.spans(second.stay, second.campaign - 1)
  claim all.spans(first.stay, second.campaign) or all.spans(second.stay, first.campaign)

  equipment = first.stay.equipment
  prove every time in all.cleanings[equipment] {
    not (first.stay.end < time < second.stay.start)
  } by {
    prove cleanings.has(Cleaning { equipment, time })
  }
}

pub proof fn visits_are_right(
  all: Campaigns,
  cleanings: [Cleaning],
  stays: [Stay],
  visits: [Visit],
) {
  require every cleaning: Cleaning { has_time(all.cleanings, cleaning) == cleanings.has(cleaning) }
  require all.are_spanned(stays, visits)
  claim are_visits(cleanings, stays, visits)

  prove every first in visits {
    every second in visits {
      if first.campaign == second.campaign and first.stay.start <= second.stay.end {
        may_carry(cleanings, first.stay, second.stay)
      }
    }
  } by {
    spanned_together(all, first.stay, second.stay, first.campaign)
  }

  prove every first in visits {
    every second in visits {
      if all.starts_in(first.stay, first.campaign)
          and all.starts_in(second.stay, second.campaign)
          and may_carry(cleanings, first.stay, second.stay) {
        any depth: Int { relays(visits, first.stay, second.stay, depth) }
      }
    }
  } by {
    carriers_meet(all, cleanings, first, second)
    shared = if all.spans(first.stay, second.campaign) { second.campaign } else { first.campaign }
    spanners_relay(all, stays, visits, first.stay, second.stay, shared)
  }
}
