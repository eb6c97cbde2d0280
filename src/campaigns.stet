// Groups the uses of equipment into campaigns, each of which lasts from one cleaning to the next.
//
// For a grade, every pair of uses counts, and there may be far too many pairs to link. So each use
// is linked with its campaign instead.

part proofs/campaigns

import ./archive { has_time }
import ./logbook { Cleaning, Stay, may_carry }
import ./threads

// A stay's part in a campaign. No cleaning comes between two stays that visit the same one.
pub data Visit { campaign: u32, stay: Stay }

pub spec fn share_campaign(visits: [Visit], first: Stay, second: Stay) -> Bool {
  any giving in visits {
    any taking in visits {
      giving.stay == first and taking.stay == second and giving.campaign == taking.campaign
    }
  }
}

// Whether the stays share a campaign, or are joined by others that start too early and end too late
// to hold anything up.
pub spec fn relays(visits: [Visit], first: Stay, second: Stay, depth: Int) -> Bool {
  decreases max(depth, 0)

  share_campaign(visits, first, second)
    or depth > 0 and any middle in visits {
      middle.stay.start <= max(first.start, second.start)
        and min(first.end, second.end) <= middle.stay.end
        and relays(visits, first, middle.stay, depth - 1)
        and relays(visits, middle.stay, second, depth - 1)
    }
}

// Whether the visits join every two stays that may carry something, and none across a cleaning.
pub spec fn are_visits(cleanings: [Cleaning], stays: [Stay], visits: [Visit]) -> Bool {
  opaque

  (every visit in visits { stays.has(visit.stay) })
    and (every first in visits {
      every second in visits {
        if first.campaign == second.campaign and first.stay.start <= second.stay.end {
          may_carry(cleanings, first.stay, second.stay)
        }
      }
    })
    and every first in stays {
      every second in stays {
        not may_carry(cleanings, first, second)
          or any depth: Int { relays(visits, first, second, depth) }
      }
    }
}

// Equipment n has the campaigns in `bounds[n]..bounds[n + 1]`, which is one more than it has
// cleanings. Those are in order of time.
pub type Campaigns { pub readonly cleanings: List<List<Moment>>, bounds: List<Int> }
  claim @bounds.size == @cleanings.size + 1 and @bounds[0] == 0 and @bounds.is_sorted()
  claim every equipment, times in @cleanings {
    times.is_sorted() and @bounds[equipment + 1] == @bounds[equipment] + times.size + 1
  }

pub fn Campaigns.of(take cleanings: List<List<Moment>>) -> Campaigns {
  claim result.cleanings.size == cleanings.size
  claim every equipment, times in cleanings { is_permutation(result.cleanings[equipment], times) }

  spec unsorted = cleanings
  var bounds: List<Int> = [0]
  for equipment in 0..cleanings.size {
    invariant bounds.size == equipment + 1 and bounds[0] == 0 and bounds.is_sorted()
    invariant cleanings.size == unsorted.size
    invariant every other, times in unsorted { is_permutation(cleanings[other], times) }
    invariant every done in 0..equipment {
      cleanings[done].is_sorted() and bounds[done + 1] == bounds[done] + cleanings[done].size + 1
    }

    cleanings[equipment].sort_by_int(time => time.micros())
    bounds.push(bounds[equipment] + cleanings[equipment].size + 1)
  }

  Campaigns { cleanings, bounds }
}

pub fn Campaigns.count(self) -> Size { @bounds[@cleanings.size] }

// A stay visits the campaign that it starts in. Of the stays that go on through a cleaning, the one
// that ends last visits the next campaign too. The others reach that campaign through it, and no
// later than they would by themselves, so long stays don't need a visit for every cleaning.
pub fn Campaigns.visits(self, stays: [Stay]) -> List<Visit> {
  proved require every stay in stays { stay.start <= stay.end }
  claim @are_spanned(stays, result)

  var visits = threads.filled_by(stays.size, stays.size, number => {
    Visit { campaign: @at_start_of(stays[number]), stay: stays[number] }
  })

  prove every number, stay in stays {
    visits[number].stay == stay and @starts_in(stay, visits[number].campaign)
  }

  prove every stay in stays { not @spans(stay, -1) }
  prove every number, stay in stays {
    if @spans(stay, 0) { visits[number].campaign == 0 }
  }

  // For each campaign, the number of the stay that goes on from it to the next.
  var last_out = List<u32?>.filled(@count(), none)
  for number, visit in visits {
    invariant every done in 0..number {
      @is_offered(stays, last_out, stays[done], visits[done].campaign)
    }

    @offer(edit last_out, visit.campaign, stays, u32(number))
  }

  for campaign in 1..last_out.size {
    invariant last_out.size == @bounds[@cleanings.size] and @are_last_out(stays, last_out)
    invariant every stay in stays {
      every first in 0..last_out.size {
        if @spans(stay, first) and not @spans(stay, first - 1) {
          @is_offered(stays, last_out, stay, first)
        }
      }
    }

    invariant every stay in stays {
      if @spans(stay, campaign - 1) { @is_offered(stays, last_out, stay, campaign - 1) }
    }

    invariant every visit in visits { stays.has(visit.stay) and @spans(visit.stay, visit.campaign) }
    invariant every done in 1..campaign {
      every stay in stays { @is_bridged(visits, stay, done) }
    }

    number = last_out[campaign - 1] else continue
    proof later_ends_go_on(self, stays, stays[number], campaign)
    visits.push(Visit { campaign: u32(campaign), stay: stays[number] })
    @offer(edit last_out, campaign, stays, number)
  }

  visits
}

// A cleaning with the same time as a stay's start is taken to be during that stay.
fn Campaigns.at_start_of(self, stay: Stay) -> u32 {
  claim @starts_in(stay, result)

  passed = @cleanings[stay.equipment].partition_point(time => time < stay.start)
  u32(@bounds[stay.equipment] + passed)
}

// So is one with the same time as its end.
fn Campaigns.outlasts(self, stay: Stay, campaign: Size) -> Bool {
  claim if @spans(stay, campaign) { result == @spans(stay, campaign + 1) }

  @cleanings[stay.equipment].get(campaign - @bounds[stay.equipment]) is some(time)
    and time <= stay.end
}

// Makes a stay the last out of a campaign, if it outlasts both that and the last so far.
fn Campaigns.offer(self, edit last_out: [u32?], campaign: Size, stays: [Stay], number: u32) {
  proved require @are_last_out(stays, last_out)
  proved require number < stays.size and @spans(stays[number], campaign)
  claim @are_last_out(stays, last_out) and @is_offered(stays, last_out, stays[number], campaign)
  claim every stay: Stay, other: Int {
    if @is_offered(stays, old last_out, stay, other) { @is_offered(stays, last_out, stay, other) }
  }

  if not @outlasts(stays[number], campaign) { return }
  if last_out[campaign] is some(other) and stays[number].end <= stays[other].end { return }
  last_out[campaign] = number
}
