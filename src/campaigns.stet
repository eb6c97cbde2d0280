// Groups the uses of equipment into campaigns, each of which lasts from one cleaning to the next.
//
// For a grade, every pair of uses counts, and there may be far too many pairs to link. So each use
// is linked with its campaign instead.

part proofs/campaigns

import ./archive { has_time }
import ./equipment { Use }
import ./logbook { Cleaning, may_carry }
import ./threads

// A use's part in a campaign. No cleaning comes between two uses that visit the same one.
pub data Visit { campaign: u32, use: Use }

pub spec fn share_campaign(visits: [Visit], first: Use, second: Use) -> Bool {
  any giving in visits {
    any taking in visits {
      giving.use == first and taking.use == second and giving.campaign == taking.campaign
    }
  }
}

// Whether the uses share a campaign, or are joined by others that start too early and end too late
// to hold anything up.
pub spec fn relays(visits: [Visit], first: Use, second: Use, depth: Int) -> Bool {
  decreases max(depth, 0)

  share_campaign(visits, first, second)
    or depth > 0 and any middle in visits {
      middle.use.start <= max(first.start, second.start)
        and min(first.end, second.end) <= middle.use.end
        and relays(visits, first, middle.use, depth - 1)
        and relays(visits, middle.use, second, depth - 1)
    }
}

// Whether the visits join every two uses that may carry something, and none across a cleaning.
pub spec fn are_visits(cleanings: [Cleaning], uses: [Use], visits: [Visit]) -> Bool {
  opaque

  (every visit in visits { uses.has(visit.use) })
    and (every first in visits {
      every second in visits {
        if first.campaign == second.campaign and first.use.start <= second.use.end {
          may_carry(cleanings, first.use, second.use)
        }
      }
    })
    and every first in uses {
      every second in uses {
        not may_carry(cleanings, first, second)
          or any depth: Int { relays(visits, first, second, depth) }
      }
    }
}

// Equipment n has the campaigns in `bounds[n]..bounds[n + 1]`, which is one more than it has
// cleanings. Those are in order of time.
pub type Campaigns { pub readonly cleanings: List<List<Moment>>, bounds: List<Int> }
  claim @bounds.size == @cleanings.size + 1 and @bounds[0] == 0 and @bounds.is_sorted()
  claim every equipment, times in @cleanings {
    times.is_sorted() and @bounds[equipment + 1] == @bounds[equipment] + times.size + 1
  }

pub fn Campaigns.of(take cleanings: List<List<Moment>>) -> Campaigns {
  claim result.cleanings.size == cleanings.size
  claim every equipment, times in cleanings { is_permutation(result.cleanings[equipment], times) }

  spec unsorted = cleanings
  var bounds: List<Int> = [0]
  for equipment in 0..cleanings.size {
    invariant bounds.size == equipment + 1 and bounds[0] == 0 and bounds.is_sorted()
    invariant cleanings.size == unsorted.size
    invariant every other, times in unsorted { is_permutation(cleanings[other], times) }
    invariant every done in 0..equipment {
      cleanings[done].is_sorted() and bounds[done + 1] == bounds[done] + cleanings[done].size + 1
    }

    cleanings[equipment].sort_by_int(time => time.micros())
    bounds.push(bounds[equipment] + cleanings[equipment].size + 1)
  }

  Campaigns { cleanings, bounds }
}

pub fn Campaigns.count(self) -> Size { @bounds[@cleanings.size] }

// A use visits the campaign that it starts in. Of the uses that go on through a cleaning, the one
// that ends last visits the next campaign too. The others reach that campaign through it, and no
// later than they would by themselves, so long uses don't need a visit for every cleaning.
pub fn Campaigns.visits(self, uses: [Use]) -> List<Visit> {
  proved require every use in uses { use.start <= use.end }
  claim @are_spanned(uses, result)

  var visits = threads.filled_by(uses.size, uses.size, number => {
    Visit { campaign: @at_start_of(uses[number]), use: uses[number] }
  })

  prove every number, use in uses {
    visits[number].use == use and @starts_in(use, visits[number].campaign)
  }

  prove every use in uses { not @spans(use, -1) }
  prove every number, use in uses {
    if @spans(use, 0) { visits[number].campaign == 0 }
  }

  // For each campaign, the number of the use that goes on from it to the next.
  var last_out = List<u32?>.filled(@count(), none)
  for number, visit in visits {
    invariant every done in 0..number {
      @is_offered(uses, last_out, uses[done], visits[done].campaign)
    }

    @offer(edit last_out, visit.campaign, uses, u32(number))
  }

  for campaign in 1..last_out.size {
    invariant last_out.size == @bounds[@cleanings.size] and @are_last_out(uses, last_out)
    invariant every use in uses {
      every first in 0..last_out.size {
        if @spans(use, first) and not @spans(use, first - 1) {
          @is_offered(uses, last_out, use, first)
        }
      }
    }

    invariant every use in uses {
      if @spans(use, campaign - 1) { @is_offered(uses, last_out, use, campaign - 1) }
    }

    invariant every visit in visits { uses.has(visit.use) and @spans(visit.use, visit.campaign) }
    invariant every done in 1..campaign {
      every use in uses { @is_bridged(visits, use, done) }
    }

    number = last_out[campaign - 1] else continue
    proof later_ends_go_on(self, uses, uses[number], campaign)
    visits.push(Visit { campaign: u32(campaign), use: uses[number] })
    @offer(edit last_out, campaign, uses, number)
  }

  visits
}

// A cleaning with the same time as a use's start is taken to be during that use.
fn Campaigns.at_start_of(self, use: Use) -> u32 {
  claim @starts_in(use, result)

  passed = @cleanings[use.equipment].partition_point(time => time < use.start)
  u32(@bounds[use.equipment] + passed)
}

// So is one with the same time as its end.
fn Campaigns.outlasts(self, use: Use, campaign: Size) -> Bool {
  claim if @spans(use, campaign) { result == @spans(use, campaign + 1) }

  @cleanings[use.equipment].get(campaign - @bounds[use.equipment]) is some(time) and time <= use.end
}

// Makes a use the last out of a campaign, if it outlasts both that and the last so far.
fn Campaigns.offer(self, edit last_out: [u32?], campaign: Size, uses: [Use], number: u32) {
  proved require @are_last_out(uses, last_out)
  proved require number < uses.size and @spans(uses[number], campaign)
  claim @are_last_out(uses, last_out) and @is_offered(uses, last_out, uses[number], campaign)
  claim every use: Use, other: Int {
    if @is_offered(uses, old last_out, use, other) { @is_offered(uses, last_out, use, other) }
  }

  if not @outlasts(uses[number], campaign) { return }
  if last_out[campaign] is some(other) and uses[number].end <= uses[other].end { return }
  last_out[campaign] = number
}
