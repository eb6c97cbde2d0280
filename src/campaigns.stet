// Groups the uses of equipment into campaigns, each of which lasts from one cleaning to the next.
//
// For a grade, every pair of uses counts, and there may be far too many pairs to link. So each use
// is linked with its campaign instead.

import ./logbook { Stay }
import ./threads

// A stay's part in a campaign. No cleaning comes between two stays that visit the same one.
pub data Visit { campaign: u32, stay: Stay }

// Equipment n has the campaigns in `bounds[n]..bounds[n + 1]`, which is one more than it has
// cleanings. Those are in order of time.
pub type Campaigns { cleanings: List<List<Moment>>, bounds: List<Int> }

pub fn Campaigns.of(take cleanings: List<List<Moment>>) -> Campaigns {
  for edit times in cleanings { times.sort_by_int(time => time.micros()) }
  var bounds: List<Int> = [0]
  for equipment, times in cleanings { bounds.push(bounds[equipment] + times.size + 1) }
  Campaigns { cleanings, bounds }
}

pub fn Campaigns.count(self) -> Size { @bounds[@cleanings.size] }

// A stay visits the campaign that it starts in. Of the stays that go on through a cleaning, the one
// that ends last visits the next campaign too. The others reach that campaign through it, and no
// later than they would by themselves, so long stays don't need a visit for every cleaning.
pub fn Campaigns.visits(self, stays: [Stay]) -> List<Visit> {
  var visits = threads.filled_by(stays.size, stays.size, number => {
    Visit { campaign: @at_start_of(stays[number]), stay: stays[number] }
  })

  // For each campaign, the number of the stay that goes on from it to the next.
  var last_out = List<u32?>.filled(@count(), none)
  for number, visit in visits { @offer(edit last_out, visit.campaign, stays, u32(number)) }
  for campaign in 1..last_out.size {
    number = last_out[campaign - 1] else continue
    visits.push(Visit { campaign: u32(campaign), stay: stays[number] })
    @offer(edit last_out, campaign, stays, number)
  }

  visits
}

// A cleaning with the same time as a stay's start is taken to be during that stay.
fn Campaigns.at_start_of(self, stay: Stay) -> u32 {
  passed = @cleanings[stay.equipment].partition_point(time => time < stay.start)
  u32(@bounds[stay.equipment] + passed)
}

// So is one with the same time as its end.
fn Campaigns.outlasts(self, stay: Stay, campaign: Size) -> Bool {
  @cleanings[stay.equipment].get(campaign - @bounds[stay.equipment]) is some(time)
    and time <= stay.end
}

// Makes a stay the last out of a campaign, if it outlasts both that and the last so far.
fn Campaigns.offer(self, edit last_out: [u32?], campaign: Size, stays: [Stay], number: u32) {
  if not @outlasts(stays[number], campaign) { return }
  if last_out[campaign] is some(other) and stays[number].end <= stays[other].end { return }
  last_out[campaign] = number
}
