part of diary

pub proof fn chain_exposes(diary: Diary, suspect: [u8], lot: [u8], time: Int, chain: Passages) {
  claim if diary.exposes_along(suspect, lot, time, chain.steps) {
    diary.exposes(suspect, lot, time)
  }
}

pub proof fn exposes_on(diary: Diary, suspect: [u8], step: Passage, time: Int) {
  require diary.allows(step), step.earliest <= time
  claim if diary.exposes(suspect, step.source, min(time, step.latest)) {
    diary.exposes(suspect, step.target, time)
  }

  prove every chain: Passages {
    if diary.exposes_along(suspect, step.source, min(time, step.latest), chain.steps) {
      diary.exposes(suspect, step.target, time)
    }
  } by {
    chain_exposes(diary, suspect, step.target, time, Passages { steps: chain.steps + [step] })
  }

  unfold diary.exposes(suspect, step.source, min(time, step.latest))
}

pub proof fn allowed_is_shown(diary: Diary, step: Passage) {
  require diary.allows(step)
  claim diary.shows(step.source, step.target, step.via) and diary.feeds(step.source, step.target)
}

pub proof fn kept_is_in_time(diary: Diary, steps: [Step], plan: Timetable, time: Int) {
  require diary.keeps_to(steps, plan.times), plan.times.last() == time
  claim diary.is_in_time(steps, time)
}
