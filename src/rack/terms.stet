// The terms that a rack's claims are written in. They repeat the spec's words, and call none of the
// code that they check.
part of rack

pub spec fn is_held(job: Job) -> Bool { job.status is not :waiting | :mounted(_) | :parked(_) }

pub spec fn is_held_by(job: Job, technician: Name) -> Bool {
  job.status == :accepted(technician) or (job.status is :offered(name, _) and name == technician)
}

spec fn is_missing_under(lower: Job, upper: Job) -> Bool {
  lower.item.span.bottom < upper.item.span.bottom
    and lower.item.weight > upper.item.weight
    and lower.status is not :mounted(_)
}

spec fn are_apart(one: Job, other: Job) -> Bool {
  other.item.span.bottom - one.item.span.top >= 2 or one.item.span.bottom - other.item.span.top >= 2
}

pub spec fn covers(outer: Item, inner: Item) -> Bool {
  outer.span.bottom <= inner.span.bottom and inner.span.top <= outer.span.top
}

pub spec fn is_safe_to_offer(jobs: [Job], job: Job) -> Bool {
  job.status is :waiting and every other in jobs {
    not is_missing_under(other, job) and (are_apart(other, job) or not is_held(other))
  }
}

// An item needs a new name, room in the rack, and no lighter job in progress above it.
pub spec fn may_add(jobs: [Job], item: Item) -> Bool {
  jobs.size < 200 and every job in jobs {
    job.item.name != item.name
      and not (is_held(job) and is_missing_under(Job { item, place: 0 }, job))
  }
}

// A job that's held loses no unit. With its new figures, the job and each other one still keep the
// weight order and the spacing.
pub spec fn may_correct(jobs: [Job], at: Int, item: Item) -> Bool {
  job = Job { ..jobs[at], item }
  (covers(item, jobs[at].item) or not is_held(job)) and every i, other in jobs {
    if i != at {
      not (is_held(job) and is_missing_under(other, job))
        and not (is_held(other) and is_missing_under(job, other))
        and (are_apart(job, other) or not (is_held(job) and is_held(other)))
    }
  }
}

pub spec fn may_report(job: Job, technician: Name, report: Report) -> Bool {
  match report {
    :accept | :give_back => is_held_by(job, technician)
    :mount => job.status == :accepted(technician) or job.status == :mounted(technician)
  }
}

pub spec fn is_as_reported(job: Job, technician: Name, report: Report) -> Bool {
  match report {
    :accept => job.status == :accepted(technician)
    :mount => job.status == :mounted(technician)
    :give_back => job.status is :waiting
  }
}

pub spec fn may_park(job: Job, member: Member) -> Bool {
  is_held_by(job, member.name)
    or may_unpark(job, member)
    or (member.is_lead and job.status is :waiting)
}

pub spec fn may_unpark(job: Job, member: Member) -> Bool {
  job.status is :parked(stop) and (member.is_lead or stop.who == member.name)
}

pub spec fn is_parked_as(job: Job, who: Name, reason: Name) -> Bool {
  job.status is :parked(stop) and stop.who == who and stop.reason == reason
}

pub spec fn only_status_changed(before: [Job], after: [Job], at: Int) -> Bool {
  after.size == before.size and every i, job in before {
    if i == at {
      after[i].item == job.item and after[i].place == job.place
    } else {
      after[i] == job
    }
  }
}

// The job at `at` is now for `item`, and keeps its place, its status and all that the status holds.
pub spec fn only_item_changed(before: [Job], after: [Job], at: Int, item: Item) -> Bool {
  after.size == before.size and every i, job in before {
    if i == at { after[i] == Job { ..job, item } } else { after[i] == job }
  }
}

pub spec fn is_lapsed(job: Job, window: OfferWindow) -> Bool {
  job.status is :offered(_, at) and (at <= window.cutoff or at > window.now)
}

pub spec fn only_lapsed_offers_ended(before: [Job], after: [Job], window: OfferWindow) -> Bool {
  after.size == before.size and every i, job in before {
    if is_lapsed(job, window) {
      after[i] == Job { ..job, status: :waiting }
    } else {
      after[i] == job
    }
  }
}

pub spec fn only_offers_ended(before: [Job], after: [Job]) -> Bool {
  after.size == before.size and every i, job in before {
    if job.status is :offered(_, _) {
      after[i] == Job { ..job, status: :waiting }
    } else {
      after[i] == job
    }
  }
}

pub spec fn is_paused_by(pauses: [Stop], lead: Name) -> Bool {
  any pause in pauses { pause.who == lead }
}

// This is now its lead's only pause, and every other lead's is as it was.
pub spec fn only_pause_set(before: [Stop], after: [Stop], stop: Stop) -> Bool {
  every pause: Stop {
    after.has(pause) == (pause == stop or (before.has(pause) and pause.who != stop.who))
  }
}

pub spec fn only_pause_ended(before: [Stop], after: [Stop], lead: Name) -> Bool {
  every pause: Stop {
    after.has(pause) == (before.has(pause) and pause.who != lead)
  }
}
