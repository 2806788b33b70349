// One rack's jobs, and the rules for changing them. Other modules can't write a Rack's fields.
import server/store
import ./crew { Member }
import ./gear { Item, Name }
import ./job { Job, OfferWindow, Report, Stop }
import ./refusal { Refusal }

part rack/versions, rack/terms

// A rack is saved whole at each change, so its size is limited.
pub const max_jobs = 200

// The jobs are in the order of their places in line. The rack is paused while it has any pause.
pub type Rack { pub readonly jobs: List<Job> = [], pub readonly pauses: List<Stop> = [] }
  where jobs.size <= max_jobs
  // Every heavier item below a job in progress is mounted.
  claim every upper in @jobs {
    every lower in @jobs {
      if is_held(upper) { not is_missing_under(lower, upper) }
    }
  }

  // There's a free unit between any two jobs in progress.
  claim every i, one in @jobs {
    every j, other in @jobs {
      if i != j and is_held(one) and is_held(other) { are_apart(one, other) }
    }
  }

  // A paused rack has no offer that anyone could accept.
  claim @pauses.is_empty() or every job in @jobs { job.status is not :offered(_, _) }

  // Only a correction changes an item. Any other method leaves those that it had, or adds a new
  // name.
  claim every method except [correct] {
    every job in @jobs {
      (any was in old @jobs { was.item == job.item })
        or every was in old @jobs { was.item.name != job.item.name }
    }
  }

  // Only a resume ends a lead's pause.
  claim every method except [resume] {
    every pause in old @pauses { is_paused_by(@pauses, pause.who) }
  }

pub fn Rack.new() -> Rack { Rack {} }

pub fn Rack.plan(edit self, item: Item, place: Int) {
  claim succeeds == may_add(old @jobs, item)
  claim if succeeds { @jobs == old @jobs + [Job { item, place }] } else { @jobs == old @jobs }

  if @jobs.any(job => job.item.name == item.name) { fail Refusal.duplicate_item }
  if @jobs.size >= max_jobs { fail Refusal.too_many_items }
  if @jobs.any(job => job.is_in_progress() and item.must_precede(job.item)) {
    fail Refusal.too_late
  }

  @jobs.push(Job { item, place })
}

// Gives the job at `at` the span and weight of `item`, unless that makes a job in progress unsafe.
pub fn Rack.correct(edit self, at: Size, item: Item) {
  require at < @jobs.size and @jobs[at].item.name == item.name
  claim succeeds == may_correct(old @jobs, at, item)
  claim if succeeds { only_item_changed(old @jobs, @jobs, at, item) } else { @jobs == old @jobs }

  // The figures that it already has are never refused, so a lead can always send a request again.
  claim if (old @jobs)[at].item == item { succeeds }

  // Its holder isn't told, and may be at work on any unit of the present span.
  if @jobs[at].is_in_progress() and not item.span.includes(@jobs[at].item.span) {
    fail Refusal.in_progress
  }

  corrected = Job { ..@jobs[at], item }
  others = @jobs[..at] + @jobs[at + 1..]
  if others.any(other => corrected.is_too_early_for(other) or other.is_too_early_for(corrected)) {
    fail Refusal.too_late
  }

  if others.any(other => other.is_too_close_to(corrected)) { fail Refusal.too_close }

  @jobs[at] = corrected
}

// Returns the position of the first job that can be handed out.
pub fn Rack.first_available(self) -> Size? {
  // It's safe, and no job that's ahead of it in line would have been.
  claim if result is some(at) { at < @jobs.size and is_safe_to_offer(@jobs, @jobs[at]) }
  claim if @pauses.is_empty() {
    every i in 0..(result else @jobs.size) { not is_safe_to_offer(@jobs, @jobs[i]) }
  } else {
    result is none
  }

  if not @pauses.is_empty() { return none }
  @jobs.find_where(job => job.status is :waiting and not @jobs.any(other => other.blocks(job)))
}

pub fn Rack.offer_next(edit self, technician: Name, now: Moment) -> Job? {
  // The first available job, which nobody held, goes to this technician.
  claim if (old self).first_available() is some(at) {
    only_status_changed(old @jobs, @jobs, at)
      and @jobs[at].status == :offered(technician, now)
      and result == @jobs[at]
  } else {
    result is none and @jobs == old @jobs
  }

  at = try @first_available()
  @jobs[at].status = :offered(technician, now)
  @jobs[at]
}

pub fn Rack.position_of(self, item: Name) -> Size {
  claim succeeds == any job in @jobs { job.item.name == item }
  claim if succeeds { result < @jobs.size and @jobs[result].item.name == item }

  @jobs.find_where(job => job.item.name == item) else fail Refusal.no_such_item
}

pub fn Rack.job_held_by(self, technician: Name) -> Job? {
  @jobs.first_where(job => job.holder() == technician)
}

pub fn Rack.report(edit self, at: Size, technician: Name, report: Report) {
  require at < @jobs.size
  claim only_status_changed(old @jobs, @jobs, at)
  claim succeeds == may_report((old @jobs)[at], technician, report)
  claim if succeeds { is_as_reported(@jobs[at], technician, report) } else { @jobs == old @jobs }

  // Nobody but its holder can change a job.
  claim if not is_held_by((old @jobs)[at], technician) { @jobs == old @jobs }

  // It's only mounted once it has been accepted.
  claim if @jobs[at].status is :mounted(_) { (old @jobs)[at].status is :accepted(_) | :mounted(_) }

  // Its holder can always give it back, and it's then available in the same place.
  claim if is_held_by((old @jobs)[at], technician) and report is :give_back {
    succeeds and is_safe_to_offer(@jobs, @jobs[at])
  }

  @jobs[at].status = @jobs[at].status_after(technician, report)
}

pub fn Rack.oldest_offer(self) -> Moment? { @jobs.filter_map(job => job.offered_at()).min() }

pub fn Rack.newest_offer(self) -> Moment? { @jobs.filter_map(job => job.offered_at()).max() }

pub fn Rack.has_lapsed_offer(self, window: OfferWindow) -> Bool {
  @jobs.any(job => job.has_lapsed(window))
}

// This is how every read allows for lapses. `view` gets the rack that a change would get, once its
// lapsed offers had been ended. It's only copied if it has any.
pub fn Rack.view_as_of<T: Owned>(self, window: OfferWindow, view: fn(Rack) -> T) -> T {
  if not @has_lapsed_offer(window) { return view(self) }
  var rack = copy self
  rack.end_lapsed_offers(window)
  view(rack)
}

pub fn Rack.end_lapsed_offers(edit self, window: OfferWindow) {
  // Each lapsed offer is available again in the same place, and every other job is left alone.
  claim only_lapsed_offers_ended(old @jobs, @jobs, window)
  claim every i, job in old @jobs {
    if is_lapsed(job, window) { is_safe_to_offer(@jobs, @jobs[i]) }
  }

  end_offers(edit @jobs, job => job.has_lapsed(window))
}

// Each offer that `should_end` picks is waiting again, in its place.
fn end_offers(edit jobs: [Job], should_end: fn(Job) -> Bool) {
  for edit job in jobs {
    if job.status is :offered(_, _) and should_end(job) { job.status = :waiting }
  }
}

// Takes a job away from `holder`, and puts it back in line. A recall names the holder because the
// job may have changed hands by the time that it arrives.
pub fn Rack.recall(edit self, at: Size, holder: Name) {
  require at < @jobs.size
  claim succeeds == is_held_by((old @jobs)[at], holder)
  claim if succeeds {
    only_status_changed(old @jobs, @jobs, at) and is_safe_to_offer(@jobs, @jobs[at])
  } else {
    @jobs == old @jobs
  }

  if not @jobs[at].is_in_progress() { fail Refusal.not_in_progress }
  if @jobs[at].holder() != holder { fail Refusal.not_theirs }
  @jobs[at].status = :waiting
}

// Sets a job aside. It stays in the list, so it keeps its place and holds back lighter gear above.
pub fn Rack.park(edit self, at: Size, member: Member, reason: Name) {
  require at < @jobs.size
  claim succeeds == may_park((old @jobs)[at], member)
  claim if succeeds {
    only_status_changed(old @jobs, @jobs, at) and is_parked_as(@jobs[at], member.name, reason)
  } else {
    @jobs == old @jobs
  }

  if @jobs[at].refusal_to_park(member) is some(refusal) { fail refusal }
  @jobs[at].status = :parked(Stop { who: member.name, reason })
}

pub fn Rack.unpark(edit self, at: Size, member: Member) {
  require at < @jobs.size
  claim succeeds == may_unpark((old @jobs)[at], member)
  claim if succeeds {
    only_status_changed(old @jobs, @jobs, at) and @jobs[at].status is :waiting
  } else {
    @jobs == old @jobs
  }

  :parked(stop) = @jobs[at].status else fail Refusal.not_parked
  if stop.who != member.name and not member.is_lead { fail Refusal.not_yours }
  @jobs[at].status = :waiting
}

pub fn Rack.remove(edit self, at: Size) {
  require at < @jobs.size
  claim fails == is_held((old @jobs)[at])
  claim if succeeds { @jobs == (old @jobs)[..at] + (old @jobs)[at + 1..] }
  claim if fails { @jobs == old @jobs }

  if @jobs[at].is_in_progress() { fail Refusal.in_progress }
  _ = @jobs.remove(at)
}

// Stops offers, and ends those that are open. Accepted jobs stay with their holders. It replaces
// any earlier pause by the same lead.
pub fn Rack.pause(edit self, stop: Stop) {
  claim only_pause_set(old @pauses, @pauses, stop) and only_offers_ended(old @jobs, @jobs)

  end_offers(edit @jobs, _ => true)
  @pauses.retain(pause => pause.who != stop.who)
  @pauses.push(stop)
}

// Ends this lead's pause.
pub fn Rack.resume(edit self, lead: Name) {
  claim succeeds == is_paused_by(old @pauses, lead)
  claim only_pause_ended(old @pauses, @pauses, lead) and @jobs == old @jobs

  if @pauses.is_empty() { fail Refusal.not_paused }
  if not @pauses.any(pause => pause.who == lead) { fail Refusal.not_theirs }
  @pauses.retain(pause => pause.who != lead)
}

// A pause or a parked job, and the number of waiting jobs that it holds up.
pub type Holdup =
  | paused(rack: Name, stop: Stop, count: Size)
  | parked(rack: Name, item: Name, stop: Stop, count: Size)

pub fn Rack.has_holdup(self) -> Bool {
  not @pauses.is_empty() or @jobs.any(job => job.status is :parked(_))
}

// Returns the pauses by their leads' names, and then the parked jobs in line order. `name` is this
// rack's.
pub fn Rack.holdups(self, name: Name) -> List<Holdup> {
  var holdups = List<Holdup>()
  for pause in @pauses.sorted_by(pause => pause.who[..]) {
    holdups.push(:paused(name, pause, @jobs.count(job => job.status is :waiting)))
  }

  for job in @jobs {
    :parked(stop) = job.status else continue
    count = @jobs.count(other => other.status is :waiting and job.item.must_precede(other.item))
    holdups.push(:parked(name, job.item.name, stop, count))
  }

  holdups
}

// A crew is only stuck for a pause or a parked job. While nobody holds a job in a rack that isn't
// paused, and one is waiting that has no heavier item parked below it, one is available.
pub proof fn some_job_is_available(rack: Rack, waiting: Job) {
  require rack.pauses.is_empty()
  require rack.jobs.has(waiting) and waiting.status is :waiting
  require every job in rack.jobs { not is_held(job) }
  require every job in rack.jobs {
    not (job.status is :parked(_) and is_missing_under(job, waiting))
  }

  claim rack.first_available() is not none
  decreases waiting.item.span.bottom

  if rack.jobs.first_where(job => is_missing_under(job, waiting)) is some(lower) {
    some_job_is_available(rack, lower)
  }
}
