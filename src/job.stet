// A job is one item on its way from the plan into the rack.
import ./crew { Member }
import ./gear { Item, Name }
import ./refusal { Refusal }

// Who parked a job or paused a rack, and why.
pub data Stop { who: Name, reason: Name }

pub type Status =
  | waiting
  | offered(technician: Name, at: Moment)
  | accepted(technician: Name)
  | mounted(technician: Name)
  | parked(Stop)

// What a technician can say about a job.
pub type Report = accept | mount | give_back

// `place` is the job's place in the line that all racks share. The lowest goes first.
pub data Job { item: Item, place: Int, status: Status = :waiting }

// Returns the technician who has the job in progress.
pub fn Job.holder(self) -> Name? {
  match @status {
    :offered(technician, _) | :accepted(technician) => technician
    :waiting | :mounted(_) | :parked(_) => none
  }
}

pub fn Job.is_in_progress(self) -> Bool { @status is :offered(_, _) | :accepted(_) }

pub fn Job.offered_at(self) -> Moment? {
  if @status is :offered(_, at) { at } else { none }
}

// An offer is still open if it was made after `cutoff`, and no later than `now`.
pub data OfferWindow { cutoff: Moment, now: Moment }

// An offer from the future is over too. The clock has been set back, so its age isn't known, and it
// would otherwise block its rack until the clock caught up.
pub fn Job.has_lapsed(self, window: OfferWindow) -> Bool {
  @status is :offered(_, at) and not (window.cutoff < at <= window.now)
}

// Whether this job keeps another in its rack from being handed out for now.
pub fn Job.blocks(self, other: Job) -> Bool {
  (@status is not :mounted(_) and @item.must_precede(other.item))
    or (@is_in_progress() and @item.span.touches(other.item.span))
}

// Whether this job is in progress while `other`, which has to go in first, is unmounted.
pub fn Job.is_too_early_for(self, other: Job) -> Bool {
  @is_in_progress() and other.status is not :mounted(_) and other.item.must_precede(@item)
}

// Whether both jobs are in progress, with no free unit between them.
pub fn Job.is_too_close_to(self, other: Job) -> Bool {
  @is_in_progress() and other.is_in_progress() and @item.span.touches(other.item.span)
}

// Accepting or mounting a job can be repeated, in case the first reply was lost.
pub fn Job.status_after(self, technician: Name, report: Report) -> Status {
  if report is :mount and @status == :mounted(technician) { return @status }
  if @holder() != technician { fail Refusal.not_yours }
  match report {
    :accept => :accepted(technician)
    :mount => if @status is :accepted(_) { :mounted(technician) } else { fail Refusal.not_accepted }
    :give_back => :waiting
  }
}

// Returns why `member` can't park this job, if they can't.
pub fn Job.refusal_to_park(self, member: Member) -> Refusal? {
  if @holder() == member.name { return none }
  if @status is :parked(stop) and stop.who == member.name { return none }
  if not member.is_lead { return :not_yours }
  match @status {
    :waiting | :parked(_) => none
    :offered(_, _) | :accepted(_) => :in_progress
    :mounted(_) => :already_mounted
  }
}
