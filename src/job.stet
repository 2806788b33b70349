// A job is one item on its way from the plan into the rack.
import ./gear { Item, Name }

pub type Status = waiting | offered(technician: Name)

// `place` is the job's place in the line that all racks share. The lowest goes first.
pub data Job { item: Item, place: Int, status: Status = :waiting }

// Returns the technician who has the job in progress.
pub fn Job.holder(self) -> Name? {
  match @status {
    :offered(technician) => technician
    :waiting => none
  }
}

pub fn Job.is_in_progress(self) -> Bool { @status is :offered(_) }

// Whether this job keeps another in its rack from being handed out for now.
pub fn Job.blocks(self, other: Job) -> Bool {
  @item.must_precede(other.item) or (@is_in_progress() and @item.span.touches(other.item.span))
}
