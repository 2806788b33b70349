// One rack's jobs, and the rules for changing them. Other modules can't write a Rack's fields.
import server/store
import ./gear { Item, Name }
import ./job { Job, OfferWindow, Report }
import ./refusal { Refusal }

// A rack is saved whole at each change, so its size is limited.
pub const max_jobs = 200

// The jobs are in the order of their places in line.
pub type Rack { pub readonly jobs: List<Job> = [] }

pub Rack is store.Row

pub fn Rack.new() -> Rack { Rack {} }

pub fn Rack.plan(edit self, item: Item, place: Int) {
  if @jobs.any(job => job.item.name == item.name) { fail Refusal.duplicate_item }
  if @jobs.size >= max_jobs { fail Refusal.too_many_items }
  if @jobs.any(job => job.is_in_progress() and item.must_precede(job.item)) {
    fail Refusal.too_late
  }

  @jobs.push(Job { item, place })
}

// Returns the position of the first job that can be handed out.
pub fn Rack.first_available(self) -> Size? {
  @jobs.find_where(job => job.status is :waiting and not @jobs.any(other => other.blocks(job)))
}

pub fn Rack.offer_next(edit self, technician: Name, now: Moment) -> Job? {
  at = try @first_available()
  @jobs[at].status = :offered(technician, now)
  @jobs[at]
}

pub fn Rack.position_of(self, item: Name) -> Size {
  @jobs.find_where(job => job.item.name == item) else fail Refusal.no_such_item
}

pub fn Rack.report(edit self, at: Size, technician: Name, report: Report) {
  require at < @jobs.size

  @jobs[at].status = @jobs[at].status_after(technician, report)
}

pub fn Rack.end_lapsed_offers(edit self, window: OfferWindow) {
  @jobs =
    @jobs.map(job => if job.has_lapsed(window) { Job { ..job, status: :waiting } } else { job })
}

// Takes a job away from its holder, and puts it back in line.
pub fn Rack.recall(edit self, at: Size) {
  require at < @jobs.size

  if not @jobs[at].is_in_progress() { fail Refusal.not_in_progress }
  @jobs[at].status = :waiting
}

pub fn Rack.remove(edit self, at: Size) {
  require at < @jobs.size

  if @jobs[at].is_in_progress() { fail Refusal.in_progress }
  _ = @jobs.remove(at)
}
