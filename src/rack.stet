// One rack's jobs, and the rules for changing them. Other modules can't write a Rack's fields.
import server/store
import ./gear { Item }
import ./refusal { Refusal }

// A rack is saved whole at each change, so its size is limited.
pub const max_jobs = 200

// `place` is the job's place in the line that all racks share. The lowest goes first.
pub data Job { item: Item, place: Int }

pub type Rack { pub readonly jobs: List<Job> = [] }

pub Rack is store.Row

pub fn Rack.new() -> Rack { Rack {} }

pub fn Rack.plan(edit self, item: Item, place: Int) {
  if @jobs.any(job => job.item.name == item.name) { fail Refusal.duplicate_item }
  if @jobs.size >= max_jobs { fail Refusal.too_many_items }
  @jobs.push(Job { item, place })
}
