// The saved state: every rack, and the line that their jobs share. A change runs on a draft that's
// discarded if it fails, so a method doesn't have to undo its earlier edits.
import server/saved_state
import server/store
import ./gear { Item, Name }
import ./job { Job, OfferWindow, Report }
import ./rack { Rack }
import ./refusal { Refusal }

pub data Assignment { rack: Name, job: Job }

data RackIndexes {
  available: store.Index<Int>,   // The place in line of the rack's first available job.
  holder: store.Index<Name>,     // Each technician who holds one of its jobs.
  offered: store.Index<Moment>,  // When each offer that's yet to be accepted was made.
}

RackIndexes is store.Indexes<Name, Rack> {
  fn add_keys(edit self, _name: Name, rack: Rack) {
    if rack.first_available() is some(at) { @available.add(rack.jobs[at].place) }
    for job in rack.jobs {
      // The store refuses any change that would give a technician jobs in two racks.
      if job.holder() is some(technician) { @holder.add_unique(technician) }
      if job.status is :offered(_, at) { @offered.add(at) }
    }
  }
}

pub type State {
  racks: store.Table<Name, Rack, store.InMemory, RackIndexes> = store.Table(),
  next_place: Int = 0,
}

pub State is store.Tables

pub State is saved_state.Stored {
  // The rules are about one rack at a time, so they're claims in rack.stet.
  fn rules(_before: State, _after: State, edit _tx: saved_state.Tx) {}
}

pub const database = saved_state.Database<State>.new()

pub fn State.rack(self, name: Name) -> Rack { @racks.get(name) else fail Refusal.no_such_rack }

pub fn State.has_available_job(self) -> Bool { @racks.all_by(it => it.available).count() > 0 }

pub fn State.held_by(self, technician: Name) -> Assignment? {
  (name, rack) = try @racks.find(it => it.holder, technician)
  job = rack.jobs.first_where(job => job.holder() == technician)
    else panic("the index lists this technician")
  Assignment { rack: name, job }
}

// Adds the items to a rack, which may be new, and puts them at the end of the line in this order.
pub fn State.plan(edit self, rack_name: Name, items: [Item]) {
  var rack = @racks.get(rack_name) else Rack.new()
  for item in items {
    rack.plan(item, @next_place)
    @next_place += 1
  }

  @racks.put(rack_name, rack)
}

// Offers the first available job in line. A technician who already holds a job gets that one again,
// so a handheld that has lost a reply can simply ask once more.
pub fn State.assign(edit self, technician: Name, now: Moment) -> Assignment? {
  if @held_by(technician) is some(held) { return held }

  [name] = @racks.all_by(it => it.available).limit(1).keys() else return none
  var rack = @racks.get(name) else panic("the index lists this rack")
  job = rack.offer_next(technician, now) else panic("the index says that a job is available")
  @racks.put(name, rack)
  Assignment { rack: name, job }
}

pub fn State.report(edit self, rack_name: Name, item: Name, technician: Name, report: Report) {
  @edit_job(rack_name, item, (rack, at) => rack.report(at, technician, report))
}

pub fn State.recall(edit self, rack_name: Name, item: Name) {
  @edit_job(rack_name, item, (rack, at) => rack.recall(at))
}

pub fn State.remove(edit self, rack_name: Name, item: Name) {
  @edit_job(rack_name, item, (rack, at) => rack.remove(at))
}

// Gives `apply` the rack and the item's position in it. A rack that's left empty is forgotten.
fn State.edit_job(
  edit self,
  rack_name: Name,
  item: Name,
  apply: fn(edit Rack, Size) fails Refusal,
) {
  var rack = @rack(rack_name)
  at = rack.position_of(item)
  apply(edit rack, at)
  if rack.jobs.is_empty() { @racks.remove(rack_name) } else { @racks.put(rack_name, rack) }
}

pub fn State.racks_with_lapsed_offers(self, window: OfferWindow) -> Set<Name> {
  too_old = @racks.all_by(it => it.offered).through(window.cutoff).keys()
  from_the_future = @racks.all_by(it => it.offered).after(window.now).keys()
  Set.of(too_old + from_the_future)
}

pub fn State.end_lapsed_offers(edit self, window: OfferWindow) {
  for name in @racks_with_lapsed_offers(window) {
    _ = @racks.update(name, rack => rack.end_lapsed_offers(window))
  }
}
