// The saved state: every rack, and the line that their jobs share. A change runs on a draft that's
// discarded if it fails, so a method doesn't have to undo its earlier edits.
import server/saved_state
import server/store
import ./crew { Member }
import ./gear { Item, Name }
import ./job { Job, OfferWindow, Report, Stop }
import ./rack {
  covers, Holdup, is_as_reported, is_held, is_held_by, is_lapsed, is_parked_as, is_safe_to_offer,
  may_add, may_correct, may_park, may_report, may_unpark, only_item_changed,
  only_lapsed_offers_ended, only_offers_ended, only_pause_ended, only_pause_set, is_paused_by,
  only_status_changed, Rack,
}
import ./refusal { Refusal }

pub data Assignment { rack: Name, job: Job }

data RackIndexes {
  available: store.Index<Int>,        // The place in line of the rack's first available job.
  holder: store.Index<Name>,          // Each technician who holds one of its jobs.
  oldest_offer: store.Index<Moment>,  // When the first of its unaccepted offers was made.
  newest_offer: store.Index<Moment>,  // When the last of them was.
  has_holdup: store.Index<Bool>,      // Only a rack that's paused or has a parked job is listed.
}

RackIndexes is store.Indexes<Name, Rack> {
  fn add_keys(edit self, _name: Name, rack: Rack) {
    claim every time: Moment {
      if is_oldest_offer(rack, time) { @oldest_offer.has(time) }
    }

    claim every time: Moment {
      if is_newest_offer(rack, time) { @newest_offer.has(time) }
    }

    if rack.first_available() is some(at) { @available.add(rack.jobs[at].place) }

    add_holders(edit @holder, rack.jobs)
    if rack.oldest_offer() is some(time) { @oldest_offer.add(time) }
    if rack.newest_offer() is some(time) { @newest_offer.add(time) }
    if rack.has_holdup() { @has_holdup.add(true) }
  }
}

// These are opaque because the proofs about the two indexes get lost if they look inside a rack.
spec fn is_oldest_offer(rack: Rack, time: Moment) -> Bool {
  opaque
  rack.oldest_offer() == time
}

spec fn is_newest_offer(rack: Rack, time: Moment) -> Bool {
  opaque
  rack.newest_offer() == time
}

// This is a function of its own because a proof can't follow `all_by` if `add_keys` has a loop.
fn add_holders(edit index: store.Index<Name>, jobs: [Job]) {
  claim every name: Name {
    index.has(name) == ((old index).has(name) or any job in jobs { is_held_by(job, name) })
  }

  for job in jobs {
    // The store refuses any change that would give a technician jobs in two racks.
    if job.holder() is some(technician) { index.add_unique(technician) }
  }
}

pub type State {
  racks: store.Table<Name, Rack, store.InMemory, RackIndexes> = store.Table(),
  next_place: Int = 0,
}

pub State is store.Tables

pub State is saved_state.Stored {
  // Every change that the server makes has to prove these, so they hold for all that's ever saved.
  // As claims on Rack, the names and places would be tested at each save, which is much slower.
  fn rules(before: State, after: State, edit _tx: saved_state.Tx) {
    proved require if before.is_valid() { after.is_valid() }
    proved require after.keeps_places(before)
    proved require after.keeps_figures(before) or after.only_corrects_one_item(before)
    proved require if before.is_valid() { after.starts_no_stopped_job(before) }
    proved require if before.is_valid() { after.keeps_held_units(before) }
  }
}

pub const database = saved_state.Database<State>.new()

// ## Reads
// A job that's *recorded* as held may be an offer that has lapsed, and that no change has ended
// yet. A read `as_of` a window takes such a job to be waiting.

fn State.rack(self, name: Name) -> Rack {
  claim succeeds == @has_rack(name)
  claim if succeeds {
    result.jobs == @jobs_in(name) and result.pauses == @pauses_in(name)
  }

  @racks.get(name) else fail Refusal.no_such_rack
}

pub fn State.jobs_as_of(self, name: Name, window: OfferWindow) -> List<Job> {
  claim succeeds == @has_rack(name)
  claim if succeeds { only_lapsed_offers_ended(@jobs_in(name), result, window) }

  @racks.read(name, recorded => recorded.view_as_of(window, rack => rack.jobs))
    else fail Refusal.no_such_rack
}

pub fn State.has_available_job(self) -> Bool {
  claim result == not @has_nothing_to_offer()

  @first_available_rack() is not none
}

// Returns the rack whose first available job has the lowest place.
fn State.first_available_rack(self) -> Name? {
  claim if result is none {
    every name: Name {
      if @racks.row(name) is some(rack) { rack.first_available() is none }
    }
  }

  claim if result is some(first) {
    @racks.row(first) is some(rack) and rack.first_available() is some(at) and every name: Name {
      if @racks.row(name) is some(other) and other.first_available() is some(other_at) {
        rack.jobs[at].place <= other.jobs[other_at].place
      }
    }
  }

  [name] = @racks.all_by(it => it.available).limit(1).keys() else return none
  name
}

pub fn State.has_recorded_job(self, technician: Name) -> Bool {
  claim result == not @is_free(technician)

  @racks.count_by(it => it.holder, technician) > 0
}

pub fn State.recorded_job_of(self, technician: Name) -> Assignment? {
  claim if result is some(held) {
    @jobs_in(held.rack).has(held.job) and is_held_by(held.job, technician)
  } else {
    @is_free(technician)
  }

  (name, rack) = try @racks.find(it => it.holder, technician)
  job = rack.job_held_by(technician) else panic("the index lists this technician")
  Assignment { rack: name, job }
}

pub fn State.held_job_as_of(self, technician: Name, window: OfferWindow) -> Assignment? {
  claim if result is some(held) {
    @jobs_in(held.rack).has(held.job)
      and is_held_by(held.job, technician)
      and not is_lapsed(held.job, window)
  } else if @is_valid() {
    every rack: Name {
      every job in @jobs_in(rack) { is_lapsed(job, window) or not is_held_by(job, technician) }
    }
  }

  (name, recorded) = try @racks.find(it => it.holder, technician)
  job = try recorded.view_as_of(window, rack => rack.job_held_by(technician))
  Assignment { rack: name, job }
}

// Returns every pause and parked job, in the order of the racks' names.
pub fn State.holdups_as_of(self, window: OfferWindow) -> List<Holdup> {
  @racks.all_with_key(it => it.has_holdup, true).keys().flat_map(name => {
    @racks.read(name, recorded => recorded.view_as_of(window, rack => rack.holdups(name)))
      else panic("the index lists this rack")
  })
}

// ## Commands

// Adds the items to a rack, which may be new, and puts them at the end of the line in this order.
pub fn State.plan(edit self, rack_name: Name, items: [Item]) {
  claim @differs_only_in(old self, rack_name) and @keeps_pauses(old self)
  claim succeeds == may_add_all((old self).jobs_in(rack_name), items)
  claim if succeeds {
    is_extended((old self).jobs_in(rack_name), @jobs_in(rack_name), items, old @next_place)
      and @next_place == old @next_place + items.size
  }

  claim if fails { identical(@racks, old @racks) }
  claim if (old self).is_valid() { @is_valid() }

  var rack = @racks.get(rack_name) else Rack.new()
  for done, item in items {
    invariant @next_place == old @next_place + done
    invariant rack.pauses == (old self).pauses_in(rack_name)
    invariant is_extended((old self).jobs_in(rack_name), rack.jobs, items[..done], old @next_place)
    invariant may_add_all((old self).jobs_in(rack_name), items[..done])

    rack.plan(item, @next_place)
    @next_place += 1
  }

  @racks.put(rack_name, rack)
}

// Gives the rack's item of that name a new span and weight.
pub fn State.correct(edit self, rack_name: Name, item: Item) {
  spec before = (old self).jobs_in(rack_name)
  claim succeeds == (position(before, item.name) is some(at) and may_correct(before, at, item))
  claim if succeeds and position(before, item.name) is some(at) {
    only_item_changed(before, @jobs_in(rack_name), at, item)
  }

  claim @keeps_pauses(old self)
  claim @differs_only_in(old self, rack_name) and @next_place == old @next_place
  claim if fails { identical(self, old self) }
  claim if (old self).is_valid() { @is_valid() }

  @edit_job(rack_name, item.name, (rack, at) => rack.correct(at, item))
}

// Offers the first available job in line, unless one of the technicians who are `ahead` still needs
// one. A technician who already holds a job gets that one again, so a handheld that has lost a
// reply can simply ask once more.
pub fn State.assign(edit self, technician: Name, ahead: [Name], now: Moment) -> Assignment? {
  spec is_their_turn = every other in ahead { not (old self).is_free(other) }
  spec is_new_offer =
    (old self).is_free(technician) and is_their_turn and not (old self).has_nothing_to_offer()

  // At their turn, a technician who is free gets the first job in the whole line that's safe to do.
  claim if is_new_offer and (old self).is_valid() {
    result is some(offer) and any at, job in (old self).jobs_in(offer.rack) {
      (old self).may_offer(offer.rack, job)
        and (old self).has_nothing_to_offer_before(job.place)
        and @only_status_changed(old self, offer.rack, at)
        and @jobs_in(offer.rack)[at] == offer.job
        and offer.job.status == :offered(technician, now)
    }
  }

  claim if not is_new_offer { identical(self, old self) }
  claim if result is some(held) {
    @jobs_in(held.rack).has(held.job) and is_held_by(held.job, technician)
  } else {
    @is_free(technician) and (@has_nothing_to_offer() or not is_their_turn)
  }

  claim if (old self).is_valid() { @is_valid() }

  if @recorded_job_of(technician) is some(held) { return held }
  if not ahead.all(other => @has_recorded_job(other)) { return none }

  name = try @first_available_rack()
  var rack = @racks.get(name) else panic("the index lists this rack")
  job = rack.offer_next(technician, now) else panic("the index says that a job is available")
  @racks.put(name, rack)
  Assignment { rack: name, job }
}

pub fn State.report(edit self, rack_name: Name, item: Name, technician: Name, report: Report) {
  spec before = (old self).jobs_in(rack_name)
  claim succeeds
    == (position(before, item) is some(at) and may_report(before[at], technician, report))
  claim if succeeds and position(before, item) is some(at) {
    @only_status_changed(old self, rack_name, at)
      and is_as_reported(@jobs_in(rack_name)[at], technician, report)
  }

  claim if fails { identical(self, old self) }
  claim if (old self).is_valid() { @is_valid() }

  @edit_job(rack_name, item, (rack, at) => rack.report(at, technician, report))
}

pub fn State.recall(edit self, rack_name: Name, item: Name, holder: Name) {
  spec before = (old self).jobs_in(rack_name)
  claim succeeds == (position(before, item) is some(at) and is_held_by(before[at], holder))
  claim if succeeds and position(before, item) is some(at) {
    @only_status_changed(old self, rack_name, at) and @jobs_in(rack_name)[at].status is :waiting
  }

  // However late it comes, nobody else loses their job.
  claim every technician: Name {
    if technician != holder { @is_free(technician) == (old self).is_free(technician) }
  }

  claim if fails { identical(self, old self) }
  claim if (old self).is_valid() { @is_valid() }

  @edit_job(rack_name, item, (rack, at) => rack.recall(at, holder))
}

pub fn State.park(edit self, rack_name: Name, item: Name, member: Member, reason: Name) {
  spec before = (old self).jobs_in(rack_name)
  claim succeeds == (position(before, item) is some(at) and may_park(before[at], member))
  claim if succeeds and position(before, item) is some(at) {
    @only_status_changed(old self, rack_name, at)
      and is_parked_as(@jobs_in(rack_name)[at], member.name, reason)
  }

  claim if fails { identical(self, old self) }
  claim if (old self).is_valid() { @is_valid() }

  @edit_job(rack_name, item, (rack, at) => rack.park(at, member, reason))
}

pub fn State.unpark(edit self, rack_name: Name, item: Name, member: Member) {
  spec before = (old self).jobs_in(rack_name)
  claim succeeds == (position(before, item) is some(at) and may_unpark(before[at], member))
  claim if succeeds and position(before, item) is some(at) {
    @only_status_changed(old self, rack_name, at) and @jobs_in(rack_name)[at].status is :waiting
  }

  claim if fails { identical(self, old self) }
  claim if (old self).is_valid() { @is_valid() }

  @edit_job(rack_name, item, (rack, at) => rack.unpark(at, member))
}

pub fn State.remove(edit self, rack_name: Name, item: Name) {
  spec before = (old self).jobs_in(rack_name)
  claim succeeds == (position(before, item) is some(at) and not is_held(before[at]))
  claim if succeeds and position(before, item) is some(at) {
    @jobs_in(rack_name) == before[..at] + before[at + 1..]
  }

  claim if succeeds { @is_kept_just_if_in_use(rack_name) }
  claim @keeps_pauses(old self)
  claim @differs_only_in(old self, rack_name) and @next_place == old @next_place
  claim if fails { identical(self, old self) }
  claim if (old self).is_valid() { @is_valid() }

  @edit_job(rack_name, item, (rack, at) => rack.remove(at))
}

pub fn State.pause(edit self, rack_name: Name, stop: Stop) {
  claim succeeds == (old self).has_rack(rack_name)
  claim if succeeds {
    only_pause_set((old self).pauses_in(rack_name), @pauses_in(rack_name), stop)
      and only_offers_ended((old self).jobs_in(rack_name), @jobs_in(rack_name))
  }

  claim @differs_only_in(old self, rack_name) and @next_place == old @next_place
  claim if fails { identical(self, old self) }
  claim if (old self).is_valid() { @is_valid() }

  @edit_rack(rack_name, rack => rack.pause(stop))
}

// Ends this lead's pause.
pub fn State.resume(edit self, rack_name: Name, lead: Name) {
  claim succeeds == is_paused_by((old self).pauses_in(rack_name), lead)
  claim only_pause_ended((old self).pauses_in(rack_name), @pauses_in(rack_name), lead)
  claim @jobs_in(rack_name) == (old self).jobs_in(rack_name)
  claim if succeeds { @is_kept_just_if_in_use(rack_name) }
  claim @differs_only_in(old self, rack_name) and @next_place == old @next_place
  claim if fails { identical(self, old self) }
  claim if (old self).is_valid() { @is_valid() }

  @edit_rack(rack_name, rack => rack.resume(lead))
}

// Gives `apply` the rack and the item's position in it.
fn State.edit_job(
  edit self,
  rack_name: Name,
  item: Name,
  apply: fn(edit Rack, Size) fails Refusal,
) {
  @edit_rack(rack_name, rack => apply(edit rack, rack.position_of(item)))
}

// A rack that's left with neither an item nor a pause is forgotten.
fn State.edit_rack(edit self, rack_name: Name, apply: fn(edit Rack) fails Refusal) {
  var rack = @rack(rack_name)
  apply(edit rack)
  if rack.jobs.is_empty() and rack.pauses.is_empty() {
    @racks.remove(rack_name)
  } else {
    @racks.put(rack_name, rack)
  }
}

// A change holds a copy of each rack that it edits, so it only ends lapsed offers in this many.
// That many full racks fit in what a request may use when 32 MB of memory is nearly full.
const batch_size = 8

pub type Batch = List<Name> where it.size <= batch_size

// Returns all such racks, or else a full batch of them.
pub fn State.racks_with_lapsed_offers(self, window: OfferWindow) -> Batch {
  claim if result.size < batch_size {
    every name: Name {
      every job in @jobs_in(name) {
        if is_lapsed(job, window) { result.has(name) }
      }
    }
  }

  too_old = @racks_with_offers_through(window.cutoff, batch_size)
  too_old + @racks_with_offers_after(window.now, batch_size - too_old.size)
}

fn State.racks_with_offers_through(self, time: Moment, limit: Size) -> List<Name> {
  claim result.size <= limit
  claim every name: Name, at: Moment {
    if @racks.row(name) is some(rack) and is_oldest_offer(rack, at) and at <= time {
      result.has(name) or result.size == limit
    }
  }

  @racks.all_by(it => it.oldest_offer).through(time).limit(limit).keys()
}

fn State.racks_with_offers_after(self, time: Moment, limit: Size) -> List<Name> {
  claim result.size <= limit
  claim every name: Name, at: Moment {
    if @racks.row(name) is some(rack) and is_newest_offer(rack, at) and at > time {
      result.has(name) or result.size == limit
    }
  }

  @racks.all_by(it => it.newest_offer).after(time).limit(limit).keys()
}

pub fn State.end_lapsed_offers(edit self, names: Batch, window: OfferWindow) {
  // No lapsed offer is missed in those racks, and nothing else changes.
  claim every name: Name {
    if names.has(name) {
      only_lapsed_offers_ended((old self).jobs_in(name), @jobs_in(name), window)
    } else {
      @jobs_in(name) == (old self).jobs_in(name)
    }
  }

  claim @next_place == old @next_place and @keeps_pauses(old self)
  claim if (old self).is_valid() { @is_valid() }

  for done, name in names {
    invariant every each: Name {
      if names[..done].has(each) {
        only_lapsed_offers_ended((old self).jobs_in(each), @jobs_in(each), window)
      } else {
        @jobs_in(each) == (old self).jobs_in(each)
      }
    }

    invariant @keeps_pauses(old self)

    // An update would save the rack even if it changed nothing.
    if @racks.read(name, rack => rack.has_lapsed_offer(window)) == true {
      _ = @racks.update(name, rack => rack.end_lapsed_offers(window))
    }
  }
}

pub type Lapses = all_ended | backlog(Batch)

// If there may be too many for one change, this changes nothing, and returns the first batch.
pub fn State.end_all_lapsed_offers(edit self, window: OfferWindow) -> Lapses {
  claim if result is :all_ended {
    every name: Name {
      only_lapsed_offers_ended((old self).jobs_in(name), @jobs_in(name), window)
    }
  } else {
    identical(self, old self)
  }

  claim @next_place == old @next_place and @keeps_pauses(old self)
  claim if (old self).is_valid() { @is_valid() }

  names = @racks_with_lapsed_offers(window)
  if names.size == batch_size { return :backlog(names) }
  @end_lapsed_offers(names, window)
  :all_ended
}

// ## The claims' terms
// Like those in rack.stet, these call none of the code that they check, and use no index.

spec fn State.jobs_in(self, rack_name: Name) -> [Job] {
  if @racks.row(rack_name) is some(rack) { rack.jobs } else { [] }
}

spec fn State.pauses_in(self, rack_name: Name) -> [Stop] {
  if @racks.row(rack_name) is some(rack) { rack.pauses } else { [] }
}

spec fn State.has_rack(self, rack_name: Name) -> Bool { @racks.row(rack_name) is not none }

spec fn State.is_kept_just_if_in_use(self, rack_name: Name) -> Bool {
  @has_rack(rack_name) == (@jobs_in(rack_name).size > 0 or @pauses_in(rack_name).size > 0)
}

spec fn State.may_offer(self, rack_name: Name, job: Job) -> Bool {
  @pauses_in(rack_name).is_empty() and is_safe_to_offer(@jobs_in(rack_name), job)
}

spec fn State.is_valid(self) -> Bool {
  @has_distinct_names() and @is_one_line() and @has_one_job_each()
}

pub proof fn new_state_is_valid() { claim State {}.is_valid() }

spec fn State.has_distinct_names(self) -> Bool {
  every rack: Name {
    every i, one in @jobs_in(rack) {
      every j, other in @jobs_in(rack) {
        if i != j { one.item.name != other.item.name }
      }
    }
  }
}

// Each rack is in the order of its places, no place is in two racks, and the next one is last.
spec fn State.is_one_line(self) -> Bool {
  every rack: Name {
    every i, one in @jobs_in(rack) {
      one.place < @next_place
        and every j, other in @jobs_in(rack) {
          if i < j { one.place < other.place }
        }
        and every other_rack: Name {
          every other in @jobs_in(other_rack) {
            if other_rack != rack { other.place != one.place }
          }
        }
    }
  }
}

// No technician holds two jobs, whether in one rack or in two.
spec fn State.has_one_job_each(self) -> Bool {
  every technician: Name, rack: Name, other_rack: Name {
    every i, one in @jobs_in(rack) {
      every j, other in @jobs_in(other_rack) {
        if is_held_by(one, technician) and is_held_by(other, technician) {
          rack == other_rack and i == j
        }
      }
    }
  }
}

// A job that was already in its rack keeps its place. Any other joins the end of the line.
spec fn State.keeps_places(self, before: State) -> Bool {
  every rack: Name {
    every job in @jobs_in(rack) {
      if any was in before.jobs_in(rack) { was.item.name == job.item.name } {
        any was in before.jobs_in(rack) {
          was.item.name == job.item.name and was.place == job.place
        }
      } else {
        job.place >= before.next_place
      }
    }
  }
}

// An item that was already in its rack keeps its span and weight.
spec fn State.keeps_figures(self, before: State) -> Bool {
  every rack: Name {
    every job in @jobs_in(rack) {
      if any was in before.jobs_in(rack) { was.item.name == job.item.name } {
        any was in before.jobs_in(rack) { was.item == job.item and was.place == job.place }
      }
    }
  }
}

// At most one item has a new span or weight. Nothing else has changed, but that offers have lapsed.
spec fn State.only_corrects_one_item(self, before: State) -> Bool {
  @next_place == before.next_place and @keeps_pauses(before) and every rack: Name {
    @jobs_in(rack).size == before.jobs_in(rack).size and every i, was in before.jobs_in(rack) {
      job = @jobs_in(rack)[i]
      job.item.name == was.item.name
        and job.place == was.place
        and (job.status == was.status or (was.status is :offered(_, _) and job.status is :waiting))
        and (job.item == was.item or @keeps_other_items(before, rack, i))
    }
  }
}

spec fn State.keeps_other_items(self, before: State, rack_name: Name, at: Int) -> Bool {
  every rack: Name {
    every i, was in before.jobs_in(rack) {
      if rack != rack_name or i != at { @jobs_in(rack).get(i)?.item == was.item }
    }
  }
}

// Nobody comes to hold a job that was parked. In a rack that was or is paused, a job is only held
// if the same technician had already accepted it.
spec fn State.starts_no_stopped_job(self, before: State) -> Bool {
  every rack: Name {
    every job in @jobs_in(rack) {
      if is_held(job) {
        any was in before.jobs_in(rack) {
          was.item.name == job.item.name
            and if before.pauses_in(rack).is_empty() and @pauses_in(rack).is_empty() {
              was.status is not :parked(_)
            } else {
              was.status is :accepted(_) and was.status == job.status
            }
        }
      }
    }
  }
}

// A job that's held has every unit that it had before. So its span covers each one that its holder
// was given, and whatever is apart from that span is apart from those too.
spec fn State.keeps_held_units(self, before: State) -> Bool {
  every rack: Name {
    every job in @jobs_in(rack) {
      every was in before.jobs_in(rack) {
        if is_held(job) and was.item.name == job.item.name { covers(job.item, was.item) }
      }
    }
  }
}

spec fn State.is_free(self, technician: Name) -> Bool {
  every rack: Name {
    every job in @jobs_in(rack) { not is_held_by(job, technician) }
  }
}

spec fn State.has_nothing_to_offer(self) -> Bool {
  every rack: Name {
    every job in @jobs_in(rack) { not @may_offer(rack, job) }
  }
}

spec fn State.has_nothing_to_offer_before(self, place: Int) -> Bool {
  every rack: Name {
    every job in @jobs_in(rack) {
      if job.place < place { not @may_offer(rack, job) }
    }
  }
}

spec fn position(jobs: [Job], item: Name) -> Int? { jobs.find_where(job => job.item.name == item) }

spec fn State.differs_only_in(self, before: State, rack_name: Name) -> Bool {
  every other: Name {
    if other != rack_name {
      @jobs_in(other) == before.jobs_in(other) and @pauses_in(other) == before.pauses_in(other)
    }
  }
}

spec fn State.keeps_pauses(self, before: State) -> Bool {
  every rack: Name { @pauses_in(rack) == before.pauses_in(rack) }
}

// Nothing in any rack has changed but the status of this one job.
spec fn State.only_status_changed(self, before: State, rack_name: Name, at: Int) -> Bool {
  @differs_only_in(before, rack_name)
    and only_status_changed(before.jobs_in(rack_name), @jobs_in(rack_name), at)
    and @next_place == before.next_place
    and @keeps_pauses(before)
}

// The items fit in the rack, each could be added by itself, and no two have the same name.
spec fn may_add_all(jobs: [Job], items: [Item]) -> Bool {
  jobs.size + items.size <= 200 and every i, item in items {
    may_add(jobs, item) and every j in 0..i { items[j].name != item.name }
  }
}

// `after` is `before`, and then the items, which wait at the places from `first_place` on.
spec fn is_extended(before: [Job], after: [Job], items: [Item], first_place: Int) -> Bool {
  after.size == before.size + items.size and every i, job in after {
    if i < before.size {
      job == before[i]
    } else {
      job.item == items[i - before.size]
        and job.place == first_place + i - before.size
        and job.status is :waiting
    }
  }
}
