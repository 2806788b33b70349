// The changes that requests ask for. Each runs on a draft that's discarded if it fails, so it
// doesn't have to undo its earlier edits.
part of state

// Adds the items to a rack, which may be new, and puts them at the end of the line in this order.
pub fn State.plan(edit self, rack_name: Name, items: [Item]) {
  claim @differs_only_in(old self, rack_name) and @keeps_pauses(old self)
  claim succeeds == may_add_all((old self).jobs_in(rack_name), items)
  claim if succeeds {
    is_extended((old self).jobs_in(rack_name), @jobs_in(rack_name), items, old @next_place)
      and @next_place == old @next_place + items.size
  }

  claim if fails { identical(@racks, old @racks) }
  claim if (old self).is_valid() { @is_valid() }

  var rack = @racks.get(rack_name) else Rack.new()
  for done, item in items {
    invariant @next_place == old @next_place + done
    invariant rack.pauses == (old self).pauses_in(rack_name)
    invariant is_extended((old self).jobs_in(rack_name), rack.jobs, items[..done], old @next_place)
    invariant may_add_all((old self).jobs_in(rack_name), items[..done])

    rack.plan(item, @next_place)
    @next_place += 1
  }

  @racks.put(rack_name, rack)
}

// Gives the rack's item of that name a new span and weight.
pub fn State.correct(edit self, rack_name: Name, item: Item) {
  spec before = (old self).jobs_in(rack_name)
  claim succeeds == (position(before, item.name) is some(at) and may_correct(before, at, item))
  claim if succeeds and position(before, item.name) is some(at) {
    only_item_changed(before, @jobs_in(rack_name), at, item)
  }

  claim @keeps_the_rest(old self, rack_name, fails) and @keeps_pauses(old self)

  @edit_job(rack_name, item.name, (rack, at) => rack.correct(at, item))
}

// Offers the first available job in line, unless one of the technicians who are `ahead` still needs
// one. A technician who already holds a job gets that one again, so a handheld that has lost a
// reply can simply ask once more.
pub fn State.assign(edit self, technician: Name, ahead: [Name], now: Moment) -> Assignment? {
  spec is_their_turn = every other in ahead { not (old self).is_free(other) }
  spec is_new_offer =
    (old self).is_free(technician) and is_their_turn and not (old self).has_nothing_to_offer()

  // At their turn, a technician who is free gets the first job in the whole line that's safe to do.
  claim if is_new_offer and (old self).is_valid() {
    result is some(offer) and any at, job in (old self).jobs_in(offer.rack) {
      (old self).may_offer(offer.rack, job)
        and (old self).has_nothing_to_offer_before(job.place)
        and @only_status_changed(old self, offer.rack, at)
        and @jobs_in(offer.rack)[at] == offer.job
        and offer.job.status == :offered(technician, now)
    }
  }

  claim if not is_new_offer { identical(self, old self) }
  claim if result is some(held) {
    @jobs_in(held.rack).has(held.job) and is_held_by(held.job, technician)
  } else {
    @is_free(technician) and (@has_nothing_to_offer() or not is_their_turn)
  }

  claim if (old self).is_valid() { @is_valid() }

  if @recorded_job_of(technician) is some(held) { return held }
  if not ahead.all(other => @has_recorded_job(other)) { return none }

  name = try @first_available_rack()
  var rack = @racks.get(name) else panic("the index lists this rack")
  job = rack.offer_next(technician, now) else panic("the index says that a job is available")
  @racks.put(name, rack)
  Assignment { rack: name, job }
}

pub fn State.report(edit self, rack_name: Name, item: Name, technician: Name, report: Report) {
  spec before = (old self).jobs_in(rack_name)
  claim succeeds
    == (position(before, item) is some(at) and may_report(before[at], technician, report))
  claim if succeeds and position(before, item) is some(at) {
    @only_status_changed(old self, rack_name, at)
      and is_as_reported(@jobs_in(rack_name)[at], technician, report)
  }

  claim @keeps_the_rest(old self, rack_name, fails)

  @edit_job(rack_name, item, (rack, at) => rack.report(at, technician, report))
}

pub fn State.recall(edit self, rack_name: Name, item: Name, holder: Name) {
  spec before = (old self).jobs_in(rack_name)
  claim succeeds == (position(before, item) is some(at) and is_held_by(before[at], holder))
  claim if succeeds and position(before, item) is some(at) {
    @only_status_changed(old self, rack_name, at) and @jobs_in(rack_name)[at].status is :waiting
  }

  // However late it comes, nobody else loses their job.
  claim every technician: Name {
    if technician != holder { @is_free(technician) == (old self).is_free(technician) }
  }

  claim @keeps_the_rest(old self, rack_name, fails)

  @edit_job(rack_name, item, (rack, at) => rack.recall(at, holder))
}

pub fn State.park(edit self, rack_name: Name, item: Name, member: Member, reason: Name) {
  spec before = (old self).jobs_in(rack_name)
  claim succeeds == (position(before, item) is some(at) and may_park(before[at], member))
  claim if succeeds and position(before, item) is some(at) {
    @only_status_changed(old self, rack_name, at)
      and is_parked_as(@jobs_in(rack_name)[at], member.name, reason)
  }

  claim @keeps_the_rest(old self, rack_name, fails)

  @edit_job(rack_name, item, (rack, at) => rack.park(at, member, reason))
}

pub fn State.unpark(edit self, rack_name: Name, item: Name, member: Member) {
  spec before = (old self).jobs_in(rack_name)
  claim succeeds == (position(before, item) is some(at) and may_unpark(before[at], member))
  claim if succeeds and position(before, item) is some(at) {
    @only_status_changed(old self, rack_name, at) and @jobs_in(rack_name)[at].status is :waiting
  }

  claim @keeps_the_rest(old self, rack_name, fails)

  @edit_job(rack_name, item, (rack, at) => rack.unpark(at, member))
}

pub fn State.remove(edit self, rack_name: Name, item: Name) {
  spec before = (old self).jobs_in(rack_name)
  claim succeeds == (position(before, item) is some(at) and not is_held(before[at]))
  claim if succeeds and position(before, item) is some(at) {
    @jobs_in(rack_name) == before[..at] + before[at + 1..]
  }

  claim if succeeds { @is_kept_just_if_in_use(rack_name) }
  claim @keeps_the_rest(old self, rack_name, fails) and @keeps_pauses(old self)

  @edit_job(rack_name, item, (rack, at) => rack.remove(at))
}

pub fn State.pause(edit self, rack_name: Name, stop: Stop) {
  claim succeeds == (old self).has_rack(rack_name)
  claim if succeeds {
    only_pause_set((old self).pauses_in(rack_name), @pauses_in(rack_name), stop)
      and only_offers_ended((old self).jobs_in(rack_name), @jobs_in(rack_name))
  }

  claim @keeps_the_rest(old self, rack_name, fails)

  @edit_rack(rack_name, rack => rack.pause(stop))
}

// Ends this lead's pause.
pub fn State.resume(edit self, rack_name: Name, lead: Name) {
  claim succeeds == is_paused_by((old self).pauses_in(rack_name), lead)
  claim only_pause_ended((old self).pauses_in(rack_name), @pauses_in(rack_name), lead)
  claim @jobs_in(rack_name) == (old self).jobs_in(rack_name)
  claim if succeeds { @is_kept_just_if_in_use(rack_name) }
  claim @keeps_the_rest(old self, rack_name, fails)

  @edit_rack(rack_name, rack => rack.resume(lead))
}

// Gives `apply` the rack and the item's position in it.
fn State.edit_job(
  edit self,
  rack_name: Name,
  item: Name,
  apply: fn(edit Rack, Size) fails Refusal,
) {
  @edit_rack(rack_name, rack => apply(edit rack, rack.position_of(item)))
}

// A rack that's left with neither an item nor a pause is forgotten.
fn State.edit_rack(edit self, rack_name: Name, apply: fn(edit Rack) fails Refusal) {
  var rack = @rack(rack_name)
  apply(edit rack)
  if rack.jobs.is_empty() and rack.pauses.is_empty() {
    @racks.remove(rack_name)
  } else {
    @racks.put(rack_name, rack)
  }
}

fn State.rack(self, name: Name) -> Rack {
  claim succeeds == @has_rack(name)
  claim if succeeds {
    result.jobs == @jobs_in(name) and result.pauses == @pauses_in(name)
  }

  @racks.get(name) else fail Refusal.no_such_rack
}
