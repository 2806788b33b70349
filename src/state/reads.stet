// What can be asked of the state. A job that's *recorded* as held may be an offer that has lapsed,
// and that no change has ended yet. A read `as_of` a window takes such a job to be waiting.
part of state

pub fn State.jobs_as_of(self, name: Name, window: OfferWindow) -> List<Job> {
  claim succeeds == @has_rack(name)
  claim if succeeds { only_lapsed_offers_ended(@jobs_in(name), result, window) }

  @racks.read(name, recorded => recorded.view_as_of(window, rack => rack.jobs))
    else fail Refusal.no_such_rack
}

pub fn State.has_available_job(self) -> Bool {
  claim result == not @has_nothing_to_offer()

  @first_available_rack() is not none
}

// Returns the rack whose first available job has the lowest place.
fn State.first_available_rack(self) -> Name? {
  claim if result is none {
    every name: Name {
      if @racks.row(name) is some(rack) { rack.first_available() is none }
    }
  }

  claim if result is some(first) {
    @racks.row(first) is some(rack) and rack.first_available() is some(at) and every name: Name {
      if @racks.row(name) is some(other) and other.first_available() is some(other_at) {
        rack.jobs[at].place <= other.jobs[other_at].place
      }
    }
  }

  [name] = @racks.all_by(it => it.available).limit(1).keys() else return none
  name
}

pub fn State.has_recorded_job(self, technician: Name) -> Bool {
  claim result == not @is_free(technician)

  @racks.count_by(it => it.holder, technician) > 0
}

pub fn State.recorded_job_of(self, technician: Name) -> Assignment? {
  claim if result is some(held) {
    @jobs_in(held.rack).has(held.job) and is_held_by(held.job, technician)
  } else {
    @is_free(technician)
  }

  (name, rack) = try @racks.find(it => it.holder, technician)
  job = rack.job_held_by(technician) else panic("the index lists this technician")
  Assignment { rack: name, job }
}

pub fn State.held_job_as_of(self, technician: Name, window: OfferWindow) -> Assignment? {
  claim if result is some(held) {
    @jobs_in(held.rack).has(held.job)
      and is_held_by(held.job, technician)
      and not is_lapsed(held.job, window)
  } else if @is_valid() {
    every rack: Name {
      every job in @jobs_in(rack) { is_lapsed(job, window) or not is_held_by(job, technician) }
    }
  }

  (name, recorded) = try @racks.find(it => it.holder, technician)
  job = try recorded.view_as_of(window, rack => rack.job_held_by(technician))
  Assignment { rack: name, job }
}

// Returns every pause and parked job, in the order of the racks' names.
pub fn State.holdups_as_of(self, window: OfferWindow) -> List<Holdup> {
  @racks.all_with_key(it => it.has_holdup, true).keys().flat_map(name => {
    @racks.read(name, recorded => recorded.view_as_of(window, rack => rack.holdups(name)))
      else panic("the index lists this rack")
  })
}
