// The terms that the state's claims are written in. They call none of the code that they check, and
// use no index.
part of state

spec fn State.jobs_in(self, rack_name: Name) -> [Job] {
  if @racks.row(rack_name) is some(rack) { rack.jobs } else { [] }
}

spec fn State.pauses_in(self, rack_name: Name) -> [Stop] {
  if @racks.row(rack_name) is some(rack) { rack.pauses } else { [] }
}

spec fn State.has_rack(self, rack_name: Name) -> Bool { @racks.row(rack_name) is not none }

// ## The rules for every change

spec fn State.is_valid(self) -> Bool {
  @has_distinct_names() and @is_one_line() and @has_one_job_each()
}

pub proof fn new_state_is_valid() { claim State {}.is_valid() }

spec fn State.has_distinct_names(self) -> Bool {
  every rack: Name {
    every i, one in @jobs_in(rack) {
      every j, other in @jobs_in(rack) {
        if i != j { one.item.name != other.item.name }
      }
    }
  }
}

// Each rack is in the order of its places, no place is in two racks, and the next one is last.
spec fn State.is_one_line(self) -> Bool {
  every rack: Name {
    every i, one in @jobs_in(rack) {
      one.place < @next_place
        and every j, other in @jobs_in(rack) {
          if i < j { one.place < other.place }
        }
        and every other_rack: Name {
          every other in @jobs_in(other_rack) {
            if other_rack != rack { other.place != one.place }
          }
        }
    }
  }
}

// No technician holds two jobs, whether in one rack or in two.
spec fn State.has_one_job_each(self) -> Bool {
  every technician: Name, rack: Name, other_rack: Name {
    every i, one in @jobs_in(rack) {
      every j, other in @jobs_in(other_rack) {
        if is_held_by(one, technician) and is_held_by(other, technician) {
          rack == other_rack and i == j
        }
      }
    }
  }
}

// A job that was already in its rack keeps its place. Any other joins the end of the line.
spec fn State.keeps_places(self, before: State) -> Bool {
  every rack: Name {
    every job in @jobs_in(rack) {
      if any was in before.jobs_in(rack) { was.item.name == job.item.name } {
        any was in before.jobs_in(rack) {
          was.item.name == job.item.name and was.place == job.place
        }
      } else {
        job.place >= before.next_place
      }
    }
  }
}

// An item that was already in its rack keeps its span and weight.
spec fn State.keeps_figures(self, before: State) -> Bool {
  every rack: Name {
    every job in @jobs_in(rack) {
      if any was in before.jobs_in(rack) { was.item.name == job.item.name } {
        any was in before.jobs_in(rack) { was.item == job.item and was.place == job.place }
      }
    }
  }
}

// At most one item has a new span or weight. Nothing else has changed, but that offers have lapsed.
spec fn State.only_corrects_one_item(self, before: State) -> Bool {
  @next_place == before.next_place and @keeps_pauses(before) and every rack: Name {
    @jobs_in(rack).size == before.jobs_in(rack).size and every i, was in before.jobs_in(rack) {
      job = @jobs_in(rack)[i]
      job.item.name == was.item.name
        and job.place == was.place
        and (job.status == was.status or (was.status is :offered(_, _) and job.status is :waiting))
        and (job.item == was.item or @keeps_other_items(before, rack, i))
    }
  }
}

spec fn State.keeps_other_items(self, before: State, rack_name: Name, at: Int) -> Bool {
  every rack: Name {
    every i, was in before.jobs_in(rack) {
      if rack != rack_name or i != at { @jobs_in(rack).get(i)?.item == was.item }
    }
  }
}

// Nobody comes to hold a job that was parked. In a rack that was or is paused, a job is only held
// if the same technician had already accepted it.
spec fn State.starts_no_stopped_job(self, before: State) -> Bool {
  every rack: Name {
    every job in @jobs_in(rack) {
      if is_held(job) {
        any was in before.jobs_in(rack) {
          was.item.name == job.item.name
            and if before.pauses_in(rack).is_empty() and @pauses_in(rack).is_empty() {
              was.status is not :parked(_)
            } else {
              was.status is :accepted(_) and was.status == job.status
            }
        }
      }
    }
  }
}

// A job that's held has every unit that it had before. So its span covers each one that its holder
// was given, and whatever is apart from that span is apart from those too.
spec fn State.keeps_held_units(self, before: State) -> Bool {
  every rack: Name {
    every job in @jobs_in(rack) {
      every was in before.jobs_in(rack) {
        if is_held(job) and was.item.name == job.item.name { covers(job.item, was.item) }
      }
    }
  }
}

// ## What one read or command does

spec fn State.is_kept_just_if_in_use(self, rack_name: Name) -> Bool {
  @has_rack(rack_name) == (@jobs_in(rack_name).size > 0 or @pauses_in(rack_name).size > 0)
}

spec fn State.may_offer(self, rack_name: Name, job: Job) -> Bool {
  @pauses_in(rack_name).is_empty() and is_safe_to_offer(@jobs_in(rack_name), job)
}

spec fn State.is_free(self, technician: Name) -> Bool {
  every rack: Name {
    every job in @jobs_in(rack) { not is_held_by(job, technician) }
  }
}

spec fn State.has_nothing_to_offer(self) -> Bool {
  every rack: Name {
    every job in @jobs_in(rack) { not @may_offer(rack, job) }
  }
}

spec fn State.has_nothing_to_offer_before(self, place: Int) -> Bool {
  every rack: Name {
    every job in @jobs_in(rack) {
      if job.place < place { not @may_offer(rack, job) }
    }
  }
}

spec fn position(jobs: [Job], item: Name) -> Int? { jobs.find_where(job => job.item.name == item) }

spec fn State.differs_only_in(self, before: State, rack_name: Name) -> Bool {
  every other: Name {
    if other != rack_name {
      @jobs_in(other) == before.jobs_in(other) and @pauses_in(other) == before.pauses_in(other)
    }
  }
}

spec fn State.keeps_pauses(self, before: State) -> Bool {
  every rack: Name { @pauses_in(rack) == before.pauses_in(rack) }
}

// What a command on one rack leaves as it was: every other rack, the end of the line and the
// state's validity. If it's refused, that's everything.
spec fn State.keeps_the_rest(self, before: State, rack_name: Name, is_refused: Bool) -> Bool {
  @differs_only_in(before, rack_name)
    and @next_place == before.next_place
    and (@is_valid() or not before.is_valid())
    and (identical(self, before) or not is_refused)
}

// Nothing in any rack has changed but the status of this one job.
spec fn State.only_status_changed(self, before: State, rack_name: Name, at: Int) -> Bool {
  @differs_only_in(before, rack_name)
    and only_status_changed(before.jobs_in(rack_name), @jobs_in(rack_name), at)
    and @next_place == before.next_place
    and @keeps_pauses(before)
}

// The items fit in the rack, each could be added by itself, and no two have the same name.
spec fn may_add_all(jobs: [Job], items: [Item]) -> Bool {
  jobs.size + items.size <= 200 and every i, item in items {
    may_add(jobs, item) and every j in 0..i { items[j].name != item.name }
  }
}

// `after` is `before`, and then the items, which wait at the places from `first_place` on.
spec fn is_extended(before: [Job], after: [Job], items: [Item], first_place: Int) -> Bool {
  after.size == before.size + items.size and every i, job in after {
    if i < before.size {
      job == before[i]
    } else {
      job.item == items[i - before.size]
        and job.place == first_place + i - before.size
        and job.status is :waiting
    }
  }
}
