// How a rack is saved, and how one that an earlier release saved is read.
part of rack

pub Rack is store.Row {
  version = 2

  fn upgrade(take old: RackV1) -> Rack {
    Rack { jobs: old.jobs, pauses: if old.paused is some(pause) { [pause] } else { [] } }
  }
}

// A rack as it was saved when it had room for only one pause. It repeats the claims that Rack had
// then, because the store tests an old rack against them as it loads one, and `upgrade` needs them
// to prove Rack's.
//
// Don't edit this type or its claims, even if Rack's change, since they describe data that's
// already on disk. `stet check` compares them, and the terms that they use, with the copy in
// saved/.
type RackV1 { jobs: List<Job> = [], paused: Stop? = none } where jobs.size <= max_jobs
  claim every upper in @jobs {
    every lower in @jobs {
      if is_held(upper) { not is_missing_under(lower, upper) }
    }
  }

  claim every i, one in @jobs {
    every j, other in @jobs {
      if i != j and is_held(one) and is_held(other) { are_apart(one, other) }
    }
  }

  claim @paused is none or every job in @jobs { job.status is not :offered(_, _) }

pub RackV1 is store.Row
