// The indexes by which a rack is found without looking at the others.
part of state

data RackIndexes {
  available: store.Index<Int>,        // The place in line of the rack's first available job.
  holder: store.Index<Name>,          // Each technician who holds one of its jobs.
  oldest_offer: store.Index<Moment>,  // When the first of its unaccepted offers was made.
  newest_offer: store.Index<Moment>,  // When the last of them was.
  has_holdup: store.Index<Bool>,      // Only a rack that's paused or has a parked job is listed.
}

RackIndexes is store.Indexes<Name, Rack> {
  fn add_keys(edit self, _name: Name, rack: Rack) {
    claim every time: Moment {
      if is_oldest_offer(rack, time) { @oldest_offer.has(time) }
    }

    claim every time: Moment {
      if is_newest_offer(rack, time) { @newest_offer.has(time) }
    }

    if rack.first_available() is some(at) { @available.add(rack.jobs[at].place) }

    add_holders(edit @holder, rack.jobs)
    if rack.oldest_offer() is some(time) { @oldest_offer.add(time) }
    if rack.newest_offer() is some(time) { @newest_offer.add(time) }
    if rack.has_holdup() { @has_holdup.add(true) }
  }
}

// These are opaque because the proofs about the two indexes get lost if they look inside a rack.
spec fn is_oldest_offer(rack: Rack, time: Moment) -> Bool {
  opaque
  rack.oldest_offer() == time
}

spec fn is_newest_offer(rack: Rack, time: Moment) -> Bool {
  opaque
  rack.newest_offer() == time
}

// This is a function of its own because a proof can't follow `all_by` if `add_keys` has a loop.
fn add_holders(edit index: store.Index<Name>, jobs: [Job]) {
  claim every name: Name {
    index.has(name) == ((old index).has(name) or any job in jobs { is_held_by(job, name) })
  }

  for job in jobs {
    // The store refuses any change that would give a technician jobs in two racks.
    if job.holder() is some(technician) { index.add_unique(technician) }
  }
}
