// Finds the racks whose offers have lapsed, and ends those offers a batch of racks at a time.
part of state

// A change holds a copy of each rack that it edits, so it only ends lapsed offers in this many.
// That many full racks fit in what a request may use when 32 MB of memory is nearly full.
const batch_size = 8

pub type Batch = List<Name> where it.size <= batch_size

// Returns all such racks, or else a full batch of them.
pub fn State.racks_with_lapsed_offers(self, window: OfferWindow) -> Batch {
  claim if result.size < batch_size {
    every name: Name {
      every job in @jobs_in(name) {
        if is_lapsed(job, window) { result.has(name) }
      }
    }
  }

  too_old = @racks_with_offers_through(window.cutoff, batch_size)
  too_old + @racks_with_offers_after(window.now, batch_size - too_old.size)
}

fn State.racks_with_offers_through(self, time: Moment, limit: Size) -> List<Name> {
  claim result.size <= limit
  claim every name: Name, at: Moment {
    if @racks.row(name) is some(rack) and is_oldest_offer(rack, at) and at <= time {
      result.has(name) or result.size == limit
    }
  }

  @racks.all_by(it => it.oldest_offer).through(time).limit(limit).keys()
}

fn State.racks_with_offers_after(self, time: Moment, limit: Size) -> List<Name> {
  claim result.size <= limit
  claim every name: Name, at: Moment {
    if @racks.row(name) is some(rack) and is_newest_offer(rack, at) and at > time {
      result.has(name) or result.size == limit
    }
  }

  @racks.all_by(it => it.newest_offer).after(time).limit(limit).keys()
}

pub fn State.end_lapsed_offers(edit self, names: Batch, window: OfferWindow) {
  // No lapsed offer is missed in those racks, and nothing else changes.
  claim every name: Name {
    if names.has(name) {
      only_lapsed_offers_ended((old self).jobs_in(name), @jobs_in(name), window)
    } else {
      @jobs_in(name) == (old self).jobs_in(name)
    }
  }

  claim @next_place == old @next_place and @keeps_pauses(old self)
  claim if (old self).is_valid() { @is_valid() }

  for done, name in names {
    invariant every each: Name {
      if names[..done].has(each) {
        only_lapsed_offers_ended((old self).jobs_in(each), @jobs_in(each), window)
      } else {
        @jobs_in(each) == (old self).jobs_in(each)
      }
    }

    invariant @keeps_pauses(old self)

    // An update would save the rack even if it changed nothing.
    if @racks.read(name, rack => rack.has_lapsed_offer(window)) == true {
      _ = @racks.update(name, rack => rack.end_lapsed_offers(window))
    }
  }
}

pub type Lapses = all_ended | backlog(Batch)

// If there may be too many for one change, this changes nothing, and returns the first batch.
pub fn State.end_all_lapsed_offers(edit self, window: OfferWindow) -> Lapses {
  claim if result is :all_ended {
    every name: Name {
      only_lapsed_offers_ended((old self).jobs_in(name), @jobs_in(name), window)
    }
  } else {
    identical(self, old self)
  }

  claim @next_place == old @next_place and @keeps_pauses(old self)
  claim if (old self).is_valid() { @is_valid() }

  names = @racks_with_lapsed_offers(window)
  if names.size == batch_size { return :backlog(names) }
  @end_lapsed_offers(names, window)
  :all_ended
}
