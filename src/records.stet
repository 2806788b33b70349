// The ways into the saved state. An offer that has lapsed is still recorded until a change ends it,
// so each way's name says whose lapsed offers it ends.
import error
import tasks
import server/rules
import server/saved_state
import ./gear { Name }
import ./job { OfferWindow }
import ./handheld_queue { Handhelds }
import ./state { Assignment, Batch, database, State }

const sweep_interval = 250ms

pub data Records { accept_within: Duration }

// Returns what `view` finds. It runs after the changes that are being saved, so that an offer which
// was accepted just in time isn't taken to have lapsed. If those can't be saved, it goes by what's
// on disk.
pub fn Records.read_ending_no_lapses<T: Copy + Owned, E: Copy + Owned>(
  self,
  view: pure fn(State, OfferWindow) -> T fails E uses nothing,
) -> T {
  database.change(
    rules.no_caller(),
    (state, tx) => view(state, @window_at(tx.now)),
  ) catch error.Error(_) {
    view(database.state(), @window_at(Clock.now()))
  }
}

// Saves a change to one rack, which never sees a lapsed offer there, however late the sweep is.
// `apply` is passed the rack's name, so that main.stet can claim that it changes that same rack.
pub fn Records.end_rack_lapses_then<E: Copy + Owned>(
  self,
  rack: Name,
  apply: pure fn(edit State, Name) fails E uses nothing,
) {
  @save((state, window) => {
    state.end_lapsed_offers([rack], window)
    apply(edit state, rack)
  })
}

type Attempt = done(Assignment?) | backlog(Batch)

// Saves what `State.assign` does. A lapsed offer in any rack may be for the job that's first in
// line, so the change that makes an offer has to find none left.
pub fn Records.end_all_lapses_then_assign(self, technician: Name, ahead: [Name]) -> Assignment? {
  claim if succeeds { Records.save never failed }

  loop {
    attempt = @save((state, window) => match state.end_all_lapsed_offers(window) {
      :all_ended => Attempt.done(state.assign(technician, ahead, window.now))
      :backlog(racks) => :backlog(racks)
    })

    match take attempt {
      :done(assignment) => return assignment
      :backlog(racks) => @end_batch_of_lapses(racks)
    }
  }
}

// Even if there are none, this returns only once the changes ahead of it have been saved.
pub fn Records.end_all_lapses(self) {
  claim if succeeds { Records.save never failed }

  while @save((state, window) => state.end_all_lapsed_offers(window)) is :backlog(racks) {
    @end_batch_of_lapses(racks)
  }
}

// Ends lapsed offers while no request does, so that a waiting handheld gets their jobs.
pub fn Records.sweep_lapses(self) {
  while tasks.sleep(sweep_interval) is :woke {
    if database.state().racks_with_lapsed_offers(@window_at(Clock.now())).is_empty() { continue }
    @end_all_lapses() catch failure { Log.line("can't end a lapsed offer yet: {failure}") }
  }
}

// A batch is picked a change ahead of this one, so that callers who come at once all pick the same
// racks, and only the first has to rewrite them.
fn Records.end_batch_of_lapses(self, racks: Batch) {
  @save((state, window) => state.end_lapsed_offers(racks, window))
}

// Every change above is made here. It runs `apply` on a draft of the state, and returns once its
// edits are on disk.
fn Records.save<T: Copy + Owned, E: Copy + Owned>(
  self,
  apply: pure fn(edit State, OfferWindow) -> T fails E uses nothing,
) -> T {
  claim if succeeds { saved_state.Database.change returned _ }

  value = database.change(rules.no_caller(), (state, tx) => apply(edit state, @window_at(tx.now)))
  if database.state().has_available_job() { Handhelds.wake_front() }
  value
}

fn Records.window_at(self, now: Moment) -> OfferWindow {
  OfferWindow { cutoff: now - @accept_within, now }
}
