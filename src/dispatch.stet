// Makes the changes that connections ask for, and keeps handhelds in line for the next job.
import error
import tasks
import server/listener
import server/rules
import server/waiters
import ./gear { Name }
import ./job { OfferWindow }
import ./state { Assignment, Batch, database, State }

const sweep_interval = 250ms

// A handheld waits under two keys. All of them share this one, since anyone can do any job. The
// other is its technician's name, for a job that they get on another connection.
const any_job = "any job"  // No name has a space.

// The line isn't saved, since a restart closes every connection that's in it.
pub shared port Handhelds = Line { answer, wake }
pub type Line { waiting: waiters.Waiters = waiters.Waiters.new() }

pub fn Line.new() -> Line { Line {} }

fn Line.answer(edit self, query: waiters.Query, for_anyone: Size, own: Size) -> waiters.Reply {
  @waiting.answer(query, key => if key == any_job.bytes { for_anyone } else { own })
}

fn Line.wake(edit self, key: Str, turns: Size) { @waiting.wake(key, turns) }

// How many waiting handhelds may try for a job now. It's never more than one, because taking a job
// can block its neighbors, and whoever has waited longest has to get the first.
fn turns() -> Size {
  if database.state().has_available_job() { 1 } else { 0 }
}

// A technician's handhelds are told of the job that they hold one after another.
fn own_turns(technician: Name) -> Size {
  if database.state().holds_job(technician) { 1 } else { 0 }
}

pub data Dispatcher { accept_within: Duration }

fn Dispatcher.window_at(self, now: Moment) -> OfferWindow {
  OfferWindow { cutoff: now - @accept_within, now }
}

// Runs `apply` on a draft of the state, and returns once its edits are on disk.
fn Dispatcher.save<T: Copy + Owned, E: Copy + Owned>(
  self,
  apply: pure fn(edit State, OfferWindow) -> T fails E uses nothing,
) -> T {
  result = database.change(rules.no_caller(), (state, tx) => apply(edit state, @window_at(tx.now)))
  Handhelds.wake(any_job, turns())
  result
}

// Saves a change to one rack. That rack's lapsed offers are ended first, so no request acts on one,
// however late the sweep is.
pub fn Dispatcher.change<E: Copy + Owned>(
  self,
  rack: Name,
  apply: pure fn(edit State) fails E uses nothing,
) {
  @save((state, window) => {
    state.end_lapsed_offers([rack], window)
    apply(edit state)
  })
}

type Attempt<T: Owned> = done(T) | backlog(Batch)

// Like `change`, but the lapsed offers of every rack are ended first. If there are many, that takes
// a change for each batch. A batch is picked a change ahead, so that callers who come at once all
// pick the same one, and only the first has to rewrite it.
fn Dispatcher.change_line<T: Copy + Owned>(
  self,
  apply: pure fn(edit State, Moment) -> T uses nothing,
) -> T {
  loop {
    attempt = @save((state, window) => {
      if state.end_all_lapsed_offers(window) {
        Attempt<T>.done(apply(edit state, window.now))
      } else {
        :backlog(state.racks_with_lapsed_offers(window))
      }
    })

    match take attempt {
      :done(result) => return result
      :backlog(racks) => @save((state, window) => state.end_lapsed_offers(racks, window))
    }
  }
}

// Returns what `view` finds, and saves nothing, so the state may still have offers that have
// lapsed. It runs after the changes that are being saved, so that an offer which was accepted just
// in time isn't taken to have lapsed. If those can't be saved, it goes by what's on disk.
pub fn Dispatcher.read<T: Copy + Owned, E: Copy + Owned>(
  self,
  view: pure fn(State, OfferWindow) -> T fails E uses nothing,
) -> T {
  database.change(
    rules.no_caller(),
    (state, tx) => view(state, @window_at(tx.now)),
  ) catch error.Error(_) {
    view(database.state(), @window_at(Clock.now()))
  }
}

// Ends lapsed offers while no request does, so that a waiting handheld gets their jobs.
pub fn Dispatcher.sweep_offers(self) {
  while tasks.sleep(sweep_interval) is :woke {
    if database.state().racks_with_lapsed_offers(@window_at(Clock.now())).is_empty() { continue }
    @change_line((_, _) => {}) catch failure { Log.line("can't end a lapsed offer yet: {failure}") }
  }
}

// `wait_in_queue` can't pass on a failure, so a turn's failure comes out as its result.
type Turn = assigned(Assignment) | failed(error.Error)

// Returns the job that the technician holds, or else waits in line for one. Returns none if the
// time runs out or the server is stopping.
pub fn Dispatcher.next_job(
  self,
  edit connection: listener.Connection,
  technician: Name,
  timeout: Duration,
) -> Assignment? {
  if @read((state, window) => state.still_held_by(technician, window)) is some(held) { return held }

  // A lapsed job only gives anyone a turn once its offer has been ended.
  @change_line((_, _) => {})

  turn = try waiters.wait_in_queue(
    edit connection,
    [any_job, technician],
    timeout,
    waiters.WaitOptions { max_keys: 2 },
    query => Handhelds.answer(query, turns(), own_turns(technician)),
    key => @take_turn(technician, key == any_job.bytes),
  )
  match turn {
    :assigned(assignment) => assignment
    :failed(failure) => fail failure
  }
}

// Only the first in line may take a new job. Any other can just be told of one that it holds.
fn Dispatcher.take_turn(self, technician: Name, is_first_in_line: Bool) -> Turn? {
  assignment = @change_line((state, now) => {
    if is_first_in_line { state.assign(technician, now) } else { state.held_by(technician) }
  }) catch failure {
    return :failed(failure)
  }

  Handhelds.wake(technician, own_turns(technician))
  :assigned(try assignment)
}
