// Makes the changes that connections ask for, and gives each handheld in line its turn.
import error
import tasks
import server/listener
import server/rules
import server/saved_state
import server/waiters
import ./gear { Name }
import ./job { OfferWindow }
import ./line { Handhelds, Ticket }
import ./state { Assignment, Batch, database, State }

const sweep_interval = 250ms
const overtime = 50ms

pub data Dispatcher { accept_within: Duration }

fn Dispatcher.window_at(self, now: Moment) -> OfferWindow {
  OfferWindow { cutoff: now - @accept_within, now }
}

// Runs `apply` on a draft of the state, and returns once its edits are on disk.
fn Dispatcher.save<T: Copy + Owned, E: Copy + Owned>(
  self,
  apply: pure fn(edit State, OfferWindow) -> T fails E uses nothing,
) -> T {
  claim if succeeds { saved_state.Database.change returned _ }

  value = database.change(rules.no_caller(), (state, tx) => apply(edit state, @window_at(tx.now)))
  if database.state().has_available_job() { Handhelds.wake_front() }
  value
}

// Saves a change to one rack. That rack's lapsed offers are ended first, so no request acts on one,
// however late the sweep is.
pub fn Dispatcher.change<E: Copy + Owned>(
  self,
  rack: Name,
  apply: pure fn(edit State) fails E uses nothing,
) {
  @save((state, window) => {
    state.end_lapsed_offers([rack], window)
    apply(edit state)
  })
}

type Attempt<T: Owned> = done(T) | backlog(Batch)

// Like `change`, but the lapsed offers of every rack are ended first. If there are many, that takes
// a change for each batch. A batch is picked a change ahead, so that callers who come at once all
// pick the same one, and only the first has to rewrite it.
fn Dispatcher.change_line<T: Copy + Owned>(
  self,
  apply: pure fn(edit State, Moment) -> T uses nothing,
) -> T {
  loop {
    attempt = @save((state, window) => {
      if state.end_all_lapsed_offers(window) {
        Attempt<T>.done(apply(edit state, window.now))
      } else {
        :backlog(state.racks_with_lapsed_offers(window))
      }
    })

    match take attempt {
      :done(result) => return result
      :backlog(racks) => @save((state, window) => state.end_lapsed_offers(racks, window))
    }
  }
}

// Returns what `view` finds, and saves nothing, so the state may still have offers that have
// lapsed. It runs after the changes that are being saved, so that an offer which was accepted just
// in time isn't taken to have lapsed. If those can't be saved, it goes by what's on disk.
pub fn Dispatcher.read<T: Copy + Owned, E: Copy + Owned>(
  self,
  view: pure fn(State, OfferWindow) -> T fails E uses nothing,
) -> T {
  database.change(
    rules.no_caller(),
    (state, tx) => view(state, @window_at(tx.now)),
  ) catch error.Error(_) {
    view(database.state(), @window_at(Clock.now()))
  }
}

// Ends lapsed offers while no request does, so that a waiting handheld gets their jobs.
pub fn Dispatcher.sweep_offers(self) {
  while tasks.sleep(sweep_interval) is :woke {
    if database.state().racks_with_lapsed_offers(@window_at(Clock.now())).is_empty() { continue }
    @change_line((_, _) => {}) catch failure { Log.line("can't end a lapsed offer yet: {failure}") }
  }
}

// `wait_in_queue` can't pass on a failure, so a turn's failure comes out as its result.
type Turn = assigned(Assignment) | failed(error.Error)

// Returns the job that the technician holds, or else waits in line for one. Returns none if the
// time runs out or the server is stopping.
pub fn Dispatcher.next_job(
  self,
  edit connection: listener.Connection,
  technician: Name,
  timeout: Duration,
) -> Assignment? {
  // A handheld that isn't reading its replies mustn't hold up the line while they're sent.
  connection.flush()

  // This comes before any wait for the disk, in which a later handheld could pass.
  ticket = Handhelds.join(technician)
  if @try_for_job(technician, ticket) is some(assignment) { return assignment }

  var time = timeout
  loop {
    turn = waiters.wait_in_queue(
      edit connection,
      [line.key_of(ticket.number)],
      time,
      waiters.WaitOptions { serve_half_closed: timeout == 0s },
      query => Handhelds.answer(query, has_turn(technician, ticket)),
      _ => @take_turn(technician, ticket),
    )
    match turn {
      some(:assigned(assignment)) => return assignment
      some(:failed(failure)) => fail failure
      // Its time is up, but those ahead are still taking jobs, and may leave one over.
      none if database.state().has_available_job() and not listener.is_stopping() => time = overtime
      none => return none
    }
  }
}

// Whether the technician has a job to be told of, or may try for one that's available.
fn has_turn(technician: Name, ticket: Ticket) -> Bool {
  state = database.state()
  state.holds_job(technician)
    or (state.has_available_job() and Handhelds.ahead_of(ticket.number) is not none)
}

fn Dispatcher.take_turn(self, technician: Name, ticket: Ticket) -> Turn? {
  assignment = @try_for_job(technician, ticket) catch failure { return :failed(failure) }
  :assigned(try assignment)
}

// Several handhelds may try at once, and in any order, since `assign` lets none of them pass
// another.
fn Dispatcher.try_for_job(self, technician: Name, ticket: Ticket) -> Assignment? {
  claim before State.held_by(_, name) { name == technician }
  claim before State.assign(_, name, others, _) {
    name == technician
      and any Handhelds.ahead_of(number) returned listed {
        number == ticket.number and listed is some(names) and names == others
      }
  }

  // A holder is answered by a read, which works even if the disk is full.
  if database.state().holds_job(technician) {
    held = @read((state, window) => state.still_held_by(technician, window))
    if held is not none { return held }
  }

  ahead = Handhelds.ahead_of(ticket.number)
  @change_line((state, now) => state.assign(technician, try ahead, now))
}
