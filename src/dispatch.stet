// Makes the changes that connections ask for, and keeps handhelds in line for the next job.
import error
import server/listener
import server/rules
import server/waiters
import ./gear { Name }
import ./state { Assignment, database, State }

// Any technician can do any job, so they all wait under one key.
const any_job = "job"

// The line isn't saved, since a restart closes every connection that's in it.
pub shared port Handhelds = Line { answer, wake }
pub type Line { waiting: waiters.Waiters = waiters.Waiters.new() }

pub fn Line.new() -> Line { Line {} }

fn Line.answer(edit self, query: waiters.Query, turns: Size) -> waiters.Reply {
  @waiting.answer(query, _ => turns)
}

fn Line.wake(edit self, turns: Size) { @waiting.wake(any_job, turns) }

// How many waiting handhelds may try for a job now. It's never more than one, because taking a job
// can block its neighbors, and whoever has waited longest has to get the first.
fn turns() -> Size {
  if database.state().has_available_job() { 1 } else { 0 }
}

// Runs `apply` on a draft of the state, and returns once its edits are on disk.
pub fn change<T: Copy + Owned, E: Copy + Owned>(
  apply: pure fn(edit State) -> T fails E uses nothing,
) -> T {
  result = database.change(rules.no_caller(), (state, _) => apply(edit state))
  Handhelds.wake(turns())
  result
}

// `wait_in_queue` can't pass on a failure, so a turn's failure comes out as its result.
type Turn = assigned(Assignment) | failed(error.Error)

// Returns the job that the technician holds, or else waits in line for one. Returns none if the
// time runs out or the server is stopping.
pub fn next_job(
  edit connection: listener.Connection,
  technician: Name,
  timeout: Duration,
) -> Assignment? {
  if change(state => state.held_by(technician)) is some(held) { return held }

  turn = try waiters.wait_in_queue(
    edit connection,
    [any_job],
    timeout,
    waiters.WaitOptions {},
    query => Handhelds.answer(query, turns()),
    _ => take_turn(technician),
  )
  match turn {
    :assigned(assignment) => assignment
    :failed(failure) => fail failure
  }
}

fn take_turn(technician: Name) -> Turn? {
  assignment = change(state => state.assign(technician)) catch failure { return :failed(failure) }
  :assigned(try assignment)
}
