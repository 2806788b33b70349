// Gives each handheld in the queue its turn at a job.
import error
import server/listener
import server/waiters
import ./gear { Name }
import ./handheld_queue { Handhelds, Ticket }
import ./records { Records }
import ./state { Assignment, database, State }

const overtime = 50ms

// `wait_in_queue` can't pass on a failure, so a turn's failure comes out as its result.
type Turn = assigned(Assignment) | failed(error.Error)

// Returns the job that the technician holds, or else waits in the queue for one. Returns none if
// the time runs out or the server is stopping.
pub fn next_job(
  edit connection: listener.Connection,
  records: Records,
  technician: Name,
  timeout: Duration,
) -> Assignment? {
  // A handheld that isn't reading its replies mustn't hold up the queue while they're sent.
  connection.flush()

  // This comes before any wait for the disk, in which a later handheld could pass.
  ticket = Handhelds.join(technician)
  if try_for_job(records, technician, ticket) is some(assignment) { return assignment }

  var time = timeout
  loop {
    turn = waiters.wait_in_queue(
      edit connection,
      [handheld_queue.waiter_key(ticket.number)],
      time,
      waiters.WaitOptions { serve_half_closed: timeout == 0s },
      query => Handhelds.answer_waiter(query, has_turn(technician, ticket)),
      _ => take_turn(records, technician, ticket),
    )
    match turn {
      some(:assigned(assignment)) => return assignment
      some(:failed(failure)) => fail failure
      // Its time is up, but those ahead are still taking jobs, and may leave one over.
      none if database.state().has_available_job() and not listener.is_stopping() => time = overtime
      none => return none
    }
  }
}

// Whether the technician has a job to be told of, or may try for one that's available.
fn has_turn(technician: Name, ticket: Ticket) -> Bool {
  state = database.state()
  state.holds_job(technician)
    or (state.has_available_job() and Handhelds.position_of(ticket.number) is :at_front(_))
}

fn take_turn(records: Records, technician: Name, ticket: Ticket) -> Turn? {
  assignment = try_for_job(records, technician, ticket) catch failure { return :failed(failure) }
  :assigned(try assignment)
}

// Several handhelds may try at once, and in any order, since `assign` lets none of them pass
// another.
fn try_for_job(records: Records, technician: Name, ticket: Ticket) -> Assignment? {
  claim before State.held_by(_, name) { name == technician }
  claim before State.assign(_, name, others, _) {
    name == technician
      and any Handhelds.position_of(number) returned position {
        number == ticket.number and position is :at_front(names) and names == others
      }
  }

  // A holder is answered by a read, which works even if the disk is full.
  if database.state().holds_job(technician) {
    held = records.read_ending_no_lapses((state, window) => state.still_held_by(technician, window))
    if held is not none { return held }
  }

  :at_front(ahead) = Handhelds.position_of(ticket.number) else {
    // It can't have a job yet. But whether one may be left over for it depends on the lapsed offers
    // and on the changes that are being saved, so it still has to wait for those.
    records.end_all_lapses()
    return none
  }

  records.end_all_lapses_then_assign(technician, ahead)
}
