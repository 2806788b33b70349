// Answers a NEXT, by keeping its handheld in the queue until it has had its turn at a job.
import error
import server/listener
import server/waiters
import ./gear { Name }
import ./handheld_queue { Handhelds, Ticket, waiter_key }
import ./records { Records }
import ./state { Assignment, database, State }

// Once its time is up, a handheld checks this often whether a job may still be left over for it.
// Nothing wakes it when those ahead have taken the last one.
const leftover_check_interval = 50ms

// A handheld that has asked for a job. It leaves the queue when this is dropped.
type Asker { technician: Name, ticket: Ticket, records: Records, options: waiters.WaitOptions }

// Returns the job that the technician holds, or else waits in the queue for one. Returns none if
// the time runs out or the server is stopping.
pub fn next_job(
  edit connection: listener.Connection,
  records: Records,
  technician: Name,
  timeout: Duration,
) -> Assignment? {
  // A handheld that isn't reading its replies mustn't hold up the queue while they're sent.
  connection.flush()

  // This comes before any wait for the disk, in which a later handheld could pass.
  ticket = Handhelds.join(technician)
  options = waiters.WaitOptions { serve_half_closed: timeout == 0s }
  asker = Asker { technician, ticket, records, options }

  asker.try_for_job()
    else asker.wait_for_job(edit connection, timeout)
    else asker.wait_for_leftover(edit connection)
}

// Several handhelds may try at once, and in any order, since `assign` lets none of them pass
// another.
fn Asker.try_for_job(self) -> Assignment? {
  claim before State.held_job_as_of(_, technician, _) { technician == @technician }
  claim before State.recorded_job_of(_, technician) { technician == @technician }
  claim before State.assign(_, technician, ahead, _) {
    technician == @technician
      and any Handhelds.position_of(number) returned position {
        number == @ticket.number and position is :at_front(listed) and listed == ahead
      }
  }

  // A holder is answered by a read, which works even if the disk is full.
  if database.state().has_recorded_job(@technician) {
    held =
      @records.read_ending_no_lapses((state, window) => state.held_job_as_of(@technician, window))
    if held is not none { return held }
  }

  :at_front(ahead) = Handhelds.position_of(@ticket.number) else {
    // It can't have a job yet. But whether one may be left over for it depends on the lapsed offers
    // and on the changes that are being saved, so it still has to wait for those.
    @records.end_all_lapses()
    return none
  }

  @records.end_all_lapses_then_assign(@technician, ahead)
}

// `wait_in_queue` can't pass on a failure, so a turn's failure comes out as its result.
type Turn = assigned(Assignment) | failed(error.Error)

// Tries for a job at each of its turns, until it has one or `timeout` has passed.
fn Asker.wait_for_job(
  self,
  edit connection: listener.Connection,
  timeout: Duration,
) -> Assignment? {
  claim if succeeds { Records.save never failed }

  turn = try waiters.wait_in_queue(
    edit connection,
    [waiter_key(@ticket.number)],
    timeout,
    @options,
    query => Handhelds.answer_waiter(query, @has_turn()),
    _ => @take_turn(),
  )
  match take turn {
    :assigned(assignment) => assignment
    :failed(failure) => fail failure
  }
}

// Whether the technician has a job to be told of, or may try for one that's available.
fn Asker.has_turn(self) -> Bool {
  state = database.state()
  state.has_recorded_job(@technician)
    or (state.has_available_job() and Handhelds.position_of(@ticket.number) is :at_front(_))
}

fn Asker.take_turn(self) -> Turn? {
  assignment = @try_for_job() catch failure { return :failed(failure) }
  assignment.map(job => Turn.assigned(job))
}

// A handheld whose time is up stays while there are jobs to offer, since those ahead of it may not
// take them all.
fn Asker.wait_for_leftover(self, edit connection: listener.Connection) -> Assignment? {
  claim if succeeds { Records.save never failed }

  while database.state().has_available_job() and not listener.is_stopping() {
    assignment = @wait_for_job(edit connection, leftover_check_interval)
    if assignment is not none { return assignment }
  }

  none
}
