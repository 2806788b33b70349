// The line of handhelds that have asked for a job. It isn't saved, since a restart closes every
// connection that's in it.
import server/waiters
import ./gear { Name }

// Only this many handhelds try for a new job at once. They can share a sync of the disk.
const front_size = 32

pub shared port Handhelds = Line { join, leave, ahead_of, answer, wake_front }

// `askers` has the order. `waiting` can't, since a handheld only joins that once it has tried for a
// job, which waits for the disk. There each technician is a key, and their handhelds take turns.
pub type Line {
  askers: List<Asker> = [],
  last_number: Int = 0,
  waiting: waiters.Waiters = waiters.Waiters.new(),
}

data Asker { number: Int, technician: Name }

// A handheld is in line for as long as it has its ticket, however its request ends.
pub unique type Ticket { number: Int } cleanup Handhelds.leave(number)

pub fn Line.new() -> Line { Line {} }

fn Line.join(edit self, technician: Name) -> Ticket {
  @last_number += 1
  @askers.push(Asker { number: @last_number, technician })
  Ticket { number: @last_number }
}

fn Line.leave(edit self, number: Int) {
  at = @askers.find_where(asker => asker.number == number) else return  // A cleanup may run twice.
  asker = @askers.remove(at)
  @waiting.wake(asker.technician, 1)  // Their other handhelds have to hear of any new job.
  if at < front_size and @askers.get(front_size - 1) is some(newest) {
    @waiting.wake(newest.technician, 1)
  }
}

// Returns the technicians who are ahead of all of this one's handhelds, or none if this one isn't
// at the front yet.
fn Line.ahead_of(self, technician: Name) -> List<Name>? {
  at = try @askers.first_items(front_size).find_where(asker => asker.technician == technician)
  @askers[..at].map(asker => asker.technician)
}

fn Line.answer(edit self, query: waiters.Query, has_turn: Bool) -> waiters.Reply {
  @waiting.answer(query, _ => if has_turn { 1 } else { 0 })
}

fn Line.wake_front(edit self) {
  for asker in @askers.first_items(front_size) { @waiting.wake(asker.technician, 1) }
}
