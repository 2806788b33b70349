// The line of handhelds that have asked for a job. It isn't saved, since a restart closes every
// connection that's in it.
import server/waiters
import ./gear { Name }

// Only this many handhelds try for a new job at once. They can share a sync of the disk.
const front_size = 32

pub shared port Handhelds = Line { join, leave, ahead_of, answer, wake_front }

// `askers` has the order. `waiting` can't, since a handheld only joins that once it has tried for a
// job, which waits for the disk. There each handheld waits under a key of its own.
pub type Line {
  askers: List<Asker> = [],
  last_number: Int = 0,
  waiting: waiters.Waiters = waiters.Waiters.new(),
}

data Asker { number: Int, technician: Name }

// A handheld is in line for as long as it has its ticket, however its request ends.
pub unique type Ticket { pub readonly number: Int } cleanup Handhelds.leave(number)

pub fn key_of(number: Int) -> Text { "{number}" }

pub fn Line.new() -> Line { Line {} }

fn Line.join(edit self, technician: Name) -> Ticket {
  @last_number += 1
  @askers.push(Asker { number: @last_number, technician })
  Ticket { number: @last_number }
}

fn Line.leave(edit self, number: Int) {
  at = @askers.find_where(asker => asker.number == number) else return  // A cleanup may run twice.
  technician = @askers.remove(at).technician

  // The technician's other handhelds hear of a new job one after another.
  if @askers.first_where(other => other.technician == technician) is some(other) {
    @waiting.wake(key_of(other.number), 1)
  }

  if at < front_size and @askers.get(front_size - 1) is some(newly_at_front) {
    @waiting.wake(key_of(newly_at_front.number), 1)
  }
}

// Returns the technicians whose handhelds are ahead of this one, or none if it isn't at the front.
fn Line.ahead_of(self, number: Int) -> List<Name>? {
  at = try @askers.first_items(front_size).find_where(asker => asker.number == number)
  @askers[..at].map(asker => asker.technician)
}

fn Line.answer(edit self, query: waiters.Query, has_turn: Bool) -> waiters.Reply {
  @waiting.answer(query, _ => if has_turn { 1 } else { 0 })
}

fn Line.wake_front(edit self) {
  for asker in @askers.first_items(front_size) { @waiting.wake(key_of(asker.number), 1) }
}
