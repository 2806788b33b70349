// The queue of handhelds that have asked for a job. It isn't saved, since a restart closes every
// connection that's in it. In this program, handhelds wait in the *queue*, and jobs in the *line*.
import server/waiters
import ./gear { Name }

// Only this many handhelds try for a new job at once. They can share a sync of the disk.
const front_size = 32

pub shared port Handhelds = HandheldQueue { join, leave, position_of, answer_waiter, wake_front }

// `waiters` only puts handhelds to sleep and wakes them, each under a key of its own. It can't keep
// the order, since a handheld only joins it once it has tried for a job, which waits for the disk.
pub type HandheldQueue {
  handhelds: List<Handheld> = [],  // These are in the order that they asked.
  last_number: Int = 0,
  waiters: waiters.Waiters = waiters.Waiters.new(),
}

data Handheld { number: Int, technician: Name }

// A handheld is in the queue for as long as it has its ticket, however its request ends.
pub unique type Ticket { pub readonly number: Int } cleanup Handhelds.leave(number)

// A handheld at the front is told whose handhelds are ahead of it.
pub type Position = at_front(ahead: List<Name>) | further_back

pub fn waiter_key(number: Int) -> Text { "{number}" }

pub fn HandheldQueue.new() -> HandheldQueue { HandheldQueue {} }

fn HandheldQueue.join(edit self, technician: Name) -> Ticket {
  @last_number += 1
  @handhelds.push(Handheld { number: @last_number, technician })
  Ticket { number: @last_number }
}

fn HandheldQueue.leave(edit self, number: Int) {
  // A cleanup may run twice, so the handheld may have left already.
  at = @handhelds.find_where(handheld => handheld.number == number) else return
  technician = @handhelds.remove(at).technician

  // The technician's other handhelds hear of a new job one after another.
  if @handhelds.first_where(other => other.technician == technician) is some(other) {
    @waiters.wake(waiter_key(other.number), 1)
  }

  if at < front_size and @handhelds.get(front_size - 1) is some(newly_at_front) {
    @waiters.wake(waiter_key(newly_at_front.number), 1)
  }
}

fn HandheldQueue.position_of(self, number: Int) -> Position {
  front = @handhelds.first_items(front_size)
  at = front.find_where(handheld => handheld.number == number) else return :further_back
  :at_front(front[..at].map(handheld => handheld.technician))
}

// A handheld is the only waiter on its key, so the key has one item at its turn, and else none.
fn HandheldQueue.answer_waiter(edit self, query: waiters.Query, has_turn: Bool) -> waiters.Reply {
  @waiters.answer(query, _ => if has_turn { 1 } else { 0 })
}

fn HandheldQueue.wake_front(edit self) {
  for handheld in @handhelds.first_items(front_size) {
    @waiters.wake(waiter_key(handheld.number), 1)
  }
}
