# Notes

## Rules that must always hold
A job is *in progress* from the moment it's offered until it's mounted, parked or back in line.

1. I'm never handed a job while a heavier item below it in that rack is still unmounted, even if
   that item is parked. No plan or correction puts one there while my job is in progress.
2. While I hold a job, nobody else has one in progress that overlaps or touches its span, or any
   span that I was given for it since I last came to hold it.
3. A job that I hold is nobody else's, and nobody else can accept, finish, return or park it. A lead
   can take it from me only by naming me, except that a pause makes an unaccepted offer lapse.
4. A job that's given back, not accepted in time or unparked waits again in its original place in
   line. Parking, pausing or correcting never costs a job its place.
5. I don't wait while there's a safe job that's neither parked nor in a paused rack, unless someone
   has waited longer, and a handheld that asked after me never gets a new job while I'm still
   waiting. A rack stands still only for a pause or a parked job.
6. What the server has confirmed is still so after a crash or a power failure.
7. I'm never offered a parked job, and nobody can get or accept an offer in a paused rack.
8. A correction changes one item's span and weight, and nothing else. No other request changes those.
9. My pause ends only by my own `RESUME`, or one that names me.

## Other rules
Jobs and racks:
- All racks share one line of jobs, in the order planned. A blocked job is passed over and keeps its
  place, and doesn't hold back its neighbors. An item that's removed and planned again is a new one,
  at the end of the line.
- Two items may share rack units. Those that weigh the same or start at the same unit don't wait for
  each other, so a light item at 1-4 may go in before a heavy one at 1-2.
- A plan or a correction may leave a heavier item unmounted below one that's parked or already
  mounted, and nobody is warned.
- A rack is forgotten once it has neither an item nor a pause.
- Once a lead parks a job again, the technician who first parked it can no longer unpark it.

Handhelds:
- A handheld joins the queue when the server reads its `NEXT`, once its earlier replies have been
  sent. It loses its place if it disconnects or closes its sending side. One that just loses its
  signal may keep its place, and get one offer, which then lapses.
- When a technician gets a job, all of their waiting handhelds are told of it, and leave the queue.
- A job that's given back may be offered to the same technician again, if they're next.
- A `NEXT` whose time is up doesn't get `NONE` while there's still a job to offer. It stays in the
  queue as those ahead take theirs, and gets one if any is left over.
- A signed-in connection is closed after 12 hours of silence, unless it's waiting for a job.

Offers:
- An offer stays open until it lapses, even across a lost connection or a restart. Asking again
  doesn't extend it, and nobody is told when it lapses or a pause ends it.
- A waiting handheld gets a lapsed job within about 250 ms. If offers in many racks lapse at once,
  new offers wait until all of them have been ended, which takes a sync of the disk for every 8 racks.
- Offers go by the machine's clock, and one lapses at once if that's set back by over a minute, to
  before it was made. A smaller step back keeps it open for that much longer. A lapse is only final
  once it's saved, so on a full disk, setting the clock back can open an offer again.

Repeats and failures:
- A late or repeated request is judged like a new one, since offers, parks and pauses have no
  numbers. If nothing else has happened, a repeated `ACCEPT` or `MOUNTED` gets `OK`, even in a paused
  rack. `RETURN` gets `ERR not_yours`, `PLAN` gets `ERR duplicate_item` and `UNPARK` gets
  `ERR not_parked`. `RESUME` gets `ERR not_paused`, or `ERR not_theirs` if another lead's pause is
  left, or `ERR no_such_rack` if the rack was empty and has been forgotten.
- While the disk is full and an offer has lapsed, `NEXT` gets `ERR not_saved` unless its sender holds
  a job. A handheld that was already waiting keeps its place.
- A `STOPS` whose reply doesn't fit in the memory that's left resets its own connection.
