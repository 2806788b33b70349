# Notes

## Open questions about the spec
- **Should `ACCEPT` say which offer it accepts?** Rule 2 covers the spans that I was given since I
  last came to hold the job. If my offer ends, the job is moved, and I'm offered it again but never
  get that reply, then my `ACCEPT` of the first offer accepts the second.

## Rules that must always hold
A job is *in progress* from the moment it's offered until it's mounted, parked or back in line.

1. I'm never handed a job while a heavier item below it in that rack is still unmounted, even if
   that item is parked. No plan or correction puts one there while my job is in progress.
2. While I hold a job, nobody else has one in progress that overlaps or touches any span that I was
   given for it, or its corrected span.
3. A job that I hold is nobody else's, and nobody else can accept, finish, return or park it. A lead
   can take it from me only by naming me, except that a pause makes an unaccepted offer lapse.
4. A job that's given back, not accepted in time or unparked waits again in its original place in
   line. Parking, pausing or correcting never costs a job its place.
5. I don't wait while there's a safe job that's neither parked nor in a paused rack, unless someone
   has waited longer. A rack stands still only for a pause or a parked job.
6. What the server has confirmed is still so after a crash or a power failure.
7. I'm never offered a parked job, and nobody can get or accept an offer in a paused rack.
8. A correction changes one item's span and weight, and nothing else. No other request changes those.
9. My pause ends only by my own `RESUME`, or one that names me.
10. A handheld that asked after me never gets a new job while I'm still waiting.

## Other rules
- All racks share one line of jobs, in the order planned. A blocked job is passed over and keeps its
  place, and doesn't hold back its neighbors.
- Two items may share rack units. One is *below* the other if it starts at a lower unit, so a light
  item at 1-4 may go in before a heavy one at 1-2.
- Items of equal weight don't wait for each other, and nor do two that start at the same unit,
  except that they can't be worked at once.
- A heavier item can't be planned under a lighter one that's in progress, even in a paused rack. It
  can if the lighter one is parked or already mounted, and nobody is warned.
- A correction that leaves a mounted item above a heavier, unmounted one is allowed too, and nobody
  is warned. One that would get both `ERR too_late` and `ERR too_close` gets the first.
- The last correction to arrive wins, so one that's late or repeated can undo a newer one.
- An item that's removed and planned again is a new one, which waits at the end of the line.
- A technician holds one job at a time, however many connections they have. All of those that are
  waiting are told of it, and leave the line. A lead can take jobs too.
- An accepted job stays its holder's until they report on it or park it, or a lead recalls it, even
  if their handheld goes silent.
- A job that's given back may be offered to the same technician again, if they're next in line.
- Offers have no numbers. If the same technician takes the same job again, a `RETURN`, `PARK` or
  `RECALL` from the first time that's late or repeated takes it from them.
- A handheld joins the line when the server reads its `NEXT`, once its earlier replies have been sent.
- A `NEXT` whose time is up doesn't get `NONE` while there's still a job to offer. It stays in line
  as those ahead take theirs, and gets one if any is left over.
- A handheld that disconnects, or closes its sending side, loses its place in line. An offer that it
  already has stays open until it lapses, even across a restart. Asking again doesn't extend it.
- A handheld that just loses its signal may keep its place, and get one offer, which then lapses.
- Nobody is told when their offer lapses or a pause ends it. A waiting handheld gets a lapsed job
  within about 250 ms. If offers in many racks lapse at once, new offers wait until all of them have
  been ended, which takes a sync of the disk for every 8 racks.
- Offers go by the machine's clock, and one lapses at once if that's set back by over a minute, to
  before it was made. A smaller step back keeps it open for that much longer. A lapse is only final
  once it's saved, so on a full disk, setting the clock back can open an offer again.
- While the disk is full and an offer has lapsed, `NEXT` gets `ERR not_saved` unless its sender holds
  a job. A handheld that was already waiting keeps its place.
- While memory is nearly full, `PAUSE` may get `ERR not_saved`, as `PLAN` does. A `STOPS` whose reply
  doesn't fit in the memory that's left resets its own connection.
- `ACCEPT` and `MOUNTED` reply `OK` when they're repeated, even in a paused rack. A repeated `RETURN`
  gets `ERR not_yours`, a repeated `PLAN` gets `ERR duplicate_item`, a repeated `UNPARK` gets
  `ERR not_parked`, and a repeated `RESUME` gets `ERR not_paused`, or `ERR not_theirs` if another
  lead's pause is left.
- Pauses have no numbers. If the same lead pauses the rack again, a `RESUME` of their first pause
  that's late or repeated ends the second.
- `RESUME` of a rack that doesn't exist gets `ERR no_such_rack`. So that's also the reply if it's
  repeated for a rack that was empty.
- Once a lead parks a job again, it's in the lead's name, and the technician who first parked it can
  no longer unpark it.
- A rack is forgotten once it has neither an item nor a pause. Nothing else is ever removed.
- A signed-in connection is closed after 12 hours of silence, unless it's waiting for a job.
