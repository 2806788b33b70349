# Notes

## Open questions about the spec
- **May two items of a plan share rack units?** The spec keeps overlapping spans from being worked
  at once, which suggests that they may, as half-width or rear-mounted gear does. So they're
  accepted. An item is *below* another if it starts at a lower unit, even if the two overlap. So a
  light item at 1-4 may go in before a heavy one at 1-2.
- **What if a heavier item is planned late, under a lighter one?** It's refused while the lighter
  one is in progress. It's accepted if the lighter one is already mounted, and nobody is warned.
- **Should a lead be able to correct an item in one request?** It takes `REMOVE` and then `PLAN`. In
  between, a lighter item above it may go out, and the `PLAN` then gets `ERR too_late`.
- **What if a handheld goes silent after it accepts?** The technician may still be holding the gear,
  so the job stays theirs until they report on it or a lead recalls it.
- **Should a technician be told of a recall?** They aren't, so the lead has to see that they've
  stopped. Otherwise the job, or one that touches it, is handed out while they're still at work.
- **Should each offer have a number, which requests quote?** They name only the job and the
  technician. If the same technician takes the same job again, a `RETURN` or `RECALL` from the first
  time that's late or repeated takes it from them. A number would change every handheld's requests.
- **How long is "in time"?** 30 seconds, unless the operator sets another time.

## Rules that must always hold
A job is *in progress* from the moment it's offered until it's mounted or back in line.

1. I'm never handed a job while a heavier item below it in that rack is still unmounted.
2. Nobody has a job in progress whose span overlaps or touches mine in the same rack.
3. A job that I hold is nobody else's, and no other technician can accept, finish or return it.
   A lead can take it from me only by naming me.
4. A job that's given back, or not accepted in time, is available again in its original place in line.
5. I don't wait while there's a job that I could safely do, unless someone has waited longer.
6. What the server has confirmed is still so after a crash or a power failure.

## Other rules
- All racks share one line of jobs, in the order planned. A blocked job is passed over and keeps its
  place, and doesn't hold back its neighbors.
- Items of equal weight don't wait for each other, and nor do two that start at the same unit,
  except that they can't be worked at once.
- A technician holds one job at a time, however many connections they have. All of those that are
  waiting are told of it, and leave the line. A lead can take jobs too.
- A job that's given back may be offered to the same technician again, if they're next in line.
- A handheld that disconnects, or closes its sending side, loses its place in line. An offer that it
  already has stays open until it lapses, even across a restart. Asking again doesn't extend it.
- A handheld that just loses its signal may keep its place, and get one offer, which then lapses.
- Nobody is told when their offer lapses. A waiting handheld gets the job within about 250 ms.
- Offers go by the machine's clock, and one lapses at once if that's set back by over a minute, to
  before it was made. A smaller step back keeps it open for that much longer.
- While the disk is full and an offer has lapsed, even `RACK` gets `ERR not_saved`. So does `NEXT`
  for a job that's already held.
- `ACCEPT` and `MOUNTED` reply `OK` when they're repeated. A repeated `RETURN` gets `ERR not_yours`,
  and a repeated `PLAN` gets `ERR duplicate_item`.
- A rack is forgotten when its last item is removed. Nothing else is ever removed.
- A signed-in connection is closed after 12 hours of silence, unless it's waiting for a job.
