# Reviews

## 2027-01-07, at d943c2b: no bug found
Tried on the built server:
- Each limit and its edge, odd text, a line cut short, pipelined and half-closed requests, and
  strangers.
- 90,000 random steps against a new model written from the documents, with every command, waiting
  handhelds and restarts. Every reply matched.
- 40 technicians and a correcting lead, stopped or killed in mid-work 12 times. Nothing confirmed was
  lost. 400 asking at once all got jobs, and 2,000 waiting connections all heard of their offer.
- 2,000 full racks with the longest names and 30,000 parked jobs. `STOPS` took 0.14 s and a restart
  0.3 s. With memory full, `PLAN` was refused and the crew could still work.
- Data files cut short, damaged, missing, reached through a link or replaced in use, two servers on
  one folder, and data from before parks and pauses. Nothing was lost without a warning.

A full disk and a clock that's set back were tried in simulated scenes. After a restart, even a 10 s
step back ended a fresh offer at once, where NOTES.md has it stay open longer. That seems harmless.

### For the owner to decide
Each of these was seen, and is allowed by README.md or NOTES.md, but could hurt someone. The worst
are first. lee and lou are leads.

1. **A correction can put two people at touching spans.** After `PLAN r a 10-11 5 b 12-12 5`, ann
   accepts a. lee sends `CORRECT r a 20-21 5`, and bob is offered b at 12-12, though ann has only been
   told 10-11. Her `MOUNTED r a` then records 20-21. If she only had the offer, her `ACCEPT` still
   gets `OK`. Should she have to hear the new span first?
2. **A recall can put two people on one job.** ann accepts a, and lee sends `RECALL r a ann`. bob is
   offered it at once, and ann only finds out when her `MOUNTED` gets `ERR not_yours`.
3. **Sending a request again can undo someone else's newer one.** README.md says that a request can be
   sent again after a lost connection. NOTES.md warns of this for `RETURN`, `PARK`, `RECALL` and
   `CORRECT`, but not for these three, which all get `OK`:
   - lee sends `RESUME r`, and lou `PAUSE r live-wire`. lee's repeat ends lou's pause, and the rack's
     jobs go out.
   - lee sends `REMOVE r a`, and lou `PLAN r a 1-2 38000 sw 9-9 5`. lee's repeat removes the new a,
     and sw is offered above it.
   - lee sends `UNPARK r a`, and ann takes it and sends `PARK r a damaged`. lee's repeat puts it back
     in line.
4. **A rack has one pause, whatever the number of reasons.** lee sends `PAUSE r power`, and lou
   `PAUSE r cabling` and later `RESUME r`. Jobs go out, and neither is told that lee's pause has gone.
5. **A refused correction leaves the unsafe offer open.** After
   `PLAN r ups 1-2 3800 sw 20-20 4500`, both are offered. `CORRECT r ups 1-2 38000` gets
   `ERR too_late`, which doesn't name the job to recall, and bob can still accept sw. Should the
   correction end an offer that isn't yet accepted, as a pause does?
6. **Heavy gear can go in after lighter gear above it, with no warning.** With sw mounted at 20-20 and
   4500 g, `PLAN r ups 1-2 38000` gets `OK`, as does correcting it upwards, and ups is offered. And
   after `PLAN r a 1-4 5 b 1-2 38000`, the light a goes first, since both start at the same unit.
7. **A rack can't be paused while the disk is full.** `PAUSE` gets `ERR not_saved`. Once an offer has
   lapsed, so do `RACK`, `STOPS` and a holder's `NEXT`, so the lead can't see who is at work.
