# Reviews

## 2027-01-07, at d943c2b: no bug found
Tried on the built server:
- Each limit and its edge, odd text, a line cut short, pipelined and half-closed requests, and
  strangers.
- 90,000 random steps against a new model written from the documents, with every command, waiting
  handhelds and restarts. Every reply matched.
- 40 technicians and a correcting lead, stopped or killed in mid-work 12 times. Nothing confirmed was
  lost. 400 asking at once all got jobs, and 2,000 waiting connections all heard of their offer.
- 2,000 full racks with the longest names and 30,000 parked jobs. `STOPS` took 0.14 s and a restart
  0.3 s. With memory full, `PLAN` was refused and the crew could still work.
- Data files cut short, damaged, missing, reached through a link or replaced in use, two servers on
  one folder, and data from before parks and pauses. Nothing was lost without a warning.

A full disk and a clock that's set back were tried in simulated scenes. After a restart, even a 10 s
step back ended a fresh offer at once, where NOTES.md has it stay open longer. That seems harmless.

### For the owner to decide
Each of these was seen, and is allowed by README.md or NOTES.md, but could hurt someone. The worst
are first. lee and lou are leads.

1. **A correction can put two people at touching spans.** After `PLAN r a 10-11 5 b 12-12 5`, ann
   accepts a. lee sends `CORRECT r a 20-21 5`, and bob is offered b at 12-12, though ann has only been
   told 10-11. Her `MOUNTED r a` then records 20-21. If she only had the offer, her `ACCEPT` still
   gets `OK`. Should she have to hear the new span first?
2. **A recall can put two people on one job.** ann accepts a, and lee sends `RECALL r a ann`. bob is
   offered it at once, and ann only finds out when her `MOUNTED` gets `ERR not_yours`.
3. **Sending a request again can undo someone else's newer one.** README.md says that a request can be
   sent again after a lost connection. NOTES.md warns of this for `RETURN`, `PARK`, `RECALL` and
   `CORRECT`, but not for these three, which all get `OK`:
   - lee sends `RESUME r`, and lou `PAUSE r live-wire`. lee's repeat ends lou's pause, and the rack's
     jobs go out.
   - lee sends `REMOVE r a`, and lou `PLAN r a 1-2 38000 sw 9-9 5`. lee's repeat removes the new a,
     and sw is offered above it.
   - lee sends `UNPARK r a`, and ann takes it and sends `PARK r a damaged`. lee's repeat puts it back
     in line.
4. **A rack has one pause, whatever the number of reasons.** lee sends `PAUSE r power`, and lou
   `PAUSE r cabling` and later `RESUME r`. Jobs go out, and neither is told that lee's pause has gone.
5. **A refused correction leaves the unsafe offer open.** After
   `PLAN r ups 1-2 3800 sw 20-20 4500`, both are offered. `CORRECT r ups 1-2 38000` gets
   `ERR too_late`, which doesn't name the job to recall, and bob can still accept sw. Should the
   correction end an offer that isn't yet accepted, as a pause does?
6. **Heavy gear can go in after lighter gear above it, with no warning.** With sw mounted at 20-20 and
   4500 g, `PLAN r ups 1-2 38000` gets `OK`, as does correcting it upwards, and ups is offered. And
   after `PLAN r a 1-4 5 b 1-2 38000`, the light a goes first, since both start at the same unit.
7. **A rack can't be paused while the disk is full.** `PAUSE` gets `ERR not_saved`. Once an offer has
   lapsed, so do `RACK`, `STOPS` and a holder's `NEXT`, so the lead can't see who is at work.

## 2027-01-07, at ccd7aeb: two bugs
This review looked where the last one didn't. Apart from the bugs, all of these held on the built
server:
- Waits of over two minutes with split, partial or pipelined lines, a handheld that stops reading,
  and a line in which two thirds of the handhelds leave or time out.
- Syncs that are slow or fail, and then work again, and 10 kills while the log was being rewritten.
  Nothing confirmed was lost.
- Odd values of `TOKENS`, and a restart without a job's holder or with a lead demoted.
- Going back to the release before parks and pauses. It refuses data that has either, and harms none.

### Bugs
1. **If too many offers lapse while the server is down, it never serves again.** This takes a very
   large crew, with offers open in hundreds of full racks.
   - Input: run with `STET_MEMORY=64M`. Plan 1,001 racks of 200 items, as in
     `PLAN r0 server-000 1-1 100000 server-001 3-3 99999 …`, so that each rack has one job to offer.
     The log puts this data at 27 MB. ann accepts r0's job, and 1,000 other technicians each send
     `NEXT 0` and get an offer. Stop the server, wait 31 s, and start it again.
   - Right answer: the offers have lapsed and their jobs wait in their old places, as SPEC.md and
     rules 4 and 5 in NOTES.md say. `NEXT` gets an offer, and ann's `MOUNTED` gets `OK`. That's what
     happens if the same offers lapse while the server is running.
   - What it did: sign-in works, but `NEXT`, `MOUNTED`, `RACK`, `STOPS`, `PAUSE` and `REMOVE` each
     reset the connection. It was the same a minute later, and after another restart. Freezing the
     process for 31 s, in place of the stop, does it too.
   - Other sizes: it also happens with 500 offers at 32M, or at 64M with 64-character item names.
     With no memory limit, it takes 4,000 offers and those long names, and every one of those
     requests gets `ERR not_saved`. It recovered from 700 offers at 64M, from 3,500 with no limit,
     and from 1,000 in 40-item racks at 32M.
   - The data isn't lost: started with `--accept-within 24h`, it serves again.
2. **A handheld that asks later can get ahead in line of one that's already waiting.**
   - Input: make each sync take 100 ms, as by
     `strace -f -p PID -e trace=fsync,fdatasync -e inject=fsync,fdatasync:delay_exit=100000`. Rack q
     exists and is paused, and there's no other. Each of these is sent on its own connection:

     | At | Who | Request |
     |-|-|-|
     | 0 ms | lee | `PLAN r a 1-1 5` |
     | 25 ms | ann | `NEXT` |
     | 50 ms | lou | `PAUSE q power`, which is a new reason |
     | 75 ms | bob | `NEXT` |
     | 150 ms | cy | `NEXT` |
     | 1,000 ms | lou | `PLAN r b 5-5 5` |

   - Right answer: ann is offered a and bob b, and cy waits. bob has waited longer than cy (rule 5 in
     NOTES.md), and README.md says that waiting handhelds get their turns in order.
   - What it did: ann was offered a and **cy** b, and bob went on waiting, in 20 runs of 20. With
     b planned at 250 ms, and the syncs and all the times then cut to a tenth, it was 35 of 40.
   - With no delay added, 30 handhelds that asked 1 ms apart while jobs were being planned were
     served out of order in 8 rounds of 300. No job was unsafe or given to two people.

### For the owner to decide
These add to the last review's list. Each was seen, and the documents allow it.

1. **A mistaken `MOUNTED` can't be taken back, and trying can lose the item.** After
   `PLAN r ups 1-2 38000 sw 20-20 4500`, ann reports ups mounted by mistake, and bob accepts sw.
   `RETURN`, `RECALL` and `PARK` of ups are all refused. `REMOVE r ups` gets `OK`, but planning it
   again gets `ERR too_late`, so the rack has no ups until the lead recalls sw or waits, and retries.
2. **A pause doesn't reach someone who has accepted a job.** After `PAUSE r live-wire`, ann's `NEXT`
   gets the usual `HELD`, and a repeated `ACCEPT` gets `OK`, which is her signal to start work.
3. **A mistyped rack name in `PLAN` makes a new rack, with no warning.** After `PLAN q ups 1-2 38000`
   and `PLAN Q sw 20-20 4500`, both are offered at once. No request lists the racks.
4. **`STOPS` doesn't show a rack that a silent holder has stopped.** ann accepts ups and disconnects.
   bob's `NEXT 0` gets `NONE`, and `STOPS` gets `OK 0`, so the lead has to try `RACK` on each rack.
5. **Full memory can refuse the crew's own requests.** In one of four runs with memory full, 39 of
   about 3,000 `MOUNTED` and 32 `NEXT` got `ERR not_saved`. NOTES.md names only `PLAN` and `PAUSE`.
