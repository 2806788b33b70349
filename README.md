# Mounting job queue

A TCP server that hands rack-mounting jobs to technicians' handhelds. A lead plans each rack, and the
handhelds wait in line. A job is handed out only once every heavier item below it is mounted, and
while nobody has a job whose span overlaps or touches it. A job that can't be done can be parked, and
a lead can pause a rack or correct an item. Each change is on disk before its reply.

## Running it
`stet build` writes tmp/main. Give each person a random token of at least 16 bytes, and not these:

    TOKENS=lee:lees-long-secret,ann:anns-long-secret tmp/main --listen 127.0.0.1:7000 --lead lee

`--lead` can be repeated, and `--accept-within 45s` changes the 30 seconds that an offer stays open.
The data is kept in the folder that `DATA` names, or in ./data. The connection isn't encrypted, so
use a private network or a TLS proxy. Data from earlier releases still opens, but going back to one
that allowed a rack only one pause, or none, takes a backup.

Here is a session, as in `nc 127.0.0.1 7000`. The lines marked `>` are the ones to type.

    > HELLO lees-long-secret
    OK lee
    > PLAN r1 switch 20-20 4500 ups 1-2 38000
    OK
    > NEXT
    OFFER r1 ups 1-2 38000
    > ACCEPT r1 ups
    OK
    > MOUNTED r1 ups
    OK
    > NEXT
    OFFER r1 switch 20-20 4500
    > RACK r1
    OK 2
    switch 20-20 4500 offered lee
    ups 1-2 38000 mounted lee

## The protocol
A request is one line of words, and replies come in the order of the requests. A name is 1 to 64
printable ASCII characters with no spaces, and so is a reason. A span such as `3-4` includes both
ends, and its units run from 1, at the bottom, to 1000. A weight is in whole grams, up to 10000000.

| Request | What it does | Reply |
|-|-|-|
| `HELLO token` | Signs in. It has to be the first line. | `OK name` |
| `NEXT [seconds]` | Waits in line for a job, for as long as it takes unless it gives a time. If you already hold a job, you get that one at once. | `OFFER rack item span weight`, or `HELD …` if you've accepted it, or `NONE` if the time runs out or the server is stopping |
| `ACCEPT rack item` | Accepts your offer. Don't start work before the `OK`. | `OK` |
| `MOUNTED rack item` | Reports your accepted job mounted. | `OK` |
| `RETURN rack item` | Gives your job back, accepted or not. | `OK` |
| `PARK rack item reason` | Sets your job aside, accepted or not, and frees you. A lead may also park a waiting job. A parked job is never offered, and lighter gear above it still waits. Whoever parked it, or a lead, may park it again, which replaces the name and reason. | `OK`. Otherwise a technician gets `ERR not_yours`, and a lead `ERR in_progress` or `ERR already_mounted` |
| `UNPARK rack item` | Makes a parked job wait again, in its original place in line. It's for whoever parked it, or a lead. | `OK`, or `ERR not_parked`, or else `ERR not_yours` |
| `RACK rack` | Lists a rack's jobs. | `OK n`, and n lines of `item span weight status [technician]`, or `item span weight parked who reason` |
| `STOPS` | Lists what to chase, by rack name in ASCII order. A rack's pauses come first, by their leads' names in ASCII order, and each counts its waiting jobs. Its parked jobs follow in line order, and each counts the waiting jobs that are lighter and above it. | `OK n`, and n lines of `paused rack who reason count` or `parked rack item who reason count` |

These are for leads only, and reply `OK`:

| Request | What it does |
|-|-|
| `PLAN rack item span weight …` | Adds all of the items to the rack and to the end of the line, or none of them. Send a rack's whole list in one line, or a light item may go out before the server knows of a heavy one under it. A rack holds 200 items. |
| `CORRECT rack item span weight` | Gives an existing item that span and weight. It keeps its place in line, its status, its technician and any reason for parking, and an open offer lapses when it would have. It can be repeated. |
| `RECALL rack item technician` | Takes a job from that technician and puts it back in line, or gets `ERR not_theirs` if someone else has it by now. The technician isn't told, so check that they've stopped. |
| `REMOVE rack item` | Forgets an item that nobody holds, whether it's waiting, parked or mounted. |
| `PAUSE rack reason` | Stops offers in an existing rack, and ends those that aren't yet accepted. Accepted jobs stay with their holders, and every other request works as usual. Each lead has their own pause, and the rack is paused while it has any. Pausing again replaces only the sender's reason. A pause outlives the rack's last item, and covers items that are planned later. |
| `RESUME rack [name]` | Ends the sender's pause, or else the named person's, even if they've left the crew. It gets `ERR not_paused` if the rack has no pause, and `ERR not_theirs` if it only has other people's. Parked jobs stay parked, and an empty rack is forgotten with its last pause. |

**To correct an item,** a lead sends `CORRECT` with its right span and weight, as in
`CORRECT r1 ups 1-2 42000`. The item may be waiting, parked, offered, accepted or mounted, and its rack
may be paused. Offers, `RACK` and `STOPS` go by the new figures at once. The item's holder isn't told,
and only gets them from `NEXT`. A correction is refused if it would make an offered or accepted job
unsafe, be it the item's own or another. Then recall that job, or wait until it's done. The reply is
the first of these that applies:
- `ERR in_progress`: that job's new span doesn't include all of its present one. So while it's offered
  or accepted, a job can grow, but can't shrink or move.
- `ERR too_late`: that job would have a heavier item unmounted below it.
- `ERR too_close`: that job would overlap or touch another that's offered or accepted.

**To move a job that's offered or accepted,** first `PAUSE` its rack, which ends an offer and keeps
the job from going out again. If it's accepted, have its holder stop and `RETURN` it, or `RECALL` it
once they've stopped. Then `CORRECT` it, and `RESUME`. It keeps its place in line. Or, if it's going in
at the right units anyway, correct its record once it's mounted.

A refused request gets `ERR reason` and changes nothing. src/refusal.stet lists the reasons. Accepting
an offer too late gets `ERR not_yours`. If the disk fails or memory is full, the reply is
`ERR not_saved` or `ERR maybe_saved`. While nothing can be saved, `RACK`, `STOPS` and a holder's
`NEXT` still answer as usual. The server closes the connection after a failed sign-in, an unknown
command, `ERR line_too_long` (over 20,000 bytes) or `ERR server_full`.

## What to watch for
**A pause doesn't reach someone who has accepted a job.** Their handheld gets the usual replies, so
the lead has to tell them to stop. `RACK` shows who they are. The same goes for a recall or a
correction.

**An accepted job never lapses.** If its holder goes silent, it holds up the jobs that wait for it
until a lead recalls it.

**`ACCEPT` accepts your present offer of that item.** If an earlier offer ended and the job was
moved, that may be at other units than the ones you saw. So a handheld that has missed a reply to
`NEXT` should ask again before it accepts.

**Sending a request again can undo something newer.** After `ERR maybe_saved` or a lost connection,
the first request may have worked, and others may have acted since. The server can't tell a repeat
from a new request, so look before you repeat one of these:

| A repeated | Can | First look at |
|-|-|-|
| `REMOVE` | remove a newer item that was planned under the same name | `RACK` |
| `CORRECT` | undo a newer correction | `RACK` |
| `UNPARK` | put back in line a job that has been parked again | `STOPS` |
| `RESUME` | end a newer pause by the same lead | `STOPS` |
| `RETURN`, `PARK` or `RECALL` | take a job that its holder has taken again | `RACK` |

Send it again only if the listing still shows what you meant to change. If it may be something newer
that looks the same, ask whoever it belongs to. After `ERR not_saved` nothing was changed, so you can
simply try again.

## What's proved
A job is *in progress*, and its technician *holds* it, while it's offered or accepted. One item is
*below* another if it starts at a lower unit. A job is *safe* to offer if every heavier item below it
is mounted, and it doesn't overlap or touch a job in progress.

These rules are about the server's records. A technician isn't told of a recall, so they may still be
working at a span that the server takes to be free.

Of every state that's saved, whichever change made it (src/rack.stet, and `rules` in src/state.stet):
- No job is offered or accepted while a heavier item below it is unmounted, parked or not.
- There's always a free unit between two jobs in progress in a rack. No change takes a unit from a
  job that stays held, so that goes for every span that it has had since it was offered.
- A technician holds at most one job, in all the racks.
- No two items in a rack have the same name, and no two jobs have the same place in line. A new job
  goes behind all earlier ones, and no job ever changes its place.
- A change that gives an item another span or weight does so for one item, and changes nothing else,
  except that offers may lapse.
- No change hands out a parked job. A paused rack has no offers, and a job is only held there by a
  technician who had accepted it before the pause.
- A rack with waiting jobs has one to offer, unless it's paused, someone holds a job in it, or every
  waiting job has a heavier item parked below. An accepted job never lapses, so a technician who
  goes silent can hold up a rack until a lead recalls the job.

Of each change (src/state.stet and src/rack.stet). Where one "works", saving it can still fail, and
it's only tested that a request for it isn't turned away earlier:
- When their turn comes, a technician who has no job is offered the first safe one in the whole line
  that's neither parked nor in a paused rack, if there is one. One who has a job gets that one again.
  Nobody gets a new job while a technician who's listed as ahead of them has none. Keeping that list
  in the order of asking is only tested.
- A report (`ACCEPT`, `MOUNTED` or `RETURN`), a recall, a removal, a park or an unpark changes the
  item that it names, and nothing else in any rack.
- `ACCEPT` and `RETURN` work for the job's holder and nobody else, and `MOUNTED` only for the
  technician who accepted it. The job is then accepted or mounted in their name, or is waiting.
- A recall works exactly when the technician that it names holds the job, and nobody else loses
  theirs. A removal works exactly when nobody holds the job.
- `PARK` works for the job's holder, for whoever parked it, and for a lead if it's waiting or
  parked, and for nobody else. The job is then parked with their name and reason.
- `UNPARK` works exactly when the job is parked, and the sender parked it or is a lead. The job is
  then waiting.
- `PAUSE` works exactly when the rack exists. It sets the sender's pause, ends that rack's offers,
  and touches no other pause or job.
- `RESUME` works exactly when the person that it names, or else its sender, has paused the rack. It
  ends that pause, and touches no other pause and no job. No other kind of change ends a pause.
- A removal or a `RESUME` forgets the rack exactly when it leaves neither an item nor a pause.
- A plan adds all of its items in order, or none. It's refused exactly when a name is repeated, the
  rack would have over 200 items, or an item would go under a lighter one that's in progress.
- A correction gives the item that it names the new span and weight, and changes nothing else in any
  rack, not even the time of an offer. No other kind of change alters a span or a weight.
- A correction is refused exactly when the item doesn't exist, or it would take a unit from a job in
  progress, or break the weight order or the spacing of one. It then changes nothing. The figures
  that an item already has are never refused.
- A check for lapsed offers ends all of them in the racks that it covers, and touches no other job.
- A job that's given back, recalled or found to have lapsed is at once safe to offer again, though
  in a paused rack it waits.

Of each request, once it has been parsed (src/talk.stet and src/main.stet):
- Only a lead's request plans, corrects, removes, recalls, pauses or resumes. A report, an offer, a
  park, an unpark or a pause is in the name of whoever signed in, and a change gets the rack, items,
  figures, holder and reason that the request gave. Only `CORRECT` makes a correction.
- The job that a technician already holds is looked up by their own name.
- A report, a park or a correction comes after a check of its rack for lapsed offers, and an offer
  after a check of every rack, in the same change.
- A request that makes a change only succeeds if the store has said that it was saved. That a failure
  is then sent as `ERR`, and never as `OK`, is only tested.

The proofs take the store's word for its tables, indexes and saving, and assume that the data was
written by this server. They're about calls that return, and don't rule out a panic. At run time,
the store also checks the weight order, the spacing and that a paused rack has no offer whenever it
saves a rack or loads one, and that nobody holds jobs in two racks.

## What's only tested
That waiting handhelds get their turns, in order, and are told of the job that they were given. How
long an offer stays open, and that it lapses even if no request comes. Who a token signs in, that it
stays secret, and who is a lead. The text of requests and replies, which error a refusal gets, and
all that `RACK` and `STOPS` list and count. That confirmed changes survive a crash.
- src/main.tests has examples of each command, on a simulated network, disk and clock, and
  src/stops.tests has one long example of parking, pausing and correcting.
- src/histories.tests compares the server with a plain model: one request at a time, handhelds
  waiting in line, concurrent requests while offers lapse, requests while nothing can be saved, and
  each kind of change while something fails. It also has handhelds ask at random times on a slow disk.
- src/crews.tests checks spacing and weight order at every step of simulated crews, who park jobs,
  and whose lead plans, recalls, removes, unparks and pauses as they work. `stet test --thorough`
  tries each single crash, power failure and disk fault in the part of a shift that has faults. The
  three longest tests each have the steps for about half of the usual 200 random runs. These crews
  get no corrections.
- test/run.stet parks, pauses and lists ten 200-item racks on the built server, and then has 300
  technicians fill them. It corrects every item, kills the server and reads them back.
- test/lapses.stet starts the built server with little memory, on offers in 500 and in 1,000 full
  racks that have all lapsed. Each kind of request is tried first, and then 100 handhelds at once.

## The code
gear.stet, job.stet and rack.stet have the rules for one rack, and state.stet saves the racks and
picks the next job among them. line.stet keeps the handhelds in line, and dispatch.stet gives them their
turns and makes each change. talk.stet serves a connection, with protocol.stet for its text and
crew.stet for sign-in.
