# Mounting job queue

This is a TCP server for crews who fill server racks. A lead plans what goes in each rack, and each
technician's handheld connects and waits for the next job. The server hands out a job only when it's
safe: every heavier item below it has been mounted, and nobody has a job at units that overlap or
touch it. A job that can't be done can be parked, and a lead can pause a rack or correct an item.
Each change is on disk before it's confirmed.

## Running it
Build the server and start it. `TOKENS` lists the crew, and `--lead` says who may plan.

    stet build
    TOKENS=lee:lees-long-secret,ann:anns-long-secret tmp/main --listen 127.0.0.1:7000 --lead lee

In a second terminal, connect with `nc 127.0.0.1 7000`, and type the lines that are marked `>`. Here
lee plans a rack and then takes its jobs, as a lead may. The heavy UPS comes first, though it was
planned second. An offer has to be accepted within 30 seconds.

    > HELLO lees-long-secret
    OK lee
    > PLAN r1 switch 20-20 4500 ups 1-2 38000
    OK
    > NEXT
    OFFER r1 ups 1-2 38000
    > ACCEPT r1 ups
    OK
    > MOUNTED r1 ups
    OK
    > NEXT
    OFFER r1 switch 20-20 4500
    > RACK r1
    OK 2
    switch 20-20 4500 offered lee
    ups 1-2 38000 mounted lee

For real use, give each person a random token of at least 16 bytes. The connection isn't encrypted,
so use a private network or a TLS proxy. `--lead` can be repeated, and `--accept-within 45s` changes
how long an offer stays open. The data is kept in the folder that `DATA` names, or in ./data. Data
from earlier releases still opens, but going back to one that allowed a rack only one pause, or none,
takes a backup.

## The protocol
Jobs wait in one *line*, in the order that they were planned, and handhelds wait in a *queue*, in the
order that they asked. A job is *in progress*, and its technician *holds* it, while it's offered or
accepted. An offer that isn't accepted in time *lapses*, and its job waits again. One item is *below*
another if it starts at a lower unit.

A request is one line of words, and replies come in the order of the requests. A name is 1 to 64
printable ASCII characters with no spaces, and so is a reason. A span such as `3-4` includes both
ends, and its units run from 1, at the bottom, to 1000. A weight is in whole grams, up to 10000000.

| Request | What it does | Reply |
|-|-|-|
| `HELLO token` | Signs in. It has to be the first line. | `OK name` |
| `NEXT [seconds]` | Waits in the queue for a job, for as long as it takes unless it gives a time. If you already hold a job, you get that one at once, on any of your connections. | `OFFER rack item span weight`, or `HELD …` if you've accepted it, or `NONE` if the time runs out or the server is stopping |
| `ACCEPT rack item` | Accepts your offer. Don't start work before the `OK`. | `OK` |
| `MOUNTED rack item` | Reports your accepted job mounted. | `OK` |
| `RETURN rack item` | Gives your job back, accepted or not. | `OK` |
| `PARK rack item reason` | Sets your job aside, accepted or not, and frees you. A lead may also park a waiting job. A parked job is never offered, and lighter gear above it still waits. Whoever parked it, or a lead, may park it again, which replaces the name and reason. | `OK`. Otherwise a technician gets `ERR not_yours`, and a lead `ERR in_progress` or `ERR already_mounted` |
| `UNPARK rack item` | Makes a parked job wait again, in its original place in line. It's for whoever parked it, or a lead. | `OK`, or `ERR not_parked`, or else `ERR not_yours` |
| `RACK rack` | Lists a rack's jobs. | `OK n`, and n lines of `item span weight status [technician]`, or `item span weight parked who reason` |
| `STOPS` | Lists what to chase, by rack name in ASCII order. A rack's pauses come first, by their leads' names in ASCII order, and each counts its waiting jobs. Its parked jobs follow in line order, and each counts the waiting jobs that are lighter and above it. | `OK n`, and n lines of `paused rack who reason count` or `parked rack item who reason count` |

These are for leads only, and reply `OK`:

| Request | What it does |
|-|-|
| `PLAN rack item span weight …` | Adds all of the items to the rack and to the end of the line, or none of them. Send a rack's whole list in one line, or a light item may go out before the server knows of a heavy one under it. A rack holds 200 items, each with its own name. An item can't go below a lighter one that's in progress, even in a paused rack. |
| `CORRECT rack item span weight` | Gives an existing item that span and weight. It keeps its place in line, its status, its technician and any reason for parking, and an open offer lapses when it would have. The figures that it already has are never refused. |
| `RECALL rack item technician` | Takes a job from that technician and puts it back in line, or gets `ERR not_theirs` if someone else has it by now. |
| `REMOVE rack item` | Forgets an item that nobody holds, whether it's waiting, parked or mounted. |
| `PAUSE rack reason` | Stops offers in an existing rack, and ends those that aren't yet accepted. Accepted jobs stay with their holders, and every other request works as usual. Each lead has their own pause, and the rack is paused while it has any. Pausing again replaces only the sender's reason. A pause outlives the rack's last item, and covers items that are planned later. |
| `RESUME rack [name]` | Ends the sender's pause, or else the named person's, even if they've left the crew. It gets `ERR not_paused` if the rack has no pause, and `ERR not_theirs` if it only has other people's. Parked jobs stay parked, and an empty rack is forgotten with its last pause. |

### Correcting an item
A lead sends `CORRECT` with the item's right span and weight, as in `CORRECT r1 ups 1-2 42000`. The
item may have any status, and its rack may be paused. Offers, `RACK` and `STOPS` go by the new figures
at once. A correction is refused if it would make a job in progress unsafe, whether that's the item's
own or another. Then recall that job, or wait until it's done. The reply is the first of these that
applies:
- `ERR in_progress` means that the job's new span doesn't include all of its present one. So a job in
  progress can grow, but can't shrink or move.
- `ERR too_late` means that the job would have a heavier item unmounted below it.
- `ERR too_close` means that the job would overlap or touch another that's in progress.

To move a job that's in progress, first `PAUSE` its rack, which ends an offer and keeps the job from
going out again. If it's accepted, have its holder stop and `RETURN` it, or `RECALL` it once they've
stopped. Then `CORRECT` it, and `RESUME`. It keeps its place in line. Or, if it's going in at the
right units anyway, correct its record once it's mounted.

### Errors
A refused request gets `ERR reason` and changes nothing. src/refusal.stet lists the reasons. Accepting
an offer too late gets `ERR not_yours`. If the disk fails or memory is full, the reply is
`ERR not_saved` or `ERR maybe_saved`. While nothing can be saved, `RACK`, `STOPS` and a holder's
`NEXT` still answer as usual. The server closes the connection after a failed sign-in, an unknown
command, `ERR line_too_long` (over 20,000 bytes) or `ERR server_full`.

## What to watch for
**A pause doesn't reach someone who has accepted a job.** Their handheld gets the usual replies, so
the lead has to tell them to stop. `RACK` shows who they are. Nor is a holder told of a correction,
until they send `NEXT`, or of a recall, so check that they've stopped before you recall their job.

**An accepted job never lapses.** If its holder goes silent, it holds up the jobs that wait for it
until a lead recalls it.

**`ACCEPT` accepts your present offer of that item.** If an earlier offer ended and the job was
moved, that may be at other units than the ones you saw. So a handheld that has missed a reply to
`NEXT` should ask again before it accepts.

**Sending a request again can undo something newer.** After `ERR maybe_saved` or a lost connection,
the first request may have worked, and others may have acted since. The server can't tell a repeat
from a new request, so look before you repeat one of these:

| A repeated | Can | First look at |
|-|-|-|
| `REMOVE` | remove a newer item that was planned under the same name | `RACK` |
| `CORRECT` | undo a newer correction | `RACK` |
| `UNPARK` | put back in line a job that has been parked again | `STOPS` |
| `RESUME` | end a newer pause by the same lead | `STOPS` |
| `RETURN`, `PARK` or `RECALL` | take a job that its holder has taken again | `RACK` |

Send it again only if the listing still shows what you meant to change. If it may be something newer
that looks the same, ask whoever it belongs to. After `ERR not_saved` nothing was changed, so you can
simply try again.

## What's proved
A crew can rely on these promises. Each is proved for every input, by `stet prove`.

1. **Heavy gear goes in first.** No job is offered or accepted while a heavier item below it is
   unmounted, even if that item is parked.
2. **Nobody works right beside you.** There's always a free unit between two jobs in progress in a
   rack, and no correction takes a unit from a job while you hold it.
3. **Your job is yours.** A job has one holder at most, and a technician holds one job at most. Nobody
   else can accept, mount, return or park it, and a recall takes it only if it names you.
4. **No job loses its place.** One that's given back, recalled, unparked or not accepted in time waits
   where it was in line. At your turn, you get the first safe job that's neither parked nor in a
   paused rack.
5. **Stopped work isn't handed out.** A parked job is never offered, and a paused rack has no offers.
   A lead's pause ends only by their own `RESUME`, or by one that names them.

It's also proved that only a lead can use the leads' commands, and that everyone acts in the name
that they signed in with. A command changes only what it's asked to, apart from ending offers that
have lapsed, and only succeeds once the store has said that it's saved. `stet prove --list-claims`
prints every claim, including exactly when each change is refused.

These promises are about the server's records, which can't see a technician who works on after a
recall. The proofs trust the store, assume that this server wrote the data, and don't rule out a panic.

## What's only tested
These are tested, and not proved:
- Waiting handhelds get their turns in the order that they asked, and hear of the job that they got.
- An offer stays open for the right time, and then lapses even if no request comes.
- A confirmed change survives a crash or a power failure, and one that fails is never answered `OK`.
- A token signs in the right person and stays secret, and the right people are leads.
- Requests are read as this page says, and none that's allowed is turned away.
- Replies are written as this page says. Each refusal gets the right error, and `RACK` and `STOPS`
  list and count the right jobs.

`stet test` runs the real server on a simulated network, disk and clock. It tries examples of each
command, and compares the server with a plain model over random requests, races and faults. It also
checks the spacing and the weight order at every step of simulated crews, though those crews get no
corrections. `--thorough` tries more faults, and `--scripts` also runs the built server with 300
technicians, and with 1,000 lapsed offers in little memory.

AGENTS.md says where everything is in the code.
