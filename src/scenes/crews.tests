// Whole crews fill racks through the real server while their lead changes the plan. The rules are
// checked at every step against what the technicians are doing on the floor.
import sim { always, FaultKind }
import tasks
import server/scenarios { close, wait }
import ./helpers { reconnect, send, token_of, usual_technicians, with_server }
import ./model { Entry }

// What's happening at the racks, as the crew knows it. The server can't see this.
type Floor {
  plan: List<Entry> = [],
  in_doubt: List<Entry> = [],  // The lead has asked to add or remove these, and has no answer yet.
  removed: List<Entry> = [],
  hands: List<Hands> = [],
  mounted: List<Entry> = [],
  chores: List<Chore> = [],
}

// A technician works on a job from the server's OK to their ACCEPT, until just before they report.
data Hands { technician: Text, job: Entry }

// What the lead has to do.
type Chore =
  | add(Entry)
  | remove(Entry)
  | recall(technician: Text, job: Entry)
  | unpark(Entry)
  | pause(rack: Text)
  | resume(rack: Text)

shared port Site = Floor {
  add_to_plan,
  doubt,
  add_to_removed,
  planned,
  job_named,
  begin,
  end,
  add_chore,
  first_chore,
  finish_chore,
  has_chore,
  is_safe,
  is_finished,
}

fn Floor.add_to_plan(edit self, job: Entry) {
  @in_doubt.retain(other => other != job)
  @plan.push(job)
}

fn Floor.doubt(edit self, job: Entry) {
  @plan.retain(other => other != job)
  @in_doubt.push_unique(job)
}

fn Floor.add_to_removed(edit self, job: Entry) {
  @in_doubt.retain(other => other != job)
  @removed.push(job)
}

fn Floor.planned(self) -> List<Entry> { @plan }

// An item may be removed while its offer is still on the way to a handheld.
fn Floor.job_named(self, rack: Str, item: Str) -> Entry {
  known = @plan + @in_doubt + @removed
  known.first_where(job => job.rack == rack and job.item == item) else panic("it wasn't planned")
}

fn Floor.begin(edit self, technician: Str, job: Entry) { @hands.push(Hands { technician, job }) }

fn Floor.end(edit self, technician: Str, is_mounted: Bool) {
  at = @hands.find_where(hands => hands.technician == technician) else panic("they have no job")
  job = @hands.remove(at).job
  if is_mounted { @mounted.push(job) }
}

fn Floor.add_chore(edit self, chore: Chore) { @chores.push(chore) }

fn Floor.first_chore(self) -> Chore? { @chores.first() }

fn Floor.finish_chore(edit self) { _ = @chores.remove(0) }

fn Floor.has_chore(self, chore: Chore) -> Bool { @chores.has(chore) }

// A job collides with itself, so this also catches two technicians who have the same one.
fn Floor.is_safe(self) -> Bool {
  for i, hands in @hands {
    if @mounted.has(hands.job) or @removed.has(hands.job) { return false }
    if @hands[..i].any(other => other.job.collides_with(hands.job)) { return false }
    if @plan.any(job => job.is_heavier_and_below(hands.job) and not @mounted.has(job)) {
      return false
    }
  }

  true
}

fn Floor.is_finished(self) -> Bool { @chores.is_empty() and @plan.all(job => @mounted.has(job)) }

with scenarios, Site = Floor {}

// ## The plan

fn plan_rack(rack: Str, shapes: [(Int, Int, Int)]) {
  jobs = List.filled_by(shapes.size, i => {
    (bottom, top, weight) = shapes[i]
    Entry { rack, item: "i{i}", bottom, top, weight }
  })

  expect send("lee", "PLAN {rack} {jobs.map(job => job.text()).join(" ")}") == "OK"
  for job in jobs { Site.add_to_plan(job) }
}

fn any_shape() -> (Int, Int, Int) {
  bottom = 1 + Sim.below(8)
  (bottom, bottom + Sim.below(2), 1 + Sim.below(3))
}

// Random racks seldom have equal weights side by side, so the first is written out. It lists a
// light item before the heavier ones under it, and then a heavy one before its neighbors on both
// sides.
fn plan_racks(random_items: Size) {
  plan_rack("r1", [(9, 9, 1), (3, 4, 2), (5, 5, 2), (1, 2, 2)])
  plan_rack("r2", List.filled_by(random_items, _ => any_shape()))
}

// The lead adds some items late, and tries to remove one of the first ones. A rack may be paused
// meanwhile.
fn add_any_chores() {
  paused: List<Text> = sim.one_of([[], ["r1"], ["r2"]])
  for rack in paused { Site.add_chore(:pause(rack)) }
  for i in 0..Sim.below(4) {
    (bottom, top, weight) = any_shape()
    late = Entry { rack: sim.one_of(["r1", "r2"]), item: "late{i}", bottom, top, weight }
    Site.add_chore(:add(late))
    if i == 1 { Site.add_chore(:remove(sim.one_of(Site.planned()))) }
  }

  for rack in paused { Site.add_chore(:resume(rack)) }
}

// Returns none if there's no clear answer, after connecting again as a handheld would.
fn request(who: Str, line: Str) -> Text? {
  reply = send(who, line, 10s)

  // The last of these means that the server was down when this handheld tried to sign in.
  if reply is not "" | "ERR not_saved" | "ERR maybe_saved" | "ERR not_signed_in" { return reply }

  // The store won't save a rack that breaks its claims, so a retry could hide an unsafe offer.
  expect Sim.has_faults()
  wait(500ms)
  close(who)
  _ = send(who, "HELLO {token_of(who)}", 10s)
  none
}

// ## The technicians

// What a technician has to do next.
type Errand = ask | accept(Entry) | mount(Entry) | give_back(Entry) | park(Entry) | stay_away(Entry)

// A technician may hear that an item is gone only if the lead has asked to remove it.
fn is_gone(job: Entry, reply: Str) -> Bool {
  reply == "ERR no_such_item" and not Site.planned().has(job)
}

// Returns the next errand, which is the same one if the server didn't answer. A technician
// sometimes answers an offer late, loses the connection, or else gives a job back, parks it or
// walks away from it.
fn run_errand(who: Str, errand: Errand) -> Errand {
  match errand {
    :ask => {
      reply = request(who, "NEXT 2") else return errand
      if reply == "NONE" { return :ask }
      ["OFFER", rack, item, _, _] = reply.words().list() else panic("an odd reply to NEXT")
      if Sim.below(6) == 5 { wait(1_700ms + 100ms * Sim.below(6)) }
      :accept(Site.job_named(rack, item))
    }
    :accept(job) => {
      reply = request(who, "ACCEPT {job.rack} {job.item}") else return errand
      if reply == "ERR not_yours" or is_gone(job, reply) { return :ask }
      expect reply == "OK"
      work_on(who, job)
    }
    :mount(job) => {
      reply = request(who, "MOUNTED {job.rack} {job.item}") else return errand
      expect reply == "OK" or (is_gone(job, reply) and Sim.has_faults())
      :ask
    }
    :give_back(job) => {
      reply = request(who, "RETURN {job.rack} {job.item}") else return errand

      // After a fault, an earlier try may have worked.
      expect reply == "OK"
        or (Sim.has_faults() and (reply == "ERR not_yours" or is_gone(job, reply)))
      :ask
    }
    :park(job) => {
      reply = request(who, "PARK {job.rack} {job.item} no-rails") else return errand

      // After a fault, an earlier try may have worked, and the lead may then have removed the item.
      expect reply == "OK" or (is_gone(job, reply) and Sim.has_faults())
      Site.add_chore(:unpark(job))
      :ask
    }
    :stay_away(job) => {
      wait(500ms)
      if Site.has_chore(:recall(who, job)) { errand } else { :ask }
    }
  }
}

fn work_on(who: Str, job: Entry) -> Errand {
  Site.begin(who, job)
  if Sim.below(6) == 5 {
    close(who)
    _ = send(who, "HELLO {token_of(who)}", 10s)
  }

  wait(500ms * Sim.below(6))
  is_mounted = Sim.below(5) < 4
  Site.end(who, is_mounted)
  if is_mounted { return :mount(job) }
  match Sim.below(3) {
    0 => :give_back(job)
    1 => :park(job)
    else => {
      Site.add_chore(:recall(who, job))
      :stay_away(job)
    }
  }
}

// ## The lead

fn is_already_recalled(reply: Str) -> Bool { reply is "ERR not_in_progress" | "ERR not_theirs" }

// Returns false if the server didn't answer, and the chore has to be tried again.
fn do_chore(chore: Chore) -> Bool {
  match chore {
    :add(job) => {
      Site.doubt(job)
      reply = request("lee", "PLAN {job.rack} {job.text()}") else return false
      expect reply is "OK" | "ERR too_late" or (reply == "ERR duplicate_item" and Sim.has_faults())
      if reply == "ERR too_late" { Site.add_to_removed(job) } else { Site.add_to_plan(job) }
    }
    :remove(job) => {
      Site.doubt(job)
      reply = request("lee", "REMOVE {job.rack} {job.item}") else return false
      expect reply is "OK" | "ERR in_progress" or (reply == "ERR no_such_item" and Sim.has_faults())
      if reply == "ERR in_progress" { Site.add_to_plan(job) } else { Site.add_to_removed(job) }
    }
    :recall(technician, job) => {
      line = "RECALL {job.rack} {job.item} {technician}"
      reply = request("lee", line) else return false

      // After a fault, an earlier try may have worked.
      expect reply == "OK" or (Sim.has_faults() and is_already_recalled(reply))

      // The lead sometimes misses the reply and asks again, when the job may be someone else's.
      if Sim.below(2) == 1 {
        wait(500ms * Sim.below(4))
        repeated = request("lee", line) else return false
        expect is_already_recalled(repeated)
      }
    }
    :unpark(job) => {
      reply = request("lee", "UNPARK {job.rack} {job.item}") else return false
      expect reply == "OK"
        or is_gone(job, reply)
        or (reply == "ERR not_parked" and Sim.has_faults())
    }
    // These two are only set when nothing fails.
    :pause(rack) => expect send("lee", "PAUSE {rack} replan") == "OK"
    :resume(rack) => expect send("lee", "RESUME {rack}") == "OK"
  }

  true
}

fn run_lead(limit: Size) {
  for _ in 0..limit {
    if Site.is_finished() { break }
    wait(300ms * Sim.below(6))
    chore = Site.first_chore() else {
      wait(1s)
      continue
    }

    if do_chore(chore) { Site.finish_chore() }
  }
}

// ## The whole crew

fn run_technician(who: Str, first: Errand, limit: Size) -> Errand {
  var errand = first
  for _ in 0..limit {
    if errand is :ask and Site.is_finished() { break }
    errand = run_errand(who, errand)
  }

  errand
}

// Each technician starts on their errand, and they and the lead take at most `limit` turns each.
// Returns where the technicians got to.
fn run_crew(errands: [Errand], limit: Size) -> List<Errand> {
  always(
    () => Site.is_safe(),
    () => {
      (next_errands, _) = tasks.all(
        () => tasks.map_index(
          errands.size,
          i => run_technician(usual_technicians[i], errands[i], limit),
        ),
        () => run_lead(limit),
      )
      next_errands
    },
  )
}

// The server lists just what the lead knows to be planned, and all of it is mounted.
fn expect_all_mounted() {
  expect Site.is_finished()
  reconnect(["lee"])
  for rack in Set.of(Site.planned().map(job => job.rack)) {
    jobs = Site.planned().filter(job => job.rack == rack)
    listing = send("lee", "RACK {rack}")
    expect listing.starts_with("OK {jobs.size}\n")
    expect jobs.all(job => listing.contains("\n{job.text()} mounted "))
  }
}

fn with_site(crew_size: Size, scene: fn()) {
  with_server(leads: ["lee"], technicians: usual_technicians[..crew_size], accept_within: 2s, scene)
}

test "a crew keeps its spacing and the weight order at every step, and finishes" (_seed: sim.Seed) {
  with_site(4, () => {
    simulate(only: [], () => {
      plan_racks(5)
      add_any_chores()
      _ = run_crew([:ask, :ask, :ask, :ask], 200)
    })

    expect_all_mounted()
  })
}

fn kinds_other_than(kinds: [FaultKind]) -> List<FaultKind> {
  FaultKind.all.filter(kind => not kinds.has(kind))
}

// A server that crashes stays down until `simulate` returns, and the crew then carries on from
// where it was. If a confirmed change had been lost, a job would be refused or handed out again.
fn fill_racks_through(faults: [FaultKind]) {
  with_site(3, () => {
    plan_racks(2)
    errands = simulate(except: kinds_other_than(faults), () => run_crew([:ask, :ask, :ask], 4))
    _ = run_crew(errands, 200)
    expect_all_mounted()
  })
}

// Three tests share the kinds of fault, since one alone runs out of steps before it has tried each.
const crashes: List<FaultKind> = [:crash, :process_crash, :power_loss, :torn_power_loss]
const disk_errors: List<FaultKind> = [:error, :disk_full, :cut_short]

test "a crew works safely and finishes through crashes and power failures" {
  fill_racks_through(crashes)
}

test "a crew works safely and finishes through disk errors" { fill_racks_through(disk_errors) }

test "a crew works safely and finishes through delays, clock jumps and every other fault" {
  fill_racks_through(kinds_other_than(crashes + disk_errors))
}

test "a crew works safely and finishes through any fault as its lead plans, removes and recalls" {
  with_site(2, () => {
    plan_rack("r1", [(9, 9, 1), (1, 2, 2)])

    // Ann has walked away from the heavy item, and Bob gets it once it's recalled.
    heavy = Site.job_named("r1", "i1")
    expect send("ann", "NEXT\nACCEPT r1 i1") == "OFFER r1 {heavy.text()}\nOK"
    Site.add_chore(:recall("ann", heavy))
    Site.add_chore(:add(Entry { rack: "r1", item: "late", bottom: 3, top: 4, weight: 3 }))
    Site.add_chore(:remove(Site.job_named("r1", "i0")))

    errands = simulate(() => run_crew([:stay_away(heavy), :ask], 3))
    _ = run_crew(errands, 200)
    expect_all_mounted()
  })
}
