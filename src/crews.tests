// Whole crews fill racks through the real server, while the rules are checked at every step against
// what the technicians are doing on the floor.
import sim { always }
import tasks
import server/scenarios { close, wait }
import ./handheld { connect, crew_settings, reconnect, send, technicians, token_of }
import ./main
import ./model { Entry }

// What's happening at the racks, as the technicians know it. The server can't see this.
type Floor { plan: List<Entry> = [], hands: List<Hands> = [], mounted: List<Entry> = [] }

// A technician works on a job from the server's OK to their ACCEPT, until just before they report.
data Hands { technician: Text, job: Entry }

shared port Site = Floor { add_to_plan, job_named, begin, end, is_safe, is_finished }

fn Floor.add_to_plan(edit self, job: Entry) { @plan.push(job) }

fn Floor.job_named(self, rack: Str, item: Str) -> Entry {
  @plan.first_where(job => job.rack == rack and job.item == item) else panic("it wasn't planned")
}

fn Floor.begin(edit self, technician: Str, job: Entry) { @hands.push(Hands { technician, job }) }

fn Floor.end(edit self, technician: Str, is_mounted: Bool) {
  at = @hands.find_where(hands => hands.technician == technician) else panic("they have no job")
  job = @hands.remove(at).job
  if is_mounted { @mounted.push(job) }
}

// A job collides with itself, so this also catches two technicians who have the same one.
fn Floor.is_safe(self) -> Bool {
  for i, hands in @hands {
    if @mounted.has(hands.job) { return false }
    if @hands[..i].any(other => other.job.collides_with(hands.job)) { return false }
    if @plan.any(job => job.is_heavier_and_below(hands.job) and not @mounted.has(job)) {
      return false
    }
  }

  true
}

fn Floor.is_finished(self) -> Bool { @mounted.size == @plan.size }

with scenarios, Site = Floor {}

fn plan_rack(rack: Str, shapes: [(Int, Int, Int)]) {
  jobs = List.filled_by(shapes.size, i => {
    (bottom, top, weight) = shapes[i]
    Entry { rack, item: "i{i}", bottom, top, weight }
  })

  expect send("lee", "PLAN {rack} {jobs.map(job => job.text()).join(" ")}") == "OK"
  for job in jobs { Site.add_to_plan(job) }
}

// Random racks seldom have equal weights side by side, so the first is written out. It lists a
// light item before the heavier ones under it, and then a heavy one before its neighbors on both
// sides.
fn plan_racks(random_items: Size) {
  plan_rack("r1", [(9, 9, 1), (3, 4, 2), (5, 5, 2), (1, 2, 2)])
  plan_rack("r2", List.filled_by(random_items, _ => {
    bottom = 1 + Sim.below(8)
    (bottom, bottom + Sim.below(2), 1 + Sim.below(3))
  }))
}

// Returns none if there's no clear answer, after connecting again as a handheld would.
fn request(who: Str, line: Str) -> Text? {
  reply = send(who, line, 10s)

  // The last of these means that the server was down when this handheld tried to sign in.
  if reply is not "" | "ERR not_saved" | "ERR maybe_saved" | "ERR not_signed_in" { return reply }

  // The store won't save a rack that breaks its claims, so a retry could hide an unsafe offer.
  expect Sim.has_faults()
  wait(500ms)
  close(who)
  _ = send(who, "HELLO {token_of(who)}", 10s)
  none
}

// What a technician has to tell the server next.
type Errand = ask | accept(Entry) | mount(Entry) | give_back(Entry)

// Returns the next errand, which is the same one if the server didn't answer. A technician
// sometimes answers an offer late, loses the connection or gives a job back.
fn run_errand(who: Str, errand: Errand) -> Errand {
  match errand {
    :ask => {
      reply = request(who, "NEXT 2") else return errand
      if reply == "NONE" { return :ask }
      ["OFFER", rack, item, _, _] = reply.words().list() else panic("an odd reply to NEXT")
      if Sim.below(6) == 5 { wait(1_700ms + 100ms * Sim.below(6)) }
      :accept(Site.job_named(rack, item))
    }
    :accept(job) => {
      reply = request(who, "ACCEPT {job.rack} {job.item}") else return errand
      if reply == "ERR not_yours" { return :ask }
      expect reply == "OK"
      work_on(who, job)
    }
    :mount(job) => {
      reply = request(who, "MOUNTED {job.rack} {job.item}") else return errand
      expect reply == "OK"
      :ask
    }
    :give_back(job) => {
      reply = request(who, "RETURN {job.rack} {job.item}") else return errand
      expect reply is "OK" | "ERR not_yours"  // An earlier try may have worked.
      :ask
    }
  }
}

fn work_on(who: Str, job: Entry) -> Errand {
  Site.begin(who, job)
  if Sim.below(6) == 5 {
    close(who)
    _ = send(who, "HELLO {token_of(who)}", 10s)
  }

  wait(500ms * Sim.below(6))
  is_mounted = Sim.below(5) < 4
  Site.end(who, is_mounted)
  if is_mounted { :mount(job) } else { :give_back(job) }
}

// Each technician starts on their errand, and runs at most `limit` of them. Returns where they got
// to.
fn run_crew(errands: [Errand], limit: Size) -> List<Errand> {
  always(
    () => Site.is_safe(),
    () => tasks.map_index(errands.size, i => {
      var errand = errands[i]
      for _ in 0..limit {
        if errand is :ask and Site.is_finished() { break }
        errand = run_errand(technicians[i], errand)
      }

      errand
    }),
  )
}

fn expect_all_mounted() {
  expect Site.is_finished()
  reconnect(["lee"])
  for rack in ["r1", "r2"] {
    listing = send("lee", "RACK {rack}")
    expect listing.starts_with("OK {listing.count(" mounted ")}\n")
  }
}

fn with_site(scenario: fn()) {
  scenarios.run(main.main, settings: crew_settings() + ["--accept-within", "2s"], () => {
    connect(["lee", "ann", "bob", "cy", "di"])
    scenario()
  })
}

test "a crew keeps its spacing and the weight order at every step, and finishes" {
  with_site(() => {
    simulate(only: [], () => {
      plan_racks(5)
      _ = run_crew([:ask, :ask, :ask, :ask], 200)
    })

    expect_all_mounted()
  })
}

// A server that crashes stays down until `simulate` returns, and the crew then carries on from
// where it was. If a confirmed change had been lost, a job would be refused or handed out again.
test "it still does through crashes, power failures and a bad disk" {
  with_site(() => {
    plan_racks(2)
    errands = simulate(() => run_crew([:ask, :ask, :ask], 4))
    _ = run_crew(errands, 200)
    expect_all_mounted()
  })
}
