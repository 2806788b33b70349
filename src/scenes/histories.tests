// Compares the real server's replies with the model's, over random requests, races and faults.
import concurrency_check { Call, Timing }
import sim
import tasks
import server/scenarios { close, move_clock, set_disk_fault, wait }
import ./helpers {
  receive, restart, restart_after_power_loss, send, token_of, usual_technicians, with_server,
}
import ./model { is_lead, Model }

with scenarios, Offers = OfferLog {}

// ## Random requests

// Few racks, names, units and weights, so that jobs often collide, tie or wait for each other.
fn any_job() -> Text { "r{Sim.below(2)} i{Sim.below(5)}" }

fn any_figures() -> Text {
  bottom = 1 + Sim.below(7)
  "{bottom}-{bottom + Sim.below(3)} {1 + Sim.below(3)}"
}

// A span that often includes the one that a job has, so that a job in progress can take it.
fn any_wide_figures() -> Text { "{1 + Sim.below(3)}-{5 + Sim.below(5)} {1 + Sim.below(3)}" }

fn any_plan() -> Text { "PLAN {any_job()} {any_figures()}" }

// The offers that technicians have had, each as "rack item technician". Some are long over.
shared port Offers = OfferLog { note, latest }
type OfferLog { offers: List<Text> = [] }

fn OfferLog.note(edit self, who: Str, reply: Str) {
  if reply.words().list() is ["OFFER", rack, item, ..] { @offers.push("{rack} {item} {who}") }
}

fn OfferLog.latest(self) -> List<Text> { @offers.last_items(3) }

// Usually takes back a recent offer, and sometimes names any job and technician.
fn any_recall() -> Text {
  "RECALL {sim.one_of(Offers.latest() + ["{any_job()} {sim.one_of(usual_technicians)}"])}"
}

// Usually names a job that was lately offered, which may have any status by now.
fn any_recent_job() -> Text {
  sim.one_of(Offers.latest().map(offer => copy offer.cut_last(' ').0) + [any_job()])
}

fn any_unpark() -> Text { "UNPARK {any_recent_job()}" }

fn any_reason() -> Text { sim.one_of(["lost", "bent"]) }

// A rack is resumed more often than it's paused, so that work mostly goes on.
fn any_lead_stop_request() -> Text {
  match Sim.below(7) {
    0 => "PARK {any_job()} {any_reason()}"
    1 => any_unpark()
    2 => "PAUSE r{Sim.below(2)} {any_reason()}"
    3 => "STOPS"
    4 => "RESUME r{Sim.below(2)}"
    else => "RESUME r{Sim.below(2)} {sim.one_of(["lee", "lou", "lee", "lou", "ann"])}"
  }
}

fn any_lead() -> Text { sim.one_of(["lee", "lou"]) }

fn any_lead_request() -> Text {
  match Sim.below(11) {
    0 => "REMOVE {any_job()}"
    1 => any_recall()
    2 => "RACK r{Sim.below(2)}"
    3..=5 => any_plan()
    6 => "CORRECT {any_job()} {any_figures()}"
    7 => "CORRECT {any_recent_job()} {sim.one_of([any_figures(), any_wide_figures()])}"
    else => any_lead_stop_request()
  }
}

// Usually reports on `job`, which the technician was last told about, and sometimes on any other.
fn any_technician_request(job: Text?) -> Text {
  verb = sim.one_of(["ACCEPT", "ACCEPT", "MOUNTED", "MOUNTED", "RETURN"])
  match Sim.below(10) {
    0 => "{verb} {any_job()}"
    1 => "NEXT 0"
    2 => "PARK {job else any_job()} {any_reason()}"
    3 => if Sim.below(3) == 0 { "STOPS" } else { any_unpark() }
    else => if job is some(name) { "{verb} {name}" } else { "NEXT 0" }
  }
}

fn any_request(who: Str, job: Text?) -> Text {
  if is_lead(who) { any_lead_request() } else { any_technician_request(job) }
}

// One sender in `lead_odds` is a lead.
fn any_sender(lead_odds: Int) -> Text {
  if Sim.below(lead_odds) == 0 { any_lead() } else { sim.one_of(usual_technicians) }
}

data Step { who: Text, request: Text }

fn any_step_by(who: Str, model: Model) -> Step {
  Step { who, request: any_request(who, model.name_of_held_job(who)) }
}

// ## One request at a time

fn expect_model_reply(edit model: Model, step: Step) {
  reply = send(step.who, step.request)
  expect reply == model.answer(step.who, step.request)
  Offers.note(step.who, reply)
}

fn let_offers_lapse(edit model: Model) {
  move_clock(30s)
  model.let_offers_lapse()
}

test "one request at a time, the server answers as the model does" (_seed: sim.Seed) {
  with_server(() => {
    simulate(only: [], () => {
      var model = Model {}
      for i in 0..160 {
        if Sim.below(30) == 0 { let_offers_lapse(edit model) }
        who = if i < 12 { any_lead() } else { any_sender(lead_odds: 4) }
        step = any_step_by(who, model)
        expect_model_reply(edit model, step)
      }
    })
  })
}

// ## Waiting in the queue

// One of a technician's connections.
data Handheld { connection: Text, who: Text }

fn Handheld.sign_in(self) {
  expect send(@connection, "HELLO {token_of(@who)}") == "OK {@who}"
}

// Each handheld in turn has to have heard whatever it would be told if it asked now, unless that's
// NONE. Returns those that are still waiting.
fn expect_queue_served(edit model: Model, queue: [Handheld]) -> List<Handheld> {
  var waiting = List<Handheld>()
  for handheld in queue {
    expected = model.answer(handheld.who, "NEXT 0")
    Offers.note(handheld.who, expected)
    if expected == "NONE" { waiting.push(handheld) }
    expect receive(handheld.connection) == (if expected == "NONE" { "" } else { expected })
  }

  waiting
}

test "no handheld waits while the model has a job for its technician" (_seed: sim.Seed) {
  with_server(accept_within: 1h, () => {
    simulate(only: [], () => {
      handhelds =
        List.filled_by(6, i => Handheld { connection: "h{i}", who: sim.one_of(usual_technicians) })
      for handheld in handhelds { handheld.sign_in() }

      var model = Model {}, queue = List<Handheld>()
      for _ in 0..80 {
        handheld = sim.one_of(handhelds)
        if Sim.below(15) == 0 {
          move_clock(1h)
          wait(250ms)
          model.let_offers_lapse()
        } else if Sim.below(4) == 0 {
          expect_model_reply(edit model, Step { who: "lee", request: any_lead_request() })
        } else if not queue.has(handheld) {
          request = any_technician_request(model.name_of_held_job(handheld.who))
          expected = model.answer(handheld.who, request)
          Offers.note(handheld.who, expected)
          if expected == "NONE" {
            expect send(handheld.connection, "NEXT", 100ms) == ""
            queue.push(handheld)
          } else {
            expect send(handheld.connection, request) == expected
          }
        } else if Sim.below(4) == 0 {
          close(handheld.connection)
          handheld.sign_in()
          queue.retain(other => other != handheld)
        }

        queue = expect_queue_served(edit model, queue)
      }
    })
  })
}

// Handhelds ask a few milliseconds apart while others' changes are being saved. Jobs come a few at
// a time, so a handheld may find none just before one is planned or freed.
test "however slow the disk is, jobs go to handhelds in the order that they asked" (
  _seed: sim.Seed,
) {
  with_server(() => {
    leads = List.filled_by(5, i => Handheld { connection: "lead{i}", who: "lee" })
    for lead in leads { lead.sign_in() }
    expect send("lead0", "PLAN q x 1-1 5\nPAUSE q lunch") == "OK\nOK"

    simulate(only: [], () => {
      sim.set_max_delay(0s)
      set_disk_fault(:slow(sim.one_of([3ms, 30ms, 100ms])))

      var steps = List<(Duration, Text, Text)>(), at = 0s
      for i, lead in leads {
        at += sim.one_of([1ms, 25ms, 75ms])
        request = sim.one_of(["PLAN r i{i} {2 * i + 1}-{2 * i + 1} 5", "PAUSE q reason{i}"])
        steps.push((at, lead.connection, request))

        at += sim.one_of([1ms, 25ms, 75ms])
        if usual_technicians.get(i) is some(name) { steps.push((at, name, "NEXT")) }
      }

      _ = tasks.map(steps, ((delay, connection, request)) => {
        wait(delay)
        send(connection, request, 2s)
      })

      expect send("lead0", "PLAN r a 20-20 5 b 30-30 5 c 40-40 5 d 50-50 5") == "OK"
      wait(1s)
      listing = send("lead0", "RACK r")
      holders =
        listing.lines()[1..=usual_technicians.size].map(row => copy (row.cut_last(' ').1 else ""))
      expect holders == usual_technicians
    })
  })
}

// ## Concurrent requests

// The clock is one more caller. Its one request moves it on far enough to end every open offer.
const time_passes = Step { who: "clock", request: "" }

// Takes the step at a pace that makes it overlap with other people's.
fn record(step: Step, gaps: [Duration] = [0s, 0s, 1ms, 100ms]) -> Call<Step, Text> {
  concurrency_check.call(step, Timing { gaps }, _ => {
    if step != time_passes { return send(step.who, step.request, 5s) }
    move_clock(30s)
    ""
  })
}

fn fits(edit model: Model, call: Call<Step, Text>) -> Bool {
  if call.request != time_passes {
    return call.result == model.answer(call.request.who, call.request.request)
  }

  model.let_offers_lapse()
  true
}

// Some order of the calls has to explain their replies, and what the racks hold afterwards.
fn expect_some_order(first: Model, calls: [List<Call<Step, Text>>], racks: [Str]) {
  requests = racks.map(rack => "RACK {rack}") + ["STOPS"]
  listings = requests.map(request => record(Step { who: "lee", request }))
  history = concurrency_check.merge(calls + [listings])
  expect history.all(call => call.result is not none)
  expect concurrency_check.find_violation(first, history, fits) is none
}

// A slow disk keeps each change in flight while others arrive.
fn maybe_slow_the_disk() {
  if Sim.below(2) == 0 { set_disk_fault(:slow(30ms), optional: true) }
}

fn record_eight_requests(who: Str) -> List<Call<Step, Text>> {
  var calls = List<Call<Step, Text>>(), held: Text? = none
  for _ in 0..8 {
    var request = any_request(who, held)
    if request == "NEXT 0" { request = "NEXT {Sim.below(2)}" }
    call = record(Step { who, request })
    Offers.note(who, call.result else "")
    match (request.words().list(), (call.result else "").words().list()) {
      (_, ["OFFER" | "HELD", rack, item, ..]) => held = "{rack} {item}"
      (["MOUNTED" | "RETURN" | "PARK", ..], ["OK"]) | (_, ["ERR", "not_yours"]) => held = none
      else => {}
    }

    calls.push(call)
  }

  calls
}

test "concurrent claims, completions and lapses match some sequential order" (_seed: sim.Seed) {
  with_server(() => {
    simulate(only: [], () => {
      var first = Model {}
      for _ in 0..8 {
        expect_model_reply(edit first, Step { who: "lee", request: any_plan() })
      }

      maybe_slow_the_disk()
      calls = tasks.map(["lee", "ann", "bob", "cy", "clock"], who => {
        if who != "clock" { return record_eight_requests(who) }
        List.filled_by(Sim.below(4), _ => record(time_passes, [15ms, 101ms, 160ms, 400ms]))
      })

      expect_some_order(first, calls, ["r0", "r1"])
    })
  })
}

// ## Races
// These are short, so that each is run in many orders.

// Takes all of the steps at about the same time.
fn race(steps: [Step]) -> List<Call<Step, Text>> {
  maybe_slow_the_disk()
  tasks.map(steps, step => record(step, [0s, 0s, 1ms, 15ms]))
}

// Takes the `opening` steps in order, and then races those that `draw_steps` picks for each run.
fn expect_race_fits_model(opening: [Step], draw_steps: fn() -> List<Step>) {
  var first = Model {}
  for step in opening { expect_model_reply(edit first, step) }
  simulate(only: [], () => {
    calls: List<List<Call<Step, Text>>> = race(draw_steps()).map(call => [call])
    expect_some_order(first, calls, ["r1"])
  })
}

test "an ACCEPT that races the end of its offer wins or loses cleanly" {
  opening = [
    Step { who: "lee", request: "PLAN r1 a 3-3 5" },
    Step { who: "ann", request: "NEXT 0" },
  ]
  lead_requests = [
    "RACK r1",
    "RECALL r1 a ann",
    "RECALL r1 a bob",
    "REMOVE r1 a",
    "PLAN r1 heavy 1-1 9",
    "CORRECT r1 a 4-4 6",
    "CORRECT r1 a 3-4 6",
    "PARK r1 a lost",
    "PAUSE r1 lunch",
  ]
  with_server(() => {
    expect_race_fits_model(opening, () => [
      Step { who: "ann", request: "ACCEPT r1 a" },
      time_passes,
      Step { who: "bob", request: "NEXT 0" },
      Step { who: "lee", request: sim.one_of(lead_requests) },
    ])
  })
}

test "a pause that races a holder and a waiting handheld leaves no offer open" {
  opening = [
    Step { who: "lee", request: "PLAN r1 a 3-3 5" },
    Step { who: "lee", request: "PLAN r1 b 4-4 5" },
    Step { who: "ann", request: "NEXT 0" },
  ]
  with_server(() => {
    expect_race_fits_model(opening, () => [
      Step { who: "bob", request: "NEXT 1" },
      Step { who: "ann", request: sim.one_of(["ACCEPT r1 a", "PARK r1 a lost", "RETURN r1 a"]) },
      Step { who: "lee", request: "PAUSE r1 lunch" },
    ])
    expect not send("lee", "RACK r1").contains("offered")
  })
}

test "two leads who pause and resume at once match some sequential order" {
  opening = [
    Step { who: "lou", request: "PLAN r1 a 3-3 5" },
    Step { who: "lou", request: "PAUSE r1 cabling" },
  ]
  with_server(() => {
    expect_race_fits_model(opening, () => [
      Step { who: "lee", request: sim.one_of(["PAUSE r1 power", "RESUME r1", "RESUME r1 lou"]) },
      Step { who: "lou", request: sim.one_of(["PAUSE r1 fibre", "RESUME r1", "RESUME r1 lee"]) },
      Step { who: "ann", request: "NEXT 0" },
    ])
  })
}

test "a correction that races an offer either blocks it or is refused" {
  with_server(() => {
    expect send("lee", "PLAN r1 a 1-1 5 b 9-9 5") == "OK"
    expect send("ann", "NEXT") == "OFFER r1 a 1-1 5"

    simulate(only: [], () => {
      (figures, refusal) = sim.one_of([("1-1 6", "ERR too_late"), ("1-8 5", "ERR too_close")])
      steps = [
        Step { who: "lee", request: "CORRECT r1 a {figures}" },
        Step { who: "bob", request: "NEXT 0" },
      ]
      replies = race(steps).map(call => call.result else "")
      listing = send("lee", "RACK r1")
      if replies[0] == "OK" {
        expect replies[1] == "NONE" and listing == "OK 2\na {figures} offered ann\nb 9-9 5 waiting"
      } else {
        expect replies == [refusal, "OFFER r1 b 9-9 5"]
        expect listing == "OK 2\na 1-1 5 offered ann\nb 9-9 5 offered bob"
      }
    })
  })
}

test "as an offer runs out, either its holder accepts it or the next in the queue gets it" {
  with_server(accept_within: 1s, () => {
    expect send("lee", "PLAN r1 a 3-3 5") == "OK"
    simulate(only: [], () => {
      expect send("ann", "NEXT") == "OFFER r1 a 3-3 5"  // This returns 100 ms after the offer.
      maybe_slow_the_disk()
      (accepted, next) = tasks.all(
        () => {
          wait(880ms + 2ms * Sim.below(20))
          send("ann", "ACCEPT r1 a")
        },
        () => send("bob", "NEXT 2", 5s),
      )

      // `stet test` reports an expect that no run reaches, so both outcomes are known to happen.
      if accepted == "OK" {
        expect next == "NONE" and send("lee", "RACK r1") == "OK 1\na 3-3 5 accepted ann"
      } else {
        expect accepted == "ERR not_yours" and next == "OFFER r1 a 3-3 5"
      }
    })
  })
}

// ## Faults

// Half of these are RACK, STOPS or NEXT.
fn any_step_or_look(model: Model) -> Step {
  who = any_sender(lead_odds: 3)
  if Sim.below(2) == 1 { return any_step_by(who, model) }
  Step { who, request: sim.one_of(["RACK r0", "RACK r1", "STOPS", "NEXT 0", "NEXT 0"]) }
}

fn Step.only_looks(self, model: Model) -> Bool {
  @request.starts_with("RACK")
    or @request == "STOPS"
    or (@request == "NEXT 0" and model.name_of_held_job(@who) is not none)
}

test "while nothing can be saved, a request that only looks gets the model's reply" (
  _seed: sim.Seed,
) {
  with_server(() => {
    simulate(only: [], () => {
      var model = Model {}
      for i in 0..40 {
        step = if i < 10 {
          Step { who: "lee", request: any_plan() }
        } else {
          any_step_or_look(model)
        }

        expect_model_reply(edit model, step)
      }

      is_full = Sim.below(2) == 0  // Otherwise writes work, and it's the syncs that fail.
      set_disk_fault(if is_full { :full } else { :error }, optional: true)
      for _ in 0..30 {
        if Sim.below(10) == 0 { let_offers_lapse(edit model) }
        step = any_step_or_look(model)
        var after = copy model
        expected = after.answer(step.who, step.request)
        reply = send(step.who, step.request)
        is_unsaved = reply == "ERR not_saved" or (reply == "ERR maybe_saved" and not is_full)
        if step.only_looks(model) or (is_full and expected.starts_with("ERR")) {
          expect reply == expected
        } else {
          expect is_unsaved or (after == model and reply == expected)
        }
      }

      set_disk_fault(:ok)
    })
  })
}

// A job is planned, given back, recalled, mounted and removed.
const plain_shift: List<Step> = [
  Step { who: "lee", request: "PLAN r1 a 1-1 5" },
  Step { who: "ann", request: "NEXT 0" },
  Step { who: "ann", request: "RETURN r1 a" },
  Step { who: "ann", request: "NEXT 0" },
  Step { who: "lee", request: "RECALL r1 a ann" },
  Step { who: "ann", request: "NEXT 0" },
  Step { who: "ann", request: "ACCEPT r1 a" },
  Step { who: "ann", request: "MOUNTED r1 a" },
  Step { who: "lee", request: "REMOVE r1 a" },
]

// A job is parked and unparked, and is then removed while its rack is paused.
const stopped_shift: List<Step> = [
  Step { who: "lee", request: "PLAN r1 a 1-1 5" },
  Step { who: "ann", request: "NEXT 0" },
  Step { who: "ann", request: "PARK r1 a lost" },
  Step { who: "ann", request: "UNPARK r1 a" },
  Step { who: "ann", request: "NEXT 0" },
  Step { who: "lee", request: "PAUSE r1 replan" },
  Step { who: "lee", request: "REMOVE r1 a" },
  Step { who: "lee", request: "RESUME r1" },
]

// A correction of a waiting job, of an offer and of a mounted item, and a repeat.
const corrected_shift: List<Step> = [
  Step { who: "lee", request: "PLAN r1 a 1-1 5" },
  Step { who: "lee", request: "CORRECT r1 a 2-2 6" },
  Step { who: "ann", request: "NEXT 0" },
  Step { who: "lee", request: "CORRECT r1 a 2-4 7" },
  Step { who: "ann", request: "ACCEPT r1 a" },
  Step { who: "ann", request: "MOUNTED r1 a" },
  Step { who: "lee", request: "CORRECT r1 a 5-5 8" },
  Step { who: "lee", request: "CORRECT r1 a 5-5 8" },
]

fn Model.listing(edit self) -> Text { "{@answer("lee", "RACK r1")}\n{@answer("lee", "STOPS")}" }

// Takes the steps until one isn't confirmed. Returns each listing that the rack may then have.
fn take_steps(steps: [Step]) -> List<Text> {
  var model = Model {}
  for step in steps {
    before = model.listing()
    expected = model.answer(step.who, step.request)
    reply = send(step.who, step.request, 10s)
    if reply == expected { continue }

    // If the connection was reset, `send` has opened a new one, which isn't signed in.
    expect Sim.has_faults()
    if reply is "ERR not_saved" | "ERR not_signed_in" { return [before] }
    expect reply is "" | "ERR maybe_saved"
    return [before, model.listing()]
  }

  [model.listing()]
}

// A change that's confirmed has to be kept, and one that gets not_saved mustn't be made. Offers
// last a day here and the clock doesn't jump, so none lapses and the answer is exact.
fn expect_changes_kept(steps: [Step]) {
  with_server(leads: ["lee"], technicians: ["ann"], accept_within: 24h, () => {
    listings = simulate(except: [:clock_jump], () => take_steps(steps))

    // A plain restart shows a change that was written but never synced, and a power loss hides it.
    restart(["lee"])
    listing = send("lee", "RACK r1\nSTOPS")
    expect listings.has(listing)

    restart_after_power_loss(["lee"])
    expect send("lee", "RACK r1\nSTOPS") == listing
  })
}

test "whatever fails, a confirmed plan, offer, report, recall or removal is kept" {
  expect_changes_kept(plain_shift)
}

test "whatever fails, a confirmed park, unpark, pause or resume is kept" {
  expect_changes_kept(stopped_shift)
}

test "whatever fails, a confirmed correction is kept" { expect_changes_kept(corrected_shift) }
