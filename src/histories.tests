// Compares the real server's replies with the model's.
import concurrency_check { Call, Timing }
import sim
import tasks
import server/scenarios { move_clock, set_disk_fault }
import ./handheld { connect, crew_settings, send, technicians }
import ./main
import ./model { Model }

with scenarios

// Few racks, names, units and weights, so that jobs often collide, tie or wait for each other.
fn any_job() -> Text { "r{Sim.below(2)} i{Sim.below(5)}" }

fn any_plan() -> Text {
  bottom = 1 + Sim.below(7)
  "PLAN {any_job()} {bottom}-{bottom + Sim.below(3)} {1 + Sim.below(3)}"
}

fn any_lead_request() -> Text {
  match Sim.below(6) {
    0 => "REMOVE {any_job()}"
    1 => "RECALL {any_job()}"
    2 => "RACK r{Sim.below(2)}"
    else => any_plan()
  }
}

// Usually reports on `job`, which the technician was last told about, and sometimes on any other.
fn any_technician_request(job: Text?) -> Text {
  verb = sim.one_of(["ACCEPT", "ACCEPT", "MOUNTED", "MOUNTED", "RETURN"])
  match Sim.below(8) {
    0 => "{verb} {any_job()}"
    1 => "NEXT 0"
    else => if job is some(name) { "{verb} {name}" } else { "NEXT 0" }
  }
}

test "one request at a time, the server answers as the model does" {
  scenarios.run(main.main, settings: crew_settings(), () => {
    connect(["lee", "ann", "bob", "cy", "di"])
    simulate(only: [], () => {
      var model = Model {}
      for step in 0..120 {
        if Sim.below(30) == 0 {
          move_clock(30s)
          model.let_offers_lapse()
        }

        who: Text = if step < 8 or Sim.below(4) == 0 { "lee" } else { sim.one_of(technicians) }
        held = model.held_by(who).map(job => "{job.rack} {job.item}")
        request = if who == "lee" { any_lead_request() } else { any_technician_request(held) }
        expect send(who, request) == model.answer(who, request)
      }
    })
  })
}

data Step { who: Text, request: Text }

// Sends eight requests, at a pace that makes them overlap with other people's.
fn record_calls(who: Str) -> List<Call<Step, Text>> {
  var calls = List<Call<Step, Text>>(), held: Text? = none
  for _ in 0..8 {
    var request = if who == "lee" { any_lead_request() } else { any_technician_request(held) }
    if request == "NEXT 0" { request = "NEXT {Sim.below(2)}" }
    call = concurrency_check.call(
      Step { who, request },
      Timing { gaps: [0s, 0s, 1ms, 100ms] },
      step => send(step.who, step.request, 5s),
    )

    match (request.words().list(), (call.result else "").words().list()) {
      (_, ["OFFER" | "HELD", rack, item, ..]) => held = "{rack} {item}"
      (["MOUNTED" | "RETURN", ..], ["OK"]) | (_, ["ERR", "not_yours"]) => held = none
      else => {}
    }

    calls.push(call)
  }

  calls
}

test "concurrent claims and completions match some sequential order" {
  scenarios.run(main.main, settings: crew_settings(), () => {
    people = ["lee", "ann", "bob", "cy"]
    connect(people)
    simulate(only: [], () => {
      var start = Model {}
      for _ in 0..8 {
        plan = any_plan()
        expect send("lee", plan) == start.answer("lee", plan)
      }

      // A slow disk keeps each change in flight while others arrive.
      if Sim.below(2) == 0 { set_disk_fault(:slow(30ms), optional: true) }
      calls = concurrency_check.merge(tasks.map(people, who => record_calls(who)))
      violation = concurrency_check.find_violation(
        start,
        calls,
        (model, call) => call.result == model.answer(call.request.who, call.request.request),
      )
      expect violation is none
    })
  })
}
