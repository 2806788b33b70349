// Compares the real server's replies with the model's.
import sim
import tasks
import server/scenarios { move_clock }
import ./handheld { connect, crew_settings, send, technicians }
import ./main
import ./model { Model }

with scenarios

// Few racks, names, units and weights, so that jobs often collide, tie or wait for each other.
fn any_job() -> Text { "r{Sim.below(2)} i{Sim.below(5)}" }

fn any_plan() -> Text {
  bottom = 1 + Sim.below(7)
  "PLAN {any_job()} {bottom}-{bottom + Sim.below(3)} {1 + Sim.below(3)}"
}

fn any_lead_request() -> Text {
  match Sim.below(6) {
    0 => "REMOVE {any_job()}"
    1 => "RECALL {any_job()}"
    2 => "RACK r{Sim.below(2)}"
    else => any_plan()
  }
}

// Usually reports on `job`, which the technician was last told about, and sometimes on any other.
fn any_technician_request(job: Text?) -> Text {
  verb = sim.one_of(["ACCEPT", "ACCEPT", "MOUNTED", "MOUNTED", "RETURN"])
  match Sim.below(8) {
    0 => "{verb} {any_job()}"
    1 => "NEXT 0"
    else => if job is some(name) { "{verb} {name}" } else { "NEXT 0" }
  }
}

test "one request at a time, the server answers as the model does" {
  scenarios.run(main.main, settings: crew_settings(), () => {
    connect(["lee", "ann", "bob", "cy", "di"])
    simulate(only: [], () => {
      var model = Model {}
      for step in 0..120 {
        if Sim.below(30) == 0 {
          move_clock(30s)
          model.let_offers_lapse()
        }

        who: Text = if step < 8 or Sim.below(4) == 0 { "lee" } else { sim.one_of(technicians) }
        held = model.held_by(who).map(job => "{job.rack} {job.item}")
        request = if who == "lee" { any_lead_request() } else { any_technician_request(held) }
        expect send(who, request) == model.answer(who, request)
      }
    })
  })
}
