// Runs the built server at its largest sizes: 300 technicians fill racks of 200 items, which have
// the longest names. The server is then killed, and has to come back with every item mounted.
// Before they start, the lead parks every job and pauses every rack, and then undoes it all.
// When they've finished, the lead corrects every item, and those figures have to survive too.
//
// The test runner starts this in an empty folder, and sets PROGRAM and PORT.
import exec
import settings
import tasks
import server/listener
import ./helpers/client { as_member, ask, expect_reply, read_reply, start_server }

const technician_count = 300
const rack_count = 10
const items_per_rack = 200

// Each rack is listed from the top down. In the even ones every item is heavier than the one above,
// so only one is ever available, and it's the last in line. In the odd ones they weigh the same.
fn plan_racks(edit lead: listener.Connection) {
  for rack in 0..rack_count {
    items = List.filled_by(items_per_rack, i => {
      unit = 1_000 - i
      "{i.zero_pad(64)} {unit}-{unit} {9_000_000 + (if rack % 2 == 0 { i } else { 0 })}"
    })

    expect_reply(edit lead, "PLAN {rack.zero_pad(64)} {items.join(" ")}", "OK")
  }
}

fn stop_and_restart_work(edit lead: listener.Connection) {
  reason = "r".repeat(64)
  racks = List.filled_by(rack_count, rack => rack.zero_pad(64))
  items = List.filled_by(items_per_rack, item => item.zero_pad(64))
  for rack in racks {
    expect_reply(edit lead, "PAUSE {rack} {reason}", "OK")
    for item in items { expect_reply(edit lead, "PARK {rack} {item} {reason}", "OK") }
  }

  expect_reply(edit lead, "STOPS", "OK {rack_count * (1 + items_per_rack)}")
  for rack in racks {
    for stopped in ["paused {rack}"] + items.map(item => "parked {rack} {item}") {
      if read_reply(edit lead) != "{stopped} lee {reason} 0" { panic("a wrong line of STOPS") }
    }
  }

  for rack in racks {
    for item in items { expect_reply(edit lead, "UNPARK {rack} {item}", "OK") }
    expect_reply(edit lead, "RESUME {rack}", "OK")
  }
}

shared port Progress = Tally { add_mounted, is_finished }
type Tally { mounted: Int = 0 }

fn Tally.add_mounted(edit self) { @mounted += 1 }

fn Tally.is_finished(self) -> Bool { @mounted >= rack_count * items_per_rack }

// Returns the jobs that this technician mounted.
fn work_shift(edit handheld: listener.Connection) -> List<Text> {
  var mounted = List<Text>()
  while not Progress.is_finished() {
    reply = ask(edit handheld, "NEXT 1")
    if reply == "NONE" { continue }
    ["OFFER", rack, item, _, _] = reply.words().list() else panic("an odd reply to NEXT")
    expect_reply(edit handheld, "ACCEPT {rack} {item}", "OK")
    expect_reply(edit handheld, "MOUNTED {rack} {item}", "OK")
    mounted.push("{rack} {item}")
    Progress.add_mounted()
  }

  mounted
}

fn corrected_item(item: Int) -> Text { "{item.zero_pad(64)} {1 + item}-1000 {10_000_000 - item}" }

fn correct_racks(edit lead: listener.Connection) {
  for rack in 0..rack_count {
    for item in 0..items_per_rack {
      expect_reply(edit lead, "CORRECT {rack.zero_pad(64)} {corrected_item(item)}", "OK")
    }
  }
}

fn expect_all_mounted(edit lead: listener.Connection) {
  for rack in 0..rack_count {
    expect_reply(edit lead, "RACK {rack.zero_pad(64)}", "OK {items_per_rack}")
    for item in 0..items_per_rack {
      line = read_reply(edit lead)
      if not line.contains(" mounted ") { panic("a mounted item was forgotten") }
      if not line.starts_with("{corrected_item(item)} ") { panic("a correction was forgotten") }
    }
  }
}

fn main() {
  port = settings.port("PORT") else panic("PORT isn't set")
  technicians = List.filled_by(technician_count, i => "t{i}")
  server = start_server(port, technicians)
  as_member(port, "lee", lead => plan_racks(edit lead))
  as_member(port, "lee", lead => stop_and_restart_work(edit lead))

  with Progress = Tally {} {
    shifts =
      tasks.map(technicians, name => as_member(port, name, handheld => work_shift(edit handheld)))
    jobs = shifts.flat_map(shift => shift)
    if Set.of(jobs).size != jobs.size { panic("a job was mounted twice") }
  }

  as_member(port, "lee", lead => correct_racks(edit lead))

  _ = exec.stop(server, :kill, 10s)
  restarted = start_server(port, technicians)
  as_member(port, "lee", lead => expect_all_mounted(edit lead))
  if exec.stop(restarted, :term, 10s) is not :exited(0) { panic("the server didn't stop cleanly") }
}
