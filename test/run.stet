// Runs the built server at its largest sizes: 300 technicians fill racks of 200 items, which have
// the longest names. The server is then killed, and has to come back with every item mounted.
// Before they start, the lead parks every job and pauses every rack, and then undoes it all.
// When they've finished, the lead corrects every item, and those figures have to survive too.
//
// The test runner starts this in an empty folder, and sets PROGRAM and PORT.
import exec
import net
import settings
import tasks
import server/listener

const technician_count = 300
const rack_count = 10
const items_per_rack = 200

fn token_of(name: Str) -> Text { "a-long-secret-for-{name}" }

fn start_server(port: net.Port) -> exec.Child {
  program = Env.get("PROGRAM") else panic("PROGRAM isn't set")
  names = List.filled_by(technician_count, i => "t{i}") + ["lee"]
  tokens = names.map(name => "{name}:{token_of(name)}").join(",")
  command = exec.any_program(program, ["--listen", "127.0.0.1:{port}", "--lead", "lee"])
  options = exec.Start {
    output: :pipe,
    error: :inherit,
    env: [exec.Variable { name: "TOKENS", value: tokens }],
  }

  :started(server) = exec.start(command, options) else panic("the server didn't start")
  if Exec.stream(server, :output)?.next() is none { panic("the server didn't start") }
  server
}

fn read_reply(edit connection: listener.Connection) -> Text {
  connection.read_line(1_000).utf8_lossy()
}

fn ask(edit connection: listener.Connection, request: Str) -> Text {
  connection.send("{request}\n")
  read_reply(edit connection)
}

fn expect_reply(edit connection: listener.Connection, request: Str, expected: Str) {
  reply = ask(edit connection, request)
  if reply != expected {
    Log.line("expected {expected}, and got {reply}")
    panic("a wrong reply")
  }
}

fn as_member<T: Owned, E>(
  port: net.Port,
  name: Str,
  work: fn(edit listener.Connection) -> T fails E,
) -> T {
  socket = net.connect("127.0.0.1", port)
  var connection = listener.wrap_outgoing(socket.id(), 60s)
  expect_reply(edit connection, "HELLO {token_of(name)}", "OK {name}")
  work(edit connection)
}

// Each rack is listed from the top down. In the even ones every item is heavier than the one above,
// so only one is ever available, and it's the last in line. In the odd ones they weigh the same.
fn plan_racks(edit lead: listener.Connection) {
  for rack in 0..rack_count {
    items = List.filled_by(items_per_rack, i => {
      unit = 1_000 - i
      "{i.zero_pad(64)} {unit}-{unit} {9_000_000 + (if rack % 2 == 0 { i } else { 0 })}"
    })

    expect_reply(edit lead, "PLAN {rack.zero_pad(64)} {items.join(" ")}", "OK")
  }
}

fn stop_and_restart_work(edit lead: listener.Connection) {
  reason = "r".repeat(64)
  racks = List.filled_by(rack_count, rack => rack.zero_pad(64))
  items = List.filled_by(items_per_rack, item => item.zero_pad(64))
  for rack in racks {
    expect_reply(edit lead, "PAUSE {rack} {reason}", "OK")
    for item in items { expect_reply(edit lead, "PARK {rack} {item} {reason}", "OK") }
  }

  expect_reply(edit lead, "STOPS", "OK {rack_count * (1 + items_per_rack)}")
  for rack in racks {
    for stopped in ["paused {rack}"] + items.map(item => "parked {rack} {item}") {
      if read_reply(edit lead) != "{stopped} lee {reason} 0" { panic("a wrong line of STOPS") }
    }
  }

  for rack in racks {
    for item in items { expect_reply(edit lead, "UNPARK {rack} {item}", "OK") }
    expect_reply(edit lead, "RESUME {rack}", "OK")
  }
}

shared port Progress = Tally { add_mounted, is_finished }
type Tally { mounted: Int = 0 }

fn Tally.add_mounted(edit self) { @mounted += 1 }

fn Tally.is_finished(self) -> Bool { @mounted >= rack_count * items_per_rack }

// Returns the jobs that this technician mounted.
fn work_shift(edit handheld: listener.Connection) -> List<Text> {
  var mounted = List<Text>()
  while not Progress.is_finished() {
    reply = ask(edit handheld, "NEXT 1")
    if reply == "NONE" { continue }
    ["OFFER", rack, item, _, _] = reply.words().list() else panic("an odd reply to NEXT")
    expect_reply(edit handheld, "ACCEPT {rack} {item}", "OK")
    expect_reply(edit handheld, "MOUNTED {rack} {item}", "OK")
    mounted.push("{rack} {item}")
    Progress.add_mounted()
  }

  mounted
}

fn corrected_item(item: Int) -> Text { "{item.zero_pad(64)} {1 + item}-1000 {10_000_000 - item}" }

fn correct_racks(edit lead: listener.Connection) {
  for rack in 0..rack_count {
    for item in 0..items_per_rack {
      expect_reply(edit lead, "CORRECT {rack.zero_pad(64)} {corrected_item(item)}", "OK")
    }
  }
}

fn expect_all_mounted(edit lead: listener.Connection) {
  for rack in 0..rack_count {
    expect_reply(edit lead, "RACK {rack.zero_pad(64)}", "OK {items_per_rack}")
    for item in 0..items_per_rack {
      line = read_reply(edit lead)
      if not line.contains(" mounted ") { panic("a mounted item was forgotten") }
      if not line.starts_with("{corrected_item(item)} ") { panic("a correction was forgotten") }
    }
  }
}

fn main() {
  port = settings.port("PORT") else panic("PORT isn't set")
  server = start_server(port)
  as_member(port, "lee", lead => plan_racks(edit lead))
  as_member(port, "lee", lead => stop_and_restart_work(edit lead))

  with Progress = Tally {} {
    shifts = tasks.map_index(
      technician_count,
      i => as_member(port, "t{i}", handheld => work_shift(edit handheld)),
    )
    jobs = shifts.flat_map(shift => shift)
    if Set.of(jobs).size != jobs.size { panic("a job was mounted twice") }
  }

  as_member(port, "lee", lead => correct_racks(edit lead))

  _ = exec.stop(server, :kill, 10s)
  restarted = start_server(port)
  as_member(port, "lee", lead => expect_all_mounted(edit lead))
  if exec.stop(restarted, :term, 10s) is not :exited(0) { panic("the server didn't stop cleanly") }
}
