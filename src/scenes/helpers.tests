// Helpers for the scenes, which run the real main on a simulated network, disk and clock.
import server/scenarios { close, power_loss, start, write_bytes }
import ../main

// ## The crew

pub const usual_technicians: List<Text> = ["ann", "bob", "cy", "di"]
const usual_leads: List<Text> = ["lee", "lou"]
const usual_crew: List<Text> = usual_leads + usual_technicians

pub fn token_of(name: Str) -> Text { "a-long-secret-for-{name}" }

pub fn crew_settings(leads: [Text], technicians: [Text]) -> List<Text> {
  tokens = (leads + technicians).map(name => "{name}:{token_of(name)}").join(",")
  var settings: List<Text> = ["TOKENS={tokens}", "--listen", "127.0.0.1:8090"]
  for lead in leads { settings.append(["--lead", lead]) }
  settings
}

// ## Starting and restarting

// Runs the scene once the server has started, and the whole crew has connected. Offers last for the
// server's own default time, unless `accept_within` is given. The disk starts with `files`.
pub fn with_server(
  leads: [Text] = usual_leads,
  technicians: [Text] = usual_technicians,
  accept_within: Duration? = none,
  files: [(Str, [u8])] = [],
  scene: fn(),
) {
  var settings = crew_settings(leads, technicians)
  if accept_within is some(time) { settings.append(["--accept-within", "{time}"]) }
  scenarios.run(main.main, settings: settings, files: files, () => {
    connect(leads + technicians)
    scene()
  })
}

// The technicians are t0, t1 and so on, and their offers last an hour.
pub fn with_large_crew(size: Size, scene: fn([Text])) {
  technicians = List.filled_by(size, i => "t{i}")
  with_server(technicians: technicians, accept_within: 1h, () => scene(technicians))
}

// Starts the server again on the same data, and these people connect again.
pub fn restart(names: [Text] = usual_crew) {
  start([])
  reconnect(names)
}

// Whatever hadn't been synced is lost.
pub fn restart_after_power_loss(names: [Text] = usual_crew) {
  power_loss()
  restart(names)
}

// ## Talking to the server

// Signs these people in, each on a new connection that has their name.
fn connect(names: [Text]) {
  for name in names { expect send(name, "HELLO {token_of(name)}") == "OK {name}" }
}

// Like `connect`, for people who already have a connection, which is dropped.
pub fn reconnect(names: [Text]) {
  for name in names { close(name) }
  connect(names)
}

// Sends a request on the named connection, which stays open. Returns the reply, which is empty if
// none comes in time.
pub fn send(connection: Str, request: Str, timeout: Duration = 1s) -> Text {
  write_bytes(connection, "{request}\n", timeout).bytes().utf8_lossy().trim_end()
}

// Returns what arrives on the named connection within `timeout`.
pub fn receive(connection: Str, timeout: Duration = 100ms) -> Text {
  write_bytes(connection, "", timeout).bytes().utf8_lossy().trim_end()
}

// Sends requests that only bring the racks to where a scene starts. Each has to work.
pub fn set_up(who: Str, requests: [Str]) {
  for request in requests {
    reply = send(who, request)
    expect reply == "OK" or reply.starts_with("OFFER ")
  }
}
