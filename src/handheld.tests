// Helpers for the scenes, which run the real main on a simulated network, disk and clock.
import server/scenarios { close, write_bytes }

pub const technicians: List<Text> = ["ann", "bob", "cy", "di"]

pub fn token_of(name: Str) -> Text { "a-long-secret-for-{name}" }

// The crew is the technicians and their leads, lee and lou.
pub fn crew_settings() -> List<Text> {
  tokens = (technicians + ["lee", "lou"]).map(name => "{name}:{token_of(name)}").join(",")
  ["TOKENS={tokens}", "--listen", "127.0.0.1:8090", "--lead", "lee", "--lead", "lou"]
}

// Sends a request on the named connection, which stays open. Returns the reply, which is empty if
// none comes in time.
pub fn send(connection: Str, request: Str, timeout: Duration = 1s) -> Text {
  write_bytes(connection, "{request}\n", timeout).bytes().utf8_lossy().trim_end()
}

// Signs these people in, each on a new connection that has their name.
pub fn connect(names: [Str]) {
  for name in names { expect send(name, "HELLO {token_of(name)}") == "OK {name}" }
}

// Like `connect`, for people who already have a connection, which is dropped.
pub fn reconnect(names: [Str]) {
  for name in names { close(name) }
  connect(names)
}

// Returns what arrives on the named connection within `timeout`.
pub fn receive(connection: Str, timeout: Duration = 100ms) -> Text {
  write_bytes(connection, "", timeout).bytes().utf8_lossy().trim_end()
}
