// Starts the built server and talks to it, for the scripts in test/.
import exec
import net
import server/listener

fn token_of(name: Str) -> Text { "a-long-secret-for-{name}" }

// The crew is these technicians and their lead, lee.
pub fn start_server(
  port: net.Port,
  technicians: [Text],
  flags: [Text] = [],
  variables: [exec.Variable] = [],
) -> exec.Child {
  program = Env.get("PROGRAM") else panic("PROGRAM isn't set")
  tokens = (technicians + ["lee"]).map(name => "{name}:{token_of(name)}").join(",")
  arguments: List<Text> = ["--listen", "127.0.0.1:{port}", "--lead", "lee"]
  command = exec.any_program(program, arguments + flags)
  options = exec.Start {
    output: :pipe,
    error: :inherit,
    env: variables + [exec.Variable { name: "TOKENS", value: tokens }],
  }

  :started(server) = exec.start(command, options) else panic("the server didn't start")
  if Exec.stream(server, :output)?.next() is none { panic("the server didn't start") }
  server
}

pub fn read_reply(edit connection: listener.Connection) -> Text {
  connection.read_line(1_000).utf8_lossy()
}

pub fn ask(edit connection: listener.Connection, request: Str) -> Text {
  connection.send("{request}\n")
  read_reply(edit connection)
}

pub fn expect_reply(edit connection: listener.Connection, request: Str, expected: Str) {
  reply = ask(edit connection, request)
  if reply != expected {
    Log.line("expected {expected}, and got {reply}")
    panic("a wrong reply")
  }
}

pub fn as_member<T: Owned, E>(
  port: net.Port,
  name: Str,
  work: fn(edit listener.Connection) -> T fails E,
) -> T {
  socket = net.connect("127.0.0.1", port)
  var connection = listener.wrap_outgoing(socket.id(), 60s)
  expect_reply(edit connection, "HELLO {token_of(name)}", "OK {name}")
  work(edit connection)
}
