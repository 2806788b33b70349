// Who may connect and what they may send, and when the server closes a connection.
import server/scenarios { checkpoint, count_writes_containing, run_command, wait, write_bytes }
import ../main
import ./helpers { reconnect, send, token_of, with_server }

with scenarios

// ## Signing in

test "a connection has to begin with a valid token, or nothing that it sends is run" {
  with_server(() => {
    first = each("HELLO", "HELLO ", "HELLO lee", "HELLO {token_of("eve")}", "PLAN r1 ups 1-2 5")
    reply = write_bytes("eve", "{first}\nHELLO {token_of("lee")}\nPLAN r1 ups 1-2 5\n", 1s)
    expect reply.bytes() == "ERR not_signed_in\n"
    expect reply.is_closed()
    expect send("lee", "PLAN r1 ups 1-2 5") == "OK"
  })
}

test "only a lead can plan, correct, remove, recall, pause or resume" {
  with_server(() => {
    request = each(
      "PLAN r1 ups 1-2 5",
      "CORRECT r1 ups 1-2 5",
      "REMOVE r1 ups",
      "RECALL r1 ups ann",
      "PAUSE r1 lunch",
      "RESUME r1",
      "RESUME r1 lee",
    )
    expect send("ann", request) == "ERR leads_only"
  })
}

test "a token is never logged, saved or sent back, whether it's right or mistyped" {
  with_server(() => {
    since = checkpoint()
    token = token_of("di")
    replies = [
      send("typo", "HELLO {token}x"),
      send("bare", token),
      send("right", "HELLO {token}"),
      send("lee", "PLAN r1 saved-item 1-1 5"),
      send("right", "NEXT"),
      send("right", "HELLO {token}"),
    ]

    expect replies == [
      "ERR not_signed_in",
      "ERR not_signed_in",
      "OK di",
      "OK",
      "OFFER r1 saved-item 1-1 5",
      "ERR unknown_command",
    ]
    expect since.places_reached(token) == []
    expect count_writes_containing("saved-item") > 0 and count_writes_containing(token) == 0
  })
}

test "the server doesn't start with a name that it can't send, or a lead who has no token" {
  (name, problem) = each(("x".repeat(65), "a name in TOKENS"), ("ann", "each --lead"))
  scenarios.run(main.main, autostart: false, settings: ["TOKENS={name}:{token_of("ann")}"], () => {
    ended = run_command("--listen 127.0.0.1:8090 --lead lee")
    expect ended.exit_code == 2 and ended.stderr.contains(problem)
  })
}

// ## Closing

test "a line that's too long or isn't a command closes the connection" {
  with_server(() => {
    (line, error) = each(("HELP", "unknown_command"), ("x".repeat(20_001), "line_too_long"))
    reply = write_bytes("lee", "{line}\nPLAN r1 ups 1-2 30000\n", 1s)
    expect reply.bytes() == "ERR {error}\n"
    expect reply.is_closed()
    reconnect(["lee"])
    expect send("lee", "PLAN r1 ups 1-2 30000") == "OK"
  })
}

test "a connection that isn't waiting is closed after 12 hours of silence, and no sooner" {
  with_server(() => {
    wait(12h - 1m, jumps: 10)
    expect send("ann", "NEXT 0") == "NONE"
    wait(2m)
    expect write_bytes("bob", "", 100ms).is_closed()
  })
}
