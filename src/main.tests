// These tests run the real main on a simulated network, disk and clock.
import server/scenarios { power_loss, set_disk_fault, start, write_bytes }

with scenarios

fn with_server(scenario: fn()) {
  scenarios.run(main, settings: ["--listen", "127.0.0.1:8090"], scenario)
}

// Sends a request on the named connection, which stays open. Returns the reply, which is empty if
// none comes within a second.
fn send(connection: Str, request: Str) -> Text {
  write_bytes(connection, "{request}\n", 1s).bytes().utf8_lossy().trim_end()
}

test "a plan is saved whole or not at all, and survives a power failure" {
  with_server(() => {
    expect send("before", "PLAN r1 ups 1-2 30000") == "OK"
    expect send("before", "PLAN r1 fan 9-9 500 ups 4-5 30000") == "ERR duplicate_item"

    power_loss()
    start([])
    expect send("after", "PLAN r1 ups 1-2 30000") == "ERR duplicate_item"
    expect send("after", "PLAN r1 fan 9-9 500") == "OK"
    expect send("after", "PLAN r2 ups 1-2 30000") == "OK"
  })
}

test "one line can fill a rack, which then takes no more" {
  with_server(() => {
    items = List.filled_by(200, i => "{i.zero_pad(64)} 1000-1000 10000000").join(" ")
    rack = "r".repeat(64)
    expect send("lee", "PLAN {rack} {items}") == "OK"
    expect send("lee", "PLAN {rack} fan 1-1 5") == "ERR too_many_items"
  })
}

test "a change that can't be saved isn't confirmed" {
  with_server(() => {
    set_disk_fault(:full)
    expect send("lee", "PLAN r1 ups 1-2 30000") == "ERR not_saved"
    set_disk_fault(:ok)
    expect send("lee", "PLAN r1 ups 1-2 30000") == "OK"
  })
}

test "a line that's too long or isn't a command closes the connection" {
  with_server(() => {
    (line, error) = each(("HELP", "unknown_command"), ("x".repeat(20_001), "line_too_long"))
    reply = write_bytes("lee", "{line}\nPLAN r1 ups 1-2 30000\n", 1s)
    expect reply.bytes() == "ERR {error}\n"
    expect reply.is_closed()
    expect send("other", "PLAN r1 ups 1-2 30000") == "OK"
  })
}
