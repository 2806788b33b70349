// Scenes for each command. They run the real main on a simulated network, disk and clock.
import server/scenarios { power_loss, set_disk_fault, start, write_bytes }
import ./handheld { connect, crew_settings, reconnect, send, token_of }

with scenarios

fn with_server(scenario: fn()) {
  scenarios.run(main, settings: crew_settings(), () => {
    connect(["lee", "ann", "bob", "cy"])
    scenario()
  })
}

// ## Signing in

test "a connection has to begin with a valid token, or nothing that it sends is run" {
  with_server(() => {
    first = each("HELLO", "HELLO ", "HELLO lee", "HELLO {token_of("eve")}", "PLAN r1 ups 1-2 5")
    reply = write_bytes("eve", "{first}\nHELLO {token_of("lee")}\nPLAN r1 ups 1-2 5\n", 1s)
    expect reply.bytes() == "ERR not_signed_in\n"
    expect reply.is_closed()
    expect send("lee", "PLAN r1 ups 1-2 5") == "OK"
  })
}

test "only a lead can plan" {
  with_server(() => { expect send("ann", "PLAN r1 ups 1-2 5") == "ERR leads_only" })
}

// ## Planning

test "a plan is saved whole or not at all, and survives a power failure" {
  with_server(() => {
    expect send("lee", "PLAN r1 ups 1-2 30000") == "OK"
    expect send("lee", "PLAN r1 fan 9-9 500 ups 4-5 30000") == "ERR duplicate_item"

    power_loss()
    start([])
    reconnect(["lee"])
    expect send("lee", "PLAN r1 ups 1-2 30000") == "ERR duplicate_item"
    expect send("lee", "PLAN r1 fan 9-9 500") == "OK"
    expect send("lee", "PLAN r2 ups 1-2 30000") == "OK"
  })
}

test "one line can fill a rack, which then takes no more" {
  with_server(() => {
    items = List.filled_by(200, i => "{i.zero_pad(64)} 1000-1000 10000000").join(" ")
    rack = "r".repeat(64)
    expect send("lee", "PLAN {rack} {items}") == "OK"
    expect send("lee", "PLAN {rack} fan 1-1 5") == "ERR too_many_items"
  })
}

test "a change that can't be saved isn't confirmed" {
  with_server(() => {
    set_disk_fault(:full)
    expect send("lee", "PLAN r1 ups 1-2 30000") == "ERR not_saved"
    set_disk_fault(:ok)
    expect send("lee", "PLAN r1 ups 1-2 30000") == "OK"
  })
}

test "a line that's too long or isn't a command closes the connection" {
  with_server(() => {
    (line, error) = each(("HELP", "unknown_command"), ("x".repeat(20_001), "line_too_long"))
    reply = write_bytes("lee", "{line}\nPLAN r1 ups 1-2 30000\n", 1s)
    expect reply.bytes() == "ERR {error}\n"
    expect reply.is_closed()
    reconnect(["lee"])
    expect send("lee", "PLAN r1 ups 1-2 30000") == "OK"
  })
}
