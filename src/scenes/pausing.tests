// A lead stops the offers in a rack, and later resumes them.
import server/scenarios { start }
import ./helpers { crew_settings, receive, reconnect, restart_after_power_loss, send, with_server }

with scenarios

test "a pause ends the offers in its own rack, whose jobs keep their places" {
  with_server(() => {
    for plan in ["r1 a 1-1 5 b 9-9 5", "r2 c 1-1 5 d 5-5 5 e 9-9 5"] {
      expect send("lee", "PLAN {plan}") == "OK"
    }

    expect send("ann", "NEXT") == "OFFER r1 a 1-1 5"
    expect send("bob", "NEXT") == "OFFER r1 b 9-9 5"
    expect send("cy", "NEXT") == "OFFER r2 c 1-1 5"

    expect send("lee", "PAUSE r1 lunch\nRACK r1") == "OK\nOK 2\na 1-1 5 waiting\nb 9-9 5 waiting"
    expect send("ann", "ACCEPT r1 a") == "ERR not_yours"
    expect send("ann", "NEXT") == "OFFER r2 d 5-5 5"
    expect send("cy", "ACCEPT r2 c") == "OK"

    expect send("lee", "RESUME r1\nRESUME r1") == "OK\nERR not_paused"
    expect send("bob", "ACCEPT r1 b") == "ERR not_yours"
    expect send("bob", "NEXT") == "OFFER r1 a 1-1 5"
  })
}

test "an accepted job in a paused rack can be mounted, returned, parked or recalled" {
  with_server(() => {
    expect send("lee", "PLAN r1 a 5-5 5") == "OK"
    expect send("ann", "NEXT\nACCEPT r1 a") == "OFFER r1 a 5-5 5\nOK"
    expect send("lee", "PAUSE r1 lunch") == "OK"
    expect send("ann", "NEXT\nACCEPT r1 a") == "HELD r1 a 5-5 5\nOK"
    expect send("lee", "PLAN r1 heavy 1-1 9") == "ERR too_late"

    (who, request, status) = each(
      ("ann", "MOUNTED r1 a", "mounted ann"),
      ("ann", "RETURN r1 a", "waiting"),
      ("ann", "PARK r1 a bent", "parked ann bent"),
      ("lee", "RECALL r1 a ann", "waiting"),
    )
    expect send(who, request) == "OK"
    expect send("ann", "NEXT 0\nRACK r1") == "NONE\nOK 1\na 5-5 5 {status}"
  })
}

test "a pause survives a power failure, and its end leaves parked jobs parked" {
  with_server(() => {
    expect send("lee", "PLAN r1 a 1-1 5 b 5-5 5 c 9-9 5\nPAUSE r1 lunch") == "OK\nOK"
    expect send("lee", "PARK r1 a lost\nPARK r1 b lost\nUNPARK r1 b") == "OK\nOK\nOK"

    restart_after_power_loss()
    for name in ["cy", "ann", "bob"] { expect send(name, "NEXT") == "" }
    expect send("lee", "RESUME r1") == "OK"
    expect receive("cy") == "OFFER r1 b 5-5 5"
    expect receive("ann") == "OFFER r1 c 9-9 5"
    expect receive("bob") == ""
  })
}

test "an empty rack is kept for as long as it's paused" {
  with_server(() => {
    expect send("lee", "PLAN r1 a 1-1 5\nPAUSE r1 replan\nREMOVE r1 a") == "OK\nOK\nOK"

    restart_after_power_loss()
    expect send("lee", "RACK r1") == "OK 0"
    expect send("lee", "REMOVE r1 a") == "ERR no_such_item"
    expect send("lee", "PAUSE r1 lunch\nRESUME r1") == "OK\nOK"
    expect send("lee", each("RACK r1", "RESUME r1", "PAUSE r1 lunch")) == "ERR no_such_rack"
    expect send("lee", "PLAN r1 a 1-1 5\nNEXT") == "OK\nOFFER r1 a 1-1 5"
  })
}

test "an empty rack is forgotten with the last of its pauses" {
  with_server(() => {
    expect send("lee", "PLAN r4 sw 20-20 4500") == "OK"
    expect send("ann", "NEXT\nACCEPT r4 sw\nMOUNTED r4 sw") == "OFFER r4 sw 20-20 4500\nOK\nOK"

    expect send("lee", "PAUSE r4 power") == "OK"
    expect send("lou", "PAUSE r4 cabling") == "OK"
    expect send("lee", "REMOVE r4 sw") == "OK"
    expect send("lee", "RESUME r4") == "OK"
    expect send("bob", "STOPS") == "OK 1\npaused r4 lou cabling 0"
    expect send("lee", "RESUME r4 lou") == "OK"
    expect send("lou", "RESUME r4") == "ERR no_such_rack"
  })
}

test "a lead's RESUME leaves another's pause, whether that's older or newer" {
  with_server(() => {
    expect send("lee", "PLAN r a 1-1 5") == "OK"
    is_repeated = each(false, true)
    if is_repeated { expect send("lou", "PAUSE r cabling\nRESUME r") == "OK\nOK" }
    expect send("lee", "PAUSE r power") == "OK"
    if not is_repeated { expect send("lou", "PAUSE r cabling") == "OK" }

    reply = send("lou", "RESUME r")
    expect send("ann", "NEXT 0\nSTOPS") == "NONE\nOK 1\npaused r lee power 1"
    expect reply == if is_repeated { "ERR not_theirs" } else { "OK" }
  })
}

test "a pause outlives its lead's place in the crew, and keeps an empty rack until it's ended" {
  with_server(() => {
    expect send("lee", "PLAN r1 a 1-1 5\nPAUSE r1 lunch\nREMOVE r1 a") == "OK\nOK\nOK"
    expect send("lou", "PAUSE r1 power") == "OK"

    start(crew_settings(leads: ["lee"], technicians: []))
    reconnect(["lee"])
    expect send("lee", "RESUME r1\nSTOPS") == "OK\nOK 1\npaused r1 lou power 0"
    expect send("lee", "RESUME r1 lou\nRACK r1") == "OK\nERR no_such_rack"
  })
}
