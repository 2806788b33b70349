// A lead stops the offers in a rack, and later resumes them.
import server/scenarios { kill, start }
import ./helpers {
  crew_settings, receive, reconnect, restart, restart_after_power_loss, send, set_up, with_server,
}

with scenarios

test "a pause ends the offers in its own rack, whose jobs keep their places" {
  with_server(() => {
    for plan in ["r1 a 1-1 5 b 9-9 5", "r2 c 1-1 5 d 5-5 5 e 9-9 5"] {
      expect send("lee", "PLAN {plan}") == "OK"
    }

    expect send("ann", "NEXT") == "OFFER r1 a 1-1 5"
    expect send("bob", "NEXT") == "OFFER r1 b 9-9 5"
    expect send("cy", "NEXT") == "OFFER r2 c 1-1 5"

    expect send("lee", "PAUSE r1 lunch\nRACK r1") == "OK\nOK 2\na 1-1 5 waiting\nb 9-9 5 waiting"
    expect send("ann", "ACCEPT r1 a") == "ERR not_yours"
    expect send("ann", "NEXT") == "OFFER r2 d 5-5 5"
    expect send("cy", "ACCEPT r2 c") == "OK"

    expect send("lee", "RESUME r1\nRESUME r1") == "OK\nERR not_paused"
    expect send("bob", "ACCEPT r1 b") == "ERR not_yours"
    expect send("bob", "NEXT") == "OFFER r1 a 1-1 5"
  })
}

test "an accepted job in a paused rack can be mounted, returned, parked or recalled" {
  with_server(() => {
    expect send("lee", "PLAN r1 a 5-5 5") == "OK"
    expect send("ann", "NEXT\nACCEPT r1 a") == "OFFER r1 a 5-5 5\nOK"
    expect send("lee", "PAUSE r1 lunch") == "OK"
    expect send("ann", "NEXT\nACCEPT r1 a") == "HELD r1 a 5-5 5\nOK"
    expect send("lee", "PLAN r1 heavy 1-1 9") == "ERR too_late"

    (who, request, status) = each(
      ("ann", "MOUNTED r1 a", "mounted ann"),
      ("ann", "RETURN r1 a", "waiting"),
      ("ann", "PARK r1 a bent", "parked ann bent"),
      ("lee", "RECALL r1 a ann", "waiting"),
    )
    expect send(who, request) == "OK"
    expect send("ann", "NEXT 0\nRACK r1") == "NONE\nOK 1\na 5-5 5 {status}"
  })
}

test "a pause survives a power failure, and its end leaves parked jobs parked" {
  with_server(() => {
    expect send("lee", "PLAN r1 a 1-1 5 b 5-5 5 c 9-9 5\nPAUSE r1 lunch") == "OK\nOK"
    expect send("lee", "PARK r1 a lost\nPARK r1 b lost\nUNPARK r1 b") == "OK\nOK\nOK"

    restart_after_power_loss()
    for name in ["cy", "ann", "bob"] { expect send(name, "NEXT") == "" }
    expect send("lee", "RESUME r1") == "OK"
    expect receive("cy") == "OFFER r1 b 5-5 5"
    expect receive("ann") == "OFFER r1 c 9-9 5"
    expect receive("bob") == ""
  })
}

test "an empty rack is kept for as long as it's paused" {
  with_server(() => {
    expect send("lee", "PLAN r1 a 1-1 5\nPAUSE r1 replan\nREMOVE r1 a") == "OK\nOK\nOK"

    restart_after_power_loss()
    expect send("lee", "RACK r1") == "OK 0"
    expect send("lee", "REMOVE r1 a") == "ERR no_such_item"
    expect send("lee", "PAUSE r1 lunch\nRESUME r1") == "OK\nOK"
    expect send("lee", each("RACK r1", "RESUME r1", "PAUSE r1 lunch")) == "ERR no_such_rack"
    expect send("lee", "PLAN r1 a 1-1 5\nNEXT") == "OK\nOFFER r1 a 1-1 5"
  })
}

test "an empty rack is forgotten with the last of its pauses" {
  with_server(() => {
    expect send("lee", "PLAN r4 sw 20-20 4500") == "OK"
    expect send("ann", "NEXT\nACCEPT r4 sw\nMOUNTED r4 sw") == "OFFER r4 sw 20-20 4500\nOK\nOK"

    expect send("lee", "PAUSE r4 power") == "OK"
    expect send("lou", "PAUSE r4 cabling") == "OK"
    expect send("lee", "REMOVE r4 sw") == "OK"
    expect send("lee", "RESUME r4") == "OK"
    expect send("bob", "STOPS") == "OK 1\npaused r4 lou cabling 0"
    expect send("lee", "RESUME r4 lou") == "OK"
    expect send("lou", "RESUME r4") == "ERR no_such_rack"
  })
}

test "a lead's RESUME leaves another's pause, whether that's older or newer" {
  with_server(() => {
    expect send("lee", "PLAN r a 1-1 5") == "OK"
    is_repeated = each(false, true)
    if is_repeated { expect send("lou", "PAUSE r cabling\nRESUME r") == "OK\nOK" }
    expect send("lee", "PAUSE r power") == "OK"
    if not is_repeated { expect send("lou", "PAUSE r cabling") == "OK" }

    reply = send("lou", "RESUME r")
    expect send("ann", "NEXT 0\nSTOPS") == "NONE\nOK 1\npaused r lee power 1"
    expect reply == if is_repeated { "ERR not_theirs" } else { "OK" }
  })
}

test "a pause outlives its lead's place in the crew, and keeps an empty rack until it's ended" {
  with_server(() => {
    expect send("lee", "PLAN r1 a 1-1 5\nPAUSE r1 lunch\nREMOVE r1 a") == "OK\nOK\nOK"
    expect send("lou", "PAUSE r1 power") == "OK"

    start(crew_settings(leads: ["lee"], technicians: []))
    reconnect(["lee"])
    expect send("lee", "RESUME r1\nSTOPS") == "OK\nOK 1\npaused r1 lou power 0"
    expect send("lee", "RESUME r1 lou\nRACK r1") == "OK\nERR no_such_rack"
  })
}

test "a pause and a park hold through a kill, and ending them wakes the waiting handhelds" {
  with_server(() => {
    set_up("lee", [
      "PLAN r1 ups 1-2 38000 pdu 3-3 38000 sw 40-40 4000",
      "PLAN r2 srv 1-2 20000 fw 10-10 20000",
    ])
    set_up("ann", [
      "NEXT",
      "PARK r1 ups no-rails",
      "NEXT",
      "ACCEPT r1 pdu",
      "MOUNTED r1 pdu",
      "NEXT",
    ])

    // A pause ends an open offer, and leaves an accepted job.
    expect send("ann", "ACCEPT r2 srv") == "OK"
    expect send("bob", "NEXT 0") == "OFFER r2 fw 10-10 20000"
    expect send("lee", "PAUSE r2 power-work") == "OK"
    expect send("bob", "ACCEPT r2 fw") == "ERR not_yours"
    expect send("bob", "NEXT 0") == "NONE"
    expect send("ann", "NEXT 0") == "HELD r2 srv 1-2 20000"
    expect send("ann", "MOUNTED r2 srv") == "OK"

    // The server is killed, and started on the same data.
    kill()
    restart()
    expect send("bob", "STOPS") == "OK 2\nparked r1 ups ann no-rails 1\npaused r2 lee power-work 1"
    expect send("bob", "NEXT 0") == "NONE"

    // Waiting handhelds are woken.
    for name in ["bob", "ann"] { expect send(name, "NEXT") == "" }
    expect send("lee", "RESUME r2") == "OK"
    expect receive("bob") == "OFFER r2 fw 10-10 20000"
    expect send("lee", "UNPARK r1 ups") == "OK"
    expect receive("ann") == "OFFER r1 ups 1-2 38000"
    expect send("lee", "STOPS") == "OK 0"
  })
}

test "an item can be planned again under a pause, and the lighter one above doesn't slip out" {
  with_server(() => {
    set_up("lee", ["PLAN r1 pdu 3-3 38000 ups 1-2 38000 sw 40-40 4000", "PLAN r2 fw 10-10 20000"])
    set_up("ann", ["NEXT", "ACCEPT r1 pdu", "MOUNTED r1 pdu"])
    set_up("bob", ["NEXT"])

    expect send("lee", "PARK r2 fw not-delivered") == "OK"
    expect send("lee", "PAUSE r1 wrong-weight") == "OK"
    expect send("lee", "REMOVE r1 ups") == "OK"
    expect send("ann", "NEXT 0") == "NONE"
    expect send("lee", "PLAN r1 ups 1-2 41000") == "OK"
    expect send("lee", "STOPS")
      == "OK 2\npaused r1 lee wrong-weight 2\nparked r2 fw lee not-delivered 0"
    expect send("lee", "RESUME r1") == "OK"
    expect send("ann", "NEXT 0") == "OFFER r1 ups 1-2 41000"
  })
}

test "a pause outlives the rack's last item, and covers one that's planned later" {
  with_server(() => {
    set_up("lee", ["PLAN r2 srv 1-2 20000 fw 10-10 20000", "PARK r2 fw not-delivered"])
    set_up("ann", ["NEXT", "ACCEPT r2 srv", "MOUNTED r2 srv"])

    expect send("lee", "PAUSE r2 replan") == "OK"
    expect send("lee", "REMOVE r2 srv") == "OK"
    expect send("lee", "REMOVE r2 fw") == "OK"
    expect send("lee", "RACK r2") == "OK 0"
    expect send("lee", "PLAN r2 nas 1-4 30000") == "OK"
    expect send("bob", "NEXT 0") == "NONE"
    expect send("lee", "REMOVE r2 nas") == "OK"
    expect send("lee", "STOPS") == "OK 1\npaused r2 lee replan 0"
    expect send("lee", "RESUME r2") == "OK"
    expect send("lee", "RACK r2") == "ERR no_such_rack"
  })
}

test "two leads' pauses of one rack survive a kill, and each has to be ended" {
  with_server(() => {
    set_up("lee", [
      "PLAN r2 srv 1-2 26000 fw 10-12 27000 kvm 14-14 26000",
      "PARK r2 srv not-delivered",
    ])
    set_up("ann", ["NEXT", "ACCEPT r2 fw", "MOUNTED r2 fw"])

    // Two leads pause one rack.
    expect send("lou", "PAUSE r2 cabling") == "OK"
    expect send("lee", "PAUSE r2 power") == "OK"
    expect send("lou", "PAUSE r2 fibre") == "OK"
    expect send("bob", "STOPS")
      == "OK 3\npaused r2 lee power 1\npaused r2 lou fibre 1\nparked r2 srv lee not-delivered 0"

    // After a kill, one pause ends and the other stays.
    kill()
    restart()
    expect send("lou", "RESUME r2") == "OK"
    expect send("lou", "RESUME r2") == "ERR not_theirs"
    expect send("bob", "NEXT 0") == "NONE"
    expect send("bob", "STOPS") == "OK 2\npaused r2 lee power 1\nparked r2 srv lee not-delivered 0"

    // A lead ends another's pause by name.
    expect send("bob", "NEXT") == ""
    expect send("ann", "RESUME r2 lee") == "ERR leads_only"
    expect send("lou", "RESUME r2 ann") == "ERR not_theirs"
    expect send("lou", "RESUME r2 lee") == "OK"
    expect receive("bob") == "OFFER r2 kvm 14-14 26000"
    expect send("lou", "RESUME r2 lee") == "ERR not_paused"
  })
}
