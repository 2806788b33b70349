// A job that can't be done is set aside, and later put back.
import server/scenarios { move_clock }
import ./helpers { receive, restart_after_power_loss, send, set_up, with_server }

with scenarios

test "parking frees the holder and the neighbors, but not the lighter gear above" {
  with_server(() => {
    who = each("ann", "lee")
    expect send("lee", "PLAN r1 ups 1-2 9 switch 9-9 1 pdu 3-3 9") == "OK"
    expect send(who, "NEXT") == "OFFER r1 ups 1-2 9"
    if each(false, true) { expect send(who, "ACCEPT r1 ups") == "OK" }
    expect send("bob", "NEXT") == ""

    expect send(who, "PARK r1 ups no-rails") == "OK"
    expect receive("bob") == "OFFER r1 pdu 3-3 9"
    expect send("bob", "ACCEPT r1 pdu\nMOUNTED r1 pdu") == "OK\nOK"
    expect send(who, "NEXT 0") == "NONE"
    for request in ["ACCEPT", "MOUNTED", "RETURN"] {
      expect send(who, "{request} r1 ups") == "ERR not_yours"
    }

    expect send("cy", "RACK r1")
      == "OK 3\nups 1-2 9 parked {who} no-rails\nswitch 9-9 1 waiting\npdu 3-3 9 mounted bob"
  })
}

test "only its holder can park a job in progress, and nobody a mounted one" {
  with_server(() => {
    expect send("lee", "PLAN r1 a 1-1 5") == "OK"
    expect send("ann", "PARK r1 a lost") == "ERR not_yours"
    expect send("ann", "NEXT") == "OFFER r1 a 1-1 5"
    for step in ["ACCEPT", "MOUNTED"] {
      expect send("bob", "PARK r1 a lost") == "ERR not_yours"
      expect send("lee", "PARK r1 a lost") == "ERR in_progress"
      expect send("ann", "{step} r1 a") == "OK"
    }

    expect send("ann", "PARK r1 a lost") == "ERR not_yours"
    expect send("lee", "PARK r1 a lost") == "ERR already_mounted"
    expect send("lee", "UNPARK r1 a") == "ERR not_parked"
    expect send("ann", "PARK r1 b lost\nUNPARK r1 b") == "ERR no_such_item\nERR no_such_item"
    expect send("ann", "PARK r2 a lost\nUNPARK r2 a") == "ERR no_such_rack\nERR no_such_rack"
  })
}

test "an offer that has lapsed can't be parked by the technician who had it" {
  with_server(() => {
    expect send("lee", "PLAN r1 a 1-1 5") == "OK"
    expect send("ann", "NEXT") == "OFFER r1 a 1-1 5"
    move_clock(30s)
    expect send("ann", "PARK r1 a lost") == "ERR not_yours"
    expect send("lee", "PARK r1 a lost") == "OK"
  })
}

test "parking again replaces the name and the reason" {
  with_server(() => {
    expect send("lee", "PLAN r1 a 1-1 5") == "OK"
    expect send("ann", "NEXT\nPARK r1 a lost") == "OFFER r1 a 1-1 5\nOK"
    expect send("ann", "PARK r1 a bent\nRACK r1") == "OK\nOK 1\na 1-1 5 parked ann bent"
    expect send("lee", "PARK r1 a ordered\nRACK r1") == "OK\nOK 1\na 1-1 5 parked lee ordered"
    expect send("ann", each("PARK r1 a lost", "UNPARK r1 a")) == "ERR not_yours"
  })
}

test "a park survives a power failure, and the job then has its old place in line" {
  with_server(() => {
    for rack in ["r1", "r2", "r3"] { expect send("lee", "PLAN {rack} a 1-1 5") == "OK" }
    expect send("ann", "NEXT\nPARK r1 a lost") == "OFFER r1 a 1-1 5\nOK"

    restart_after_power_loss()
    expect send("bob", "NEXT") == "OFFER r2 a 1-1 5"
    expect send(each("ann", "lee"), "UNPARK r1 a") == "OK"
    expect send("cy", "NEXT") == "OFFER r1 a 1-1 5"
  })
}

test "a parked job can have a heavier item planned below it, and can be removed" {
  with_server(() => {
    expect send("lee", "PLAN r1 disks 5-6 7 switch 9-9 1") == "OK"
    expect send("ann", "NEXT\nPARK r1 disks lost") == "OFFER r1 disks 5-6 7\nOK"
    expect send("lee", "PLAN r1 ups 1-2 9") == "OK"
    expect send("ann", "UNPARK r1 disks\nNEXT") == "OK\nOFFER r1 ups 1-2 9"
    expect send("ann", "ACCEPT r1 ups") == "OK"

    expect send("lee", "PARK r1 disks lost") == "OK"
    expect send("ann", "MOUNTED r1 ups\nNEXT") == "OK"
    expect send("lee", "REMOVE r1 disks") == "OK"
    expect receive("ann") == "OFFER r1 switch 9-9 1"
  })
}

test "a technician parks missing gear and moves on, and only they or a lead can touch it" {
  with_server(() => {
    expect send("lee", "PLAN r1 ups 1-2 38000 pdu 3-3 38000 sw 40-40 4000") == "OK"
    expect send("lee", "PLAN r2 srv 1-2 20000 fw 10-10 20000") == "OK"
    expect send("ann", "NEXT 0") == "OFFER r1 ups 1-2 38000"
    expect send("ann", "PARK r1 ups no-rails") == "OK"
    expect send("ann", "NEXT 0") == "OFFER r1 pdu 3-3 38000"
    expect send("ann", "ACCEPT r1 pdu") == "OK"
    expect send("ann", "MOUNTED r1 pdu") == "OK"
    expect send("ann", "NEXT 0") == "OFFER r2 srv 1-2 20000"
    expect send("bob", "RACK r1")
      == "OK 3\nups 1-2 38000 parked ann no-rails\npdu 3-3 38000 mounted ann\nsw 40-40 4000 waiting"

    // Refusals, and a repeat.
    expect send("ann", "PARK r1 ups no-rails") == "OK"
    expect send("bob", "PARK r1 ups lost") == "ERR not_yours"
    expect send("bob", "PARK r1 sw lost") == "ERR not_yours"
    expect send("bob", "UNPARK r1 ups") == "ERR not_yours"
    expect send("bob", "UNPARK r1 sw") == "ERR not_parked"
    expect send("ann", "ACCEPT r1 ups") == "ERR not_yours"
    expect send("lee", "RECALL r1 ups ann") == "ERR not_in_progress"
    expect send("lee", "PARK r2 srv lost") == "ERR in_progress"
    expect send("lee", "PARK r1 pdu lost") == "ERR already_mounted"
    expect send("lee", "PARK r1 sw") == "ERR bad_arguments"
    expect send("bob", "PAUSE r1 lunch") == "ERR leads_only"
    expect send("lee", "PAUSE r9 lunch") == "ERR no_such_rack"
    expect send("lee", "RESUME r1") == "ERR not_paused"
  })
}

test "an unparked job goes out ahead of a later one that was given back" {
  with_server(() => {
    set_up("lee", ["PLAN r1 ups 1-2 38000 sw 40-40 4000", "PLAN r2 fw 10-10 20000"])
    set_up("ann", ["NEXT"])
    set_up("bob", ["NEXT"])

    expect send("ann", "ACCEPT r1 ups") == "OK"
    expect send("ann", "PARK r1 ups bent-rail") == "OK"
    expect send("bob", "RETURN r2 fw") == "OK"
    expect send("ann", "UNPARK r1 ups") == "OK"
    expect send("bob", "NEXT 0") == "OFFER r1 ups 1-2 38000"
  })
}
