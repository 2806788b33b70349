// Which job is offered, and what its holder or a lead can then do with it.
import server/scenarios
import ./helpers { receive, reconnect, restart_after_power_loss, send, with_server }

with scenarios

// ## Offers

test "jobs go out in the order that they were planned, across racks" {
  with_server(() => {
    for plan in ["z a 9-9 5", "y b 9-9 5", "z c 1-1 5"] {
      expect send("lee", "PLAN {plan}") == "OK"
    }

    expect send("ann", "NEXT") == "OFFER z a 9-9 5"
    expect send("bob", "NEXT") == "OFFER y b 9-9 5"
    expect send("cy", "NEXT") == "OFFER z c 1-1 5"
    expect send("ann", "RACK z") == "OK 2\na 9-9 5 offered ann\nc 1-1 5 offered cy"
    expect send("ann", "RACK x") == "ERR no_such_rack"
  })
}

test "a job is passed over while a heavier item below it is unmounted" {
  with_server(() => {
    expect send("lee", "PLAN r1 switch 9-9 4000 ups 1-2 30000 disks 20-23 50000") == "OK"
    expect send("ann", "NEXT") == "OFFER r1 ups 1-2 30000"
    expect send("bob", "NEXT") == "OFFER r1 disks 20-23 50000"
    expect send("cy", "NEXT 0") == "NONE"
  })
}

test "a job is passed over while its span overlaps or touches one in progress" {
  with_server(() => {
    near = each("3-4", "4-5", "5-6", "6-6", "7-8", "3-9")
    expect send("lee", "PLAN r1 a 5-6 5 near {near} 5 b 8-8 5 c 3-3 5") == "OK"
    expect send("ann", "NEXT") == "OFFER r1 a 5-6 5"
    expect send("bob", "NEXT") == "OFFER r1 b 8-8 5"
    expect send("cy", "NEXT") == "OFFER r1 c 3-3 5"
    expect send("lee", "NEXT 0") == "NONE"
  })
}

test "a technician who asks again gets the job that they hold, and no second one" {
  with_server(() => {
    expect send("lee", "PLAN r1 a 1-1 5 b 9-9 5") == "OK"
    expect send("ann", "NEXT") == "OFFER r1 a 1-1 5"
    reconnect(["ann"])
    expect send("ann", "NEXT") == "OFFER r1 a 1-1 5"
    expect send("ann", "RACK r1") == "OK 2\na 1-1 5 offered ann\nb 9-9 5 waiting"
  })
}

// ## Accepting, mounting and giving back

test "mounting a job frees the lighter one above it, and the one beside it" {
  with_server(() => {
    expect send("lee", "PLAN r1 ups 1-2 30000 switch 9-9 4000 disks 3-6 50000") == "OK"
    expect send("ann", "NEXT") == "OFFER r1 ups 1-2 30000"
    expect send("ann", "ACCEPT r1 ups") == "OK"
    expect send("bob", "NEXT 0") == "NONE"
    expect send("ann", "MOUNTED r1 ups") == "OK"

    expect send("bob", "NEXT") == "OFFER r1 disks 3-6 50000"
    expect send("ann", "NEXT 0") == "NONE"
    for request in ["ACCEPT", "MOUNTED"] { expect send("bob", "{request} r1 disks") == "OK" }
    expect send("ann", "NEXT") == "OFFER r1 switch 9-9 4000"
    expect send("lee", "RACK r1")
      == "OK 3\nups 1-2 30000 mounted ann\nswitch 9-9 4000 offered ann\ndisks 3-6 50000 mounted bob"
  })
}

test "a job that's given back keeps its place in line" {
  with_server(() => {
    for rack in ["r1", "r2", "r3"] { expect send("lee", "PLAN {rack} a 1-1 5") == "OK" }
    expect send("ann", "NEXT") == "OFFER r1 a 1-1 5"
    expect send("bob", "NEXT") == "OFFER r2 a 1-1 5"
    expect send("bob", "ACCEPT r2 a") == "OK"
    expect send("bob", "RETURN r2 a") == "OK"
    expect send("ann", "RETURN r1 a") == "OK"

    expect send("cy", "NEXT") == "OFFER r1 a 1-1 5"
    expect send("ann", "NEXT") == "OFFER r2 a 1-1 5"
    expect send("bob", "NEXT") == "OFFER r3 a 1-1 5"
  })
}

test "only its holder can report on a job" {
  with_server(() => {
    request = each("ACCEPT", "MOUNTED", "RETURN")
    expect send("lee", "PLAN r1 a 1-1 5") == "OK"
    expect send("bob", "{request} r1 a") == "ERR not_yours"
    expect send("ann", "NEXT") == "OFFER r1 a 1-1 5"
    for step in ["ACCEPT", "MOUNTED"] {
      expect send("bob", "{request} r1 a") == "ERR not_yours"
      expect send("ann", "{step} r1 a") == "OK"
    }

    expect send("bob", "{request} r1 a") == "ERR not_yours"
    expect send("ann", "{request} r1 b") == "ERR no_such_item"
    expect send("ann", "{request} r2 a") == "ERR no_such_rack"
  })
}

test "a job is accepted and then mounted, and either report can be repeated" {
  with_server(() => {
    expect send("lee", "PLAN r1 a 1-1 5") == "OK"
    expect send("ann", "NEXT") == "OFFER r1 a 1-1 5"
    expect send("ann", "MOUNTED r1 a") == "ERR not_accepted"
    for request in ["ACCEPT", "ACCEPT", "MOUNTED", "MOUNTED"] {
      expect send("ann", "{request} r1 a") == "OK"
    }

    expect send("ann", "RETURN r1 a") == "ERR not_yours"
  })
}

test "an accepted job is still held after a power failure" {
  with_server(() => {
    expect send("lee", "PLAN r1 a 1-1 5 b 2-2 5") == "OK"
    expect send("ann", "NEXT") == "OFFER r1 a 1-1 5"
    expect send("ann", "ACCEPT r1 a") == "OK"

    restart_after_power_loss()
    expect send("bob", "NEXT 0") == "NONE"
    expect send("ann", "NEXT") == "HELD r1 a 1-1 5"
  })
}

// ## Recalling

test "a lead can recall an abandoned job, which goes to the next handheld in the queue" {
  with_server(() => {
    expect send("lee", "PLAN r1 a 1-1 5") == "OK"
    expect send("lee", "RECALL r1 a ann") == "ERR not_in_progress"
    expect send("ann", "NEXT\nACCEPT r1 a") == "OFFER r1 a 1-1 5\nOK"
    expect send("bob", "NEXT") == ""
    expect send("lee", "RECALL r1 a ann") == "OK"
    expect receive("bob") == "OFFER r1 a 1-1 5"
    expect send("ann", "MOUNTED r1 a") == "ERR not_yours"

    expect send("bob", "ACCEPT r1 a\nMOUNTED r1 a") == "OK\nOK"
    expect send("lee", "RECALL r1 a bob") == "ERR not_in_progress"
  })
}

test "a recall has to name the holder, and a repeat leaves the next offer alone" {
  with_server(() => {
    expect send("lee", "PLAN r3 nas 1-2 9000") == "OK"
    expect send("ann", "NEXT\nACCEPT r3 nas") == "OFFER r3 nas 1-2 9000\nOK"

    expect send("lee", "RECALL r3 nas bob") == "ERR not_theirs"
    expect send("lee", "RECALL r3 nas ann") == "OK"
    expect send("bob", "NEXT 0") == "OFFER r3 nas 1-2 9000"
    expect send("ann", "MOUNTED r3 nas") == "ERR not_yours"
    expect send("lee", "RECALL r3 nas ann") == "ERR not_theirs"
  })
}

test "a recall that's late or repeated leaves the job with its next holder" {
  with_server(() => {
    expect send("lee", "PLAN r1 a 1-1 5") == "OK"
    expect send("ann", "NEXT\nACCEPT r1 a") == "OFFER r1 a 1-1 5\nOK"
    expect send("lee", "RACK r1") == "OK 1\na 1-1 5 accepted ann"

    (who, request) = each(("ann", "RETURN r1 a"), ("lee", "RECALL r1 a ann"))
    expect send(who, request) == "OK"
    expect send("bob", "NEXT\nACCEPT r1 a") == "OFFER r1 a 1-1 5\nOK"

    expect send("lee", "RECALL r1 a ann") == "ERR not_theirs"
    expect send("cy", "NEXT 0") == "NONE"
    expect send("bob", "MOUNTED r1 a") == "OK"
  })
}
