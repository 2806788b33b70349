// A lead gives an item a new span or weight.
import server/scenarios { kill, move_clock }
import ./helpers { receive, restart, restart_after_power_loss, send, set_up, with_server }

with scenarios

// Each row has requests that bring r1's item `a` to a status, and that status as RACK gives it.
fn each_status() -> (Text, Text) {
  each(
    ("NEXT\nRETURN r1 a", "waiting"),
    ("NEXT", "offered ann"),
    ("NEXT\nACCEPT r1 a", "accepted ann"),
    ("NEXT\nACCEPT r1 a\nMOUNTED r1 a", "mounted ann"),
    ("NEXT\nPARK r1 a lost", "parked ann lost"),
  )
}

test "a correction changes only the figures, can be repeated, and survives a power failure" {
  with_server(() => {
    expect send("lee", "PLAN r1 a 2-3 5 b 20-20 9\nPLAN r2 a 1-2 5") == "OK\nOK"
    (requests, status) = each_status()
    expect not send("ann", requests).contains("ERR")

    // The item is no obstacle to itself, though it's now heavier, lower and overlaps where it was.
    for _ in 0..2 { expect send("lee", "CORRECT r1 a 1-4 6") == "OK" }

    restart_after_power_loss()
    expect send("lee", "RACK r1") == "OK 2\na 1-4 6 {status}\nb 20-20 9 waiting"
    expect send("lee", "RACK r2") == "OK 1\na 1-2 5 waiting"
  })
}

test "a correction can't leave a heavier item unmounted below a job in progress" {
  with_server(() => {
    expect send("lee", "PLAN r1 b 9-9 5 a 5-5 5") == "OK"
    expect send("bob", "NEXT") == "OFFER r1 b 9-9 5"
    (requests, status) = each_status()
    expect not send("ann", requests).contains("ERR")

    // Either item's figures can be the ones that put them out of order.
    listing = send("lee", "RACK r1")
    reply = send("lee", each("CORRECT r1 a 5-5 6", "CORRECT r1 b 9-9 4"))
    if status == "mounted ann" {
      expect reply == "OK"
    } else {
      expect reply == "ERR too_late" and send("lee", "RACK r1") == listing
    }
  })
}

test "no correction puts a heavier item under an accepted job, paused or not, until it's recalled" {
  with_server(() => {
    expect send("lee", "PLAN r1 light 5-5 1 heavy 9-9 9") == "OK"
    expect send("ann", "NEXT\nACCEPT r1 light") == "OFFER r1 light 5-5 1\nOK"
    if each(false, true) { expect send("lee", "PAUSE r1 lunch") == "OK" }

    (correction, refusal) = each(
      ("CORRECT r1 heavy 4-4 9", "ERR too_late"),
      ("CORRECT r1 light 10-10 1", "ERR in_progress"),
    )
    expect send("lee", correction) == refusal
    expect send("lee", "RECALL r1 light ann\n{correction}") == "OK\nOK"
  })
}

test "a correction can't make two jobs in progress overlap or touch" {
  with_server(() => {
    (first, apart, near) = each(
      ("20-20", "8-20", "7-20"),
      ("20-20", "8-20", "6-20"),
      ("1-1", "1-3", "1-4"),
      ("1-1", "1-3", "1-9"),
    )
    expect send("lee", "PLAN r1 b 5-6 5 a {first} 5") == "OK"
    expect send("bob", "NEXT") == "OFFER r1 b 5-6 5"
    (requests, status) = each_status()
    expect not send("ann", requests).contains("ERR")
    expect send("lee", "CORRECT r1 a {apart} 5") == "OK"

    is_held = status is "offered ann" | "accepted ann"
    (reply, span) = if is_held { ("ERR too_close", apart) } else { ("OK", near) }
    expect send("lee", "CORRECT r1 a {near} 5") == reply
    expect send("lee", "RACK r1") == "OK 2\nb 5-6 5 offered bob\na {span} 5 {status}"

    // Only a job that nobody holds can be moved, and that refusal comes first.
    expect send("lee", "CORRECT r1 a 6-6 5") == if is_held { "ERR in_progress" } else { "OK" }
  })
}

test "an offer can grow until one free unit is left" {
  with_server(() => {
    expect send("lee", "PLAN r3 nas 1-2 9000") == "OK"
    expect send("bob", "NEXT 0") == "OFFER r3 nas 1-2 9000"

    expect send("lee", "PLAN r3 pdu 5-5 9000") == "OK"
    expect send("ann", "NEXT 0") == "OFFER r3 pdu 5-5 9000"
    expect send("lee", "CORRECT r3 nas 1-4 9000") == "ERR too_close"
    expect send("lee", "CORRECT r3 nas 1-4 9500") == "ERR too_late"
    expect send("lee", "CORRECT r3 nas 1-3 9000") == "OK"
  })
}

test "a correction can't free the units beside a technician who is at work" {
  with_server(() => {
    expect send("lee", "PLAN r a 10-11 9000 b 12-13 9000") == "OK"
    expect send("ann", "NEXT\nACCEPT r a") == "OFFER r a 10-11 9000\nOK"
    reply = send("lee", "CORRECT r a {each("20-21", "10-10", "9-10", "11-11", "11-12")} 9000")
    expect send("bob", "NEXT 0") == "NONE"
    expect reply == "ERR in_progress"
  })
}

test "a job in progress can be moved as README.md says, and goes to nobody meanwhile" {
  with_server(() => {
    expect send("lee", "PLAN r1 a 10-11 5") == "OK"
    expect send("ann", "NEXT") == "OFFER r1 a 10-11 5"
    is_accepted = each(false, true)
    if is_accepted { expect send("ann", "ACCEPT r1 a") == "OK" }
    expect send("bob", "NEXT") == ""

    expect send("lee", "PAUSE r1 moving") == "OK"
    if is_accepted { expect send("lee", "RECALL r1 a ann") == "OK" }
    expect send("lee", "CORRECT r1 a 20-21 5\nRESUME r1") == "OK\nOK"
    expect receive("bob") == "OFFER r1 a 20-21 5"
  })
}

test "an offer that's moved under a pause can only be accepted once it's offered again" {
  with_server(() => {
    expect send("lee", "PLAN r3 nas 1-3 9000 pdu 5-5 9000") == "OK"
    expect send("bob", "NEXT 0") == "OFFER r3 nas 1-3 9000"
    expect send("ann", "NEXT 0") == "OFFER r3 pdu 5-5 9000"

    expect send("lee", "PAUSE r3 moving") == "OK"
    expect send("lee", "CORRECT r3 pdu 8-8 9000") == "OK"
    expect send("lee", "RESUME r3") == "OK"
    expect send("ann", "ACCEPT r3 pdu") == "ERR not_yours"
    expect send("bob", "NEXT 0") == "OFFER r3 nas 1-3 9000"
    expect send("ann", "NEXT 0") == "OFFER r3 pdu 8-8 9000"
    expect send("ann", "ACCEPT r3 pdu") == "OK"
  })
}

test "a corrected offer lapses when it would have, and is then no obstacle" {
  with_server(() => {
    expect send("lee", "PLAN r1 a 5-5 5 b 9-9 9") == "OK"
    expect send("ann", "NEXT") == "OFFER r1 a 5-5 5"
    move_clock(20s)
    expect send("lee", "CORRECT r1 a 5-6 5") == "OK"
    expect receive("ann") == ""
    expect send("ann", "NEXT") == "OFFER r1 a 5-6 5"
    expect send("lee", "CORRECT r1 b 1-1 9") == "ERR too_late"

    move_clock(10s)
    expect send("lee", "CORRECT r1 b 1-1 9") == "OK"
    expect send("ann", "ACCEPT r1 a\nNEXT") == "ERR not_yours\nOFFER r1 b 1-1 9"
  })
}

test "the jobs that a correction frees go to the waiting handhelds, in order" {
  with_server(() => {
    expect send("lee", "PLAN r1 big 1-9 6 a 20-20 5 b 30-30 5") == "OK"
    expect send("ann", "NEXT\nACCEPT r1 big") == "OFFER r1 big 1-9 6\nOK"
    for name in ["cy", "bob"] { expect send(name, "NEXT") == "" }

    expect send("lee", "CORRECT r1 big 1-9 5") == "OK"
    expect receive("cy") == "OFFER r1 a 20-20 5"
    expect receive("bob") == "OFFER r1 b 30-30 5"
  })
}

test "a corrected job keeps its holder and its place, whether it's waiting, held or mounted" {
  with_server(() => {
    set_up("lee", ["PLAN r1 pdu 3-3 38000"])
    set_up("ann", ["NEXT", "ACCEPT r1 pdu", "MOUNTED r1 pdu"])
    set_up("lee", ["PLAN r1 sw 40-40 4000 ups 1-2 41000"])
    set_up("ann", ["NEXT"])

    // A corrected job that's in hand stays with its holder.
    expect send("lee", "RACK r1")
      == "OK 3\npdu 3-3 38000 mounted ann\nsw 40-40 4000 waiting\nups 1-2 41000 offered ann"
    expect send("ann", "ACCEPT r1 ups") == "OK"
    expect send("lee", "CORRECT r1 ups 1-2 42000") == "OK"
    expect send("ann", "NEXT 0") == "HELD r1 ups 1-2 42000"
    expect send("ann", "MOUNTED r1 ups") == "OK"

    // A waiting job keeps its place in line, and an offer stays open.
    expect send("lee", "PLAN r2 srv 1-2 20000 fw 10-10 20000") == "OK"
    expect send("lee", "CORRECT r1 sw 42-42 4500") == "OK"
    expect send("bob", "NEXT 0") == "OFFER r1 sw 42-42 4500"
    expect send("lee", "CORRECT r1 sw 41-42 4500") == "OK"
    expect send("bob", "NEXT 0") == "OFFER r1 sw 41-42 4500"
    expect send("bob", "ACCEPT r1 sw") == "OK"
    expect send("bob", "MOUNTED r1 sw") == "OK"

    // A mounted item's record is put right, and the request is repeated.
    for _ in 0..2 { expect send("lee", "CORRECT r1 pdu 4-4 3800") == "OK" }
    expect send("ann", "RACK r1")
      == "OK 3\npdu 4-4 3800 mounted ann\nsw 41-42 4500 mounted bob\nups 1-2 42000 mounted ann"
  })
}

test "a corrected job stays parked, and its new weight holds up a job until that's corrected" {
  with_server(() => {
    set_up("lee", ["PLAN r2 srv 1-2 20000 fw 10-10 20000"])

    // A parked job stays parked.
    expect send("lee", "PARK r2 srv not-delivered") == "OK"
    expect send("ann", "STOPS") == "OK 1\nparked r2 srv lee not-delivered 0"
    expect send("lee", "CORRECT r2 srv 1-2 26000") == "OK"
    expect send("ann", "STOPS") == "OK 1\nparked r2 srv lee not-delivered 1"
    expect send("ann", "NEXT 0") == "NONE"

    // Refused corrections.
    expect send("ann", "CORRECT r2 fw 10-10 26000") == "ERR leads_only"
    expect send("lee", "CORRECT r9 fw 10-10 26000") == "ERR no_such_rack"
    expect send("lee", "CORRECT r2 nas 10-10 26000") == "ERR no_such_item"
    expect send("lee", "CORRECT r2 fw 11-10 26000") == "ERR bad_arguments"
    expect send("lee", "CORRECT r2 fw 10-10") == "ERR bad_arguments"
    expect send("lee", "CORRECT r2 fw 10-10 26000 srv 1-2 26000") == "ERR bad_arguments"

    // The server is killed, and started on the same data.
    kill()
    restart()
    expect send("bob", "RACK r2")
      == "OK 2\nsrv 1-2 26000 parked lee not-delivered\nfw 10-10 20000 waiting"

    // A correction wakes a waiting handheld.
    expect send("ann", "NEXT") == ""
    expect send("lee", "CORRECT r2 fw 10-11 26000") == "OK"
    expect receive("ann") == "OFFER r2 fw 10-11 26000"
  })
}

test "a job can be moved before it's offered and once it's mounted, and can only grow between" {
  with_server(() => {
    set_up("lee", ["PLAN r2 srv 1-2 26000 fw 10-11 26000", "PARK r2 srv not-delivered"])
    set_up("ann", ["NEXT"])

    // A paused rack stays paused.
    expect send("lee", "PAUSE r2 power-work") == "OK"
    expect send("lee", "CORRECT r2 fw 12-13 26000") == "OK"
    expect send("ann", "NEXT 0") == "NONE"
    expect send("lee", "RESUME r2") == "OK"
    expect send("ann", "NEXT 0") == "OFFER r2 fw 12-13 26000"

    // An offered job can't be moved.
    expect send("lee", "PLAN r2 kvm 14-14 26000") == "OK"
    expect send("lee", "CORRECT r2 fw 20-21 26000") == "ERR in_progress"
    expect send("bob", "NEXT 0") == "NONE"
    expect send("ann", "NEXT 0") == "OFFER r2 fw 12-13 26000"

    // An accepted job can grow, but not shrink.
    expect send("ann", "ACCEPT r2 fw") == "OK"
    expect send("lee", "CORRECT r2 fw 12-12 26000") == "ERR in_progress"
    expect send("lee", "CORRECT r2 fw 11-13 27000") == "OK"
    expect send("lee", "CORRECT r2 fw 11-13 25000") == "ERR too_late"
    expect send("lee", "CORRECT r2 fw 20-22 25000") == "ERR in_progress"

    // Once it's mounted, its record can be moved.
    expect send("ann", "MOUNTED r2 fw") == "OK"
    expect send("lee", "CORRECT r2 fw 10-12 27000") == "OK"
    listing = """
      OK 3
      srv 1-2 26000 parked lee not-delivered
      fw 10-12 27000 mounted ann
      kvm 14-14 26000 waiting
      """
    expect send("bob", "RACK r2") == listing
  })
}
