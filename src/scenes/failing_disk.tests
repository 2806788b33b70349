// What each request gets while the disk is full, or its syncs fail.
import server/scenarios { move_clock, set_disk_fault, wait }
import ./helpers { receive, restart_after_power_loss, send, set_up, with_large_crew, with_server }

with scenarios

test "a change that can't be saved isn't confirmed" {
  with_server(() => {
    set_disk_fault(:full)
    expect send("lee", "PLAN r1 ups 1-2 30000") == "ERR not_saved"
    set_disk_fault(:ok)
    expect send("lee", "PLAN r1 ups 1-2 30000") == "OK"
  })
}

test "a change whose sync fails is neither confirmed nor said to be lost" {
  with_server(() => {
    set_disk_fault(:error)
    expect send("lee", "PLAN r1 ups 1-2 30000") == "ERR maybe_saved"
    set_disk_fault(:ok)
  })
}

test "an offer that can't be saved isn't made" {
  with_server(() => {
    expect send("lee", "PLAN r1 a 1-1 5") == "OK"
    set_disk_fault(:full)
    expect send("ann", "NEXT") == "ERR not_saved"
    set_disk_fault(:ok)
    expect send("bob", "NEXT") == "OFFER r1 a 1-1 5"
  })
}

// The server may already have these figures in memory, and mustn't take that to mean on disk.
test "a correction that's repeated after a failed save is only confirmed once it's on disk" {
  with_server(() => {
    expect send("lee", "PLAN r1 a 1-1 5") == "OK"
    is_full = each(false, true)
    set_disk_fault(if is_full { :full } else { :error })
    expect send("lee", "CORRECT r1 a 2-2 6")
      == if is_full { "ERR not_saved" } else { "ERR maybe_saved" }
    set_disk_fault(:ok)
    expect send("lee", "CORRECT r1 a 2-2 6") == "OK"

    restart_after_power_loss()
    expect send("lee", "RACK r1") == "OK 1\na 2-2 6 waiting"
  })
}

test "on a full disk, a lead can see who's at work, and a lapsed job is waiting" {
  with_server(() => {
    expect send("lee", "PLAN r a 1-2 5 b 9-9 5") == "OK"
    expect send("ann", "NEXT\nACCEPT r a") == "OFFER r a 1-2 5\nOK"
    expect send("bob", "NEXT") == "OFFER r b 9-9 5"
    expect send("cy", "NEXT") == ""

    set_disk_fault(:full)
    wait(31s)
    expect send("lee", "RACK r\nSTOPS") == "OK 2\na 1-2 5 accepted ann\nb 9-9 5 waiting\nOK 0"
    expect send("ann", "NEXT") == "HELD r a 1-2 5"
    expect send("lee", "PAUSE r power") == "ERR not_saved"
    expect send("bob", "NEXT") == "ERR not_saved"

    // A handheld that was already waiting has kept its place.
    set_disk_fault(:ok)
    expect receive("cy", 1s) == "OFFER r b 9-9 5"
  })
}

test "on a full disk, a lapsed offer gets NEXT refused even at the back of a long queue" {
  with_large_crew(40, names => {
    expect send("lee", "PLAN r a 1-1 5\nNEXT") == "OK\nOFFER r a 1-1 5"
    for name in names[1..] { expect send(name, "NEXT", 10ms) == "" }

    set_disk_fault(:full)
    move_clock(1h)
    expect send("t0", "NEXT 0") == "ERR not_saved"
    set_disk_fault(:ok)
    expect receive("t1", 1s) == "OFFER r a 1-1 5"
  })
}

test "a job whose offer lapsed on a full disk goes out again, and its reports can be repeated" {
  with_server(() => {
    expect send("lee", "PLAN r2 kvm 14-14 26000") == "OK"
    expect send("bob", "NEXT 0") == "OFFER r2 kvm 14-14 26000"
    set_disk_fault(:full)
    wait(31s)
    set_disk_fault(:ok)

    expect send("bob", "NEXT 0") == "OFFER r2 kvm 14-14 26000"
    expect send("bob", "MOUNTED r2 kvm") == "ERR not_accepted"
    for _ in 0..2 { expect send("bob", "ACCEPT r2 kvm") == "OK" }
    expect send("lee", "REMOVE r2 kvm") == "ERR in_progress"
    for _ in 0..2 { expect send("bob", "MOUNTED r2 kvm") == "OK" }
    expect send("bob", "RETURN r2 kvm") == "ERR not_yours"
  })
}

test "on a full disk, a lapsed offer can't be accepted, and RACK, STOPS and NEXT still answer" {
  with_server(() => {
    set_up("lee", [
      "PLAN r2 srv 1-2 26000 fw 10-12 27000 kvm 14-14 26000",
      "PARK r2 srv not-delivered",
    ])
    set_up("ann", ["NEXT", "ACCEPT r2 fw", "MOUNTED r2 fw"])
    set_up("bob", ["NEXT"])

    expect send("lee", "PLAN r3 nas 1-2 9000") == "OK"
    expect send("ann", "NEXT 0") == "OFFER r3 nas 1-2 9000"
    expect send("ann", "ACCEPT r3 nas") == "OK"
    set_disk_fault(:full)
    wait(31s)
    expect send("lee", "RACK r2") == """
      OK 3
      srv 1-2 26000 parked lee not-delivered
      fw 10-12 27000 mounted ann
      kvm 14-14 26000 waiting
      """
    expect send("lee", "STOPS") == "OK 1\nparked r2 srv lee not-delivered 0"
    expect send("ann", "NEXT 0") == "HELD r3 nas 1-2 9000"
    expect send("bob", "ACCEPT r2 kvm") == "ERR not_yours"
    set_disk_fault(:ok)
  })
}
