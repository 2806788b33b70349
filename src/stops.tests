// One long example of parking, pausing and correcting. Each part starts where the last one ended.
import server/scenarios { kill, set_disk_fault, wait }
import ./scenes/helpers { receive, restart, send, with_server }

with scenarios

test "a crew works around missing gear, power work and a wrong plan" {
  with_server(() => {
    // Missing gear no longer traps a technician.
    expect send("lee", "PLAN r1 ups 1-2 38000 pdu 3-3 38000 sw 40-40 4000") == "OK"
    expect send("lee", "PLAN r2 srv 1-2 20000 fw 10-10 20000") == "OK"
    expect send("ann", "NEXT 0") == "OFFER r1 ups 1-2 38000"
    expect send("ann", "PARK r1 ups no-rails") == "OK"
    expect send("ann", "NEXT 0") == "OFFER r1 pdu 3-3 38000"
    expect send("ann", "ACCEPT r1 pdu") == "OK"
    expect send("ann", "MOUNTED r1 pdu") == "OK"
    expect send("ann", "NEXT 0") == "OFFER r2 srv 1-2 20000"
    expect send("bob", "RACK r1")
      == "OK 3\nups 1-2 38000 parked ann no-rails\npdu 3-3 38000 mounted ann\nsw 40-40 4000 waiting"

    // Refusals, and a repeat.
    expect send("ann", "PARK r1 ups no-rails") == "OK"
    expect send("bob", "PARK r1 ups lost") == "ERR not_yours"
    expect send("bob", "PARK r1 sw lost") == "ERR not_yours"
    expect send("bob", "UNPARK r1 ups") == "ERR not_yours"
    expect send("bob", "UNPARK r1 sw") == "ERR not_parked"
    expect send("ann", "ACCEPT r1 ups") == "ERR not_yours"
    expect send("lee", "RECALL r1 ups ann") == "ERR not_in_progress"
    expect send("lee", "PARK r2 srv lost") == "ERR in_progress"
    expect send("lee", "PARK r1 pdu lost") == "ERR already_mounted"
    expect send("lee", "PARK r1 sw") == "ERR bad_arguments"
    expect send("bob", "PAUSE r1 lunch") == "ERR leads_only"
    expect send("lee", "PAUSE r9 lunch") == "ERR no_such_rack"
    expect send("lee", "RESUME r1") == "ERR not_paused"

    // A pause ends an open offer, and leaves an accepted job.
    expect send("ann", "ACCEPT r2 srv") == "OK"
    expect send("bob", "NEXT 0") == "OFFER r2 fw 10-10 20000"
    expect send("lee", "PAUSE r2 power-work") == "OK"
    expect send("bob", "ACCEPT r2 fw") == "ERR not_yours"
    expect send("bob", "NEXT 0") == "NONE"
    expect send("ann", "NEXT 0") == "HELD r2 srv 1-2 20000"
    expect send("ann", "MOUNTED r2 srv") == "OK"

    // The server is killed, and started on the same data.
    kill()
    restart()
    expect send("bob", "STOPS") == "OK 2\nparked r1 ups ann no-rails 1\npaused r2 lee power-work 1"
    expect send("bob", "NEXT 0") == "NONE"

    // Waiting handhelds are woken.
    for name in ["bob", "ann"] { expect send(name, "NEXT") == "" }
    expect send("lee", "RESUME r2") == "OK"
    expect receive("bob") == "OFFER r2 fw 10-10 20000"
    expect send("lee", "UNPARK r1 ups") == "OK"
    expect receive("ann") == "OFFER r1 ups 1-2 38000"
    expect send("lee", "STOPS") == "OK 0"

    // An unparked job has kept its place.
    expect send("ann", "ACCEPT r1 ups") == "OK"
    expect send("ann", "PARK r1 ups bent-rail") == "OK"
    expect send("bob", "RETURN r2 fw") == "OK"
    expect send("ann", "UNPARK r1 ups") == "OK"
    expect send("bob", "NEXT 0") == "OFFER r1 ups 1-2 38000"

    // A lead plans an item again, and the lighter one above doesn't slip out.
    expect send("lee", "PARK r2 fw not-delivered") == "OK"
    expect send("lee", "PAUSE r1 wrong-weight") == "OK"
    expect send("lee", "REMOVE r1 ups") == "OK"
    expect send("ann", "NEXT 0") == "NONE"
    expect send("lee", "PLAN r1 ups 1-2 41000") == "OK"
    expect send("lee", "STOPS")
      == "OK 2\npaused r1 lee wrong-weight 2\nparked r2 fw lee not-delivered 0"
    expect send("lee", "RESUME r1") == "OK"
    expect send("ann", "NEXT 0") == "OFFER r1 ups 1-2 41000"

    // A paused rack outlives its last item.
    expect send("lee", "PAUSE r2 replan") == "OK"
    expect send("lee", "REMOVE r2 srv") == "OK"
    expect send("lee", "REMOVE r2 fw") == "OK"
    expect send("lee", "RACK r2") == "OK 0"
    expect send("lee", "PLAN r2 nas 1-4 30000") == "OK"
    expect send("bob", "NEXT 0") == "NONE"
    expect send("lee", "REMOVE r2 nas") == "OK"
    expect send("lee", "STOPS") == "OK 1\npaused r2 lee replan 0"
    expect send("lee", "RESUME r2") == "OK"
    expect send("lee", "RACK r2") == "ERR no_such_rack"

    // A corrected job that's in hand stays with its holder.
    expect send("lee", "RACK r1")
      == "OK 3\npdu 3-3 38000 mounted ann\nsw 40-40 4000 waiting\nups 1-2 41000 offered ann"
    expect send("ann", "ACCEPT r1 ups") == "OK"
    expect send("lee", "CORRECT r1 ups 1-2 42000") == "OK"
    expect send("ann", "NEXT 0") == "HELD r1 ups 1-2 42000"
    expect send("ann", "MOUNTED r1 ups") == "OK"

    // A waiting job keeps its place in line, and an offer stays open.
    expect send("lee", "PLAN r2 srv 1-2 20000 fw 10-10 20000") == "OK"
    expect send("lee", "CORRECT r1 sw 42-42 4500") == "OK"
    expect send("bob", "NEXT 0") == "OFFER r1 sw 42-42 4500"
    expect send("lee", "CORRECT r1 sw 41-42 4500") == "OK"
    expect send("bob", "NEXT 0") == "OFFER r1 sw 41-42 4500"
    expect send("bob", "ACCEPT r1 sw") == "OK"
    expect send("bob", "MOUNTED r1 sw") == "OK"

    // A mounted item's record is put right, and the request is repeated.
    for _ in 0..2 { expect send("lee", "CORRECT r1 pdu 4-4 3800") == "OK" }
    expect send("ann", "RACK r1")
      == "OK 3\npdu 4-4 3800 mounted ann\nsw 41-42 4500 mounted bob\nups 1-2 42000 mounted ann"

    // A parked job stays parked.
    expect send("lee", "PARK r2 srv not-delivered") == "OK"
    expect send("ann", "STOPS") == "OK 1\nparked r2 srv lee not-delivered 0"
    expect send("lee", "CORRECT r2 srv 1-2 26000") == "OK"
    expect send("ann", "STOPS") == "OK 1\nparked r2 srv lee not-delivered 1"
    expect send("ann", "NEXT 0") == "NONE"

    // Refused corrections.
    expect send("ann", "CORRECT r2 fw 10-10 26000") == "ERR leads_only"
    expect send("lee", "CORRECT r9 fw 10-10 26000") == "ERR no_such_rack"
    expect send("lee", "CORRECT r2 nas 10-10 26000") == "ERR no_such_item"
    expect send("lee", "CORRECT r2 fw 11-10 26000") == "ERR bad_arguments"
    expect send("lee", "CORRECT r2 fw 10-10") == "ERR bad_arguments"
    expect send("lee", "CORRECT r2 fw 10-10 26000 srv 1-2 26000") == "ERR bad_arguments"

    // The server is killed again, and started on the same data.
    kill()
    restart()
    expect send("bob", "RACK r2")
      == "OK 2\nsrv 1-2 26000 parked lee not-delivered\nfw 10-10 20000 waiting"

    // A correction wakes a waiting handheld.
    expect send("ann", "NEXT") == ""
    expect send("lee", "CORRECT r2 fw 10-11 26000") == "OK"
    expect receive("ann") == "OFFER r2 fw 10-11 26000"

    // A paused rack stays paused.
    expect send("lee", "PAUSE r2 power-work") == "OK"
    expect send("lee", "CORRECT r2 fw 12-13 26000") == "OK"
    expect send("ann", "NEXT 0") == "NONE"
    expect send("lee", "RESUME r2") == "OK"
    expect send("ann", "NEXT 0") == "OFFER r2 fw 12-13 26000"

    // An offered job can't be moved.
    expect send("lee", "PLAN r2 kvm 14-14 26000") == "OK"
    expect send("lee", "CORRECT r2 fw 20-21 26000") == "ERR in_progress"
    expect send("bob", "NEXT 0") == "NONE"
    expect send("ann", "NEXT 0") == "OFFER r2 fw 12-13 26000"

    // An accepted job can grow, but not shrink.
    expect send("ann", "ACCEPT r2 fw") == "OK"
    expect send("lee", "CORRECT r2 fw 12-12 26000") == "ERR in_progress"
    expect send("lee", "CORRECT r2 fw 11-13 27000") == "OK"
    expect send("lee", "CORRECT r2 fw 11-13 25000") == "ERR too_late"
    expect send("lee", "CORRECT r2 fw 20-22 25000") == "ERR in_progress"

    // Once it's mounted, its record can be moved.
    expect send("ann", "MOUNTED r2 fw") == "OK"
    expect send("lee", "CORRECT r2 fw 10-12 27000") == "OK"
    listing = """
      OK 3
      srv 1-2 26000 parked lee not-delivered
      fw 10-12 27000 mounted ann
      kvm 14-14 26000 waiting
      """
    expect send("bob", "RACK r2") == listing

    // Two leads pause one rack.
    expect send("lou", "PAUSE r2 cabling") == "OK"
    expect send("lee", "PAUSE r2 power") == "OK"
    expect send("lou", "PAUSE r2 fibre") == "OK"
    expect send("bob", "STOPS")
      == "OK 3\npaused r2 lee power 1\npaused r2 lou fibre 1\nparked r2 srv lee not-delivered 0"

    // After another kill, one pause ends and the other stays.
    kill()
    restart()
    expect send("lou", "RESUME r2") == "OK"
    expect send("lou", "RESUME r2") == "ERR not_theirs"
    expect send("bob", "NEXT 0") == "NONE"
    expect send("bob", "STOPS") == "OK 2\npaused r2 lee power 1\nparked r2 srv lee not-delivered 0"

    // A lead ends another's pause by name.
    expect send("bob", "NEXT") == ""
    expect send("ann", "RESUME r2 lee") == "ERR leads_only"
    expect send("lou", "RESUME r2 ann") == "ERR not_theirs"
    expect send("lou", "RESUME r2 lee") == "OK"
    expect receive("bob") == "OFFER r2 kvm 14-14 26000"
    expect send("lou", "RESUME r2 lee") == "ERR not_paused"

    // The disk fills, and bob's offer lapses.
    expect send("lee", "PLAN r3 nas 1-2 9000") == "OK"
    expect send("ann", "NEXT 0") == "OFFER r3 nas 1-2 9000"
    expect send("ann", "ACCEPT r3 nas") == "OK"
    set_disk_fault(:full)
    wait(31s)
    expect send("lee", "RACK r2") == listing
    expect send("lee", "STOPS") == "OK 1\nparked r2 srv lee not-delivered 0"
    expect send("ann", "NEXT 0") == "HELD r3 nas 1-2 9000"
    expect send("bob", "ACCEPT r2 kvm") == "ERR not_yours"
    set_disk_fault(:ok)
  })
}
