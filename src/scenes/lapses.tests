// Offers that aren't accepted in time.
import server/scenarios { move_clock, wait }
import ./helpers { receive, restart_after_power_loss, send, with_large_crew, with_server }

with scenarios

test "a lapsed offer goes to the next handheld in the queue, and can no longer be accepted" {
  with_server(() => {
    expect send("lee", "PLAN r1 a 1-1 5") == "OK"
    expect send("ann", "NEXT") == "OFFER r1 a 1-1 5"
    expect send("bob", "NEXT", 29s) == ""
    expect receive("bob", 1200ms) == "OFFER r1 a 1-1 5"
    expect send("ann", "ACCEPT r1 a") == "ERR not_yours"
    expect send("bob", "ACCEPT r1 a") == "OK"
  })
}

test "a lapsed offer keeps its place in line, and asking again doesn't extend it" {
  with_server(() => {
    expect send("lee", "PLAN r1 a 1-1 5 b 9-9 5") == "OK"
    for _ in 0..2 {
      expect send("ann", "NEXT") == "OFFER r1 a 1-1 5"
      wait(15s)
    }

    expect send("bob", "NEXT") == "OFFER r1 a 1-1 5"
  })
}

test "an offer is over as soon as the clock jumps out of its time, either way" {
  with_server(() => {
    expect send("lee", "PLAN r1 a 1-1 5") == "OK"
    expect send("ann", "NEXT") == "OFFER r1 a 1-1 5"
    move_clock(each(30s, -1h))
    if each(false, true) { expect send("lee", "RACK r1") == "OK 1\na 1-1 5 waiting" }
    expect send("ann", "ACCEPT r1 a") == "ERR not_yours"
    expect send("bob", "NEXT") == "OFFER r1 a 1-1 5"
  })
}

test "of two offers in one rack, only the one that's out of its time lapses" {
  with_server(accept_within: 10m, () => {
    expect send("lee", "PLAN r1 a 1-1 5 b 9-9 5") == "OK"
    expect send("ann", "NEXT") == "OFFER r1 a 1-1 5"
    move_clock(9m)
    expect send("bob", "NEXT") == "OFFER r1 b 9-9 5"

    (jump, listing) = each(
      (2m, "a 1-1 5 waiting\nb 9-9 5 offered bob"),
      (-2m, "a 1-1 5 offered ann\nb 9-9 5 waiting"),
    )
    move_clock(jump)
    expect send("lee", "RACK r1") == "OK 2\n{listing}"
  })
}

test "an offer from before a restart still lapses, and an accepted job never does" {
  with_server(() => {
    expect send("lee", "PLAN r1 a 1-1 5 b 9-9 5") == "OK"
    expect send("ann", "NEXT\nACCEPT r1 a") == "OFFER r1 a 1-1 5\nOK"
    expect send("bob", "NEXT") == "OFFER r1 b 9-9 5"

    restart_after_power_loss()
    expect send("cy", "NEXT", 20s) == ""
    expect receive("cy", 10s) == "OFFER r1 b 9-9 5"
    wait(1m)
    expect send("cy", "RACK r1") == "OK 2\na 1-1 5 accepted ann\nb 9-9 5 waiting"
  })
}

// A change ends the lapsed offers of up to 8 racks, so these counts are around one and two batches.
test "however many offers lapse, their jobs go out again in their old order" {
  count = each(7, 8, 9, 16, 17)
  with_large_crew(count, names => {
    for i in 0..count { expect send("lee", "PLAN r{i} a 1-1 5") == "OK" }

    // The job that's first in line has the newest offer, so it's in the last batch.
    expect send("lee", "PAUSE r0 later") == "OK"
    for i in 1..count { expect send(names[i], "NEXT") == "OFFER r{i} a 1-1 5" }
    expect send("lee", "RESUME r0") == "OK"
    expect send("t0", "NEXT") == "OFFER r0 a 1-1 5"

    move_clock(each(1h, -1h))
    for i, name in names.reversed() { expect send(name, "NEXT 0") == "OFFER r{i} a 1-1 5" }
  })
}
