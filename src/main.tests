// Scenes for each command. They run the real main on a simulated network, disk and clock.
import sim
import tasks
import server/scenarios {
  checkpoint, close, count_writes_containing, move_clock, run_command, send_sigterm, set_disk_fault,
  start, wait, write_bytes,
}
import ./helpers {
  crew_settings, receive, reconnect, restart_after_power_loss, send, token_of, with_large_crew,
  with_server,
}

with scenarios

// ## Signing in

test "a connection has to begin with a valid token, or nothing that it sends is run" {
  with_server(() => {
    first = each("HELLO", "HELLO ", "HELLO lee", "HELLO {token_of("eve")}", "PLAN r1 ups 1-2 5")
    reply = write_bytes("eve", "{first}\nHELLO {token_of("lee")}\nPLAN r1 ups 1-2 5\n", 1s)
    expect reply.bytes() == "ERR not_signed_in\n"
    expect reply.is_closed()
    expect send("lee", "PLAN r1 ups 1-2 5") == "OK"
  })
}

test "only a lead can plan, correct, remove, recall, pause or resume" {
  with_server(() => {
    request = each(
      "PLAN r1 ups 1-2 5",
      "CORRECT r1 ups 1-2 5",
      "REMOVE r1 ups",
      "RECALL r1 ups ann",
      "PAUSE r1 lunch",
      "RESUME r1",
      "RESUME r1 lee",
    )
    expect send("ann", request) == "ERR leads_only"
  })
}

test "a token is never logged, saved or sent back, whether it's right or mistyped" {
  with_server(() => {
    since = checkpoint()
    token = token_of("di")
    replies = [
      send("typo", "HELLO {token}x"),
      send("bare", token),
      send("right", "HELLO {token}"),
      send("lee", "PLAN r1 saved-item 1-1 5"),
      send("right", "NEXT"),
      send("right", "HELLO {token}"),
    ]

    expect replies == [
      "ERR not_signed_in",
      "ERR not_signed_in",
      "OK di",
      "OK",
      "OFFER r1 saved-item 1-1 5",
      "ERR unknown_command",
    ]
    expect since.places_reached(token) == []
    expect count_writes_containing("saved-item") > 0 and count_writes_containing(token) == 0
  })
}

test "the server doesn't start with a name that it can't send, or a lead who has no token" {
  (name, problem) = each(("x".repeat(65), "a name in TOKENS"), ("ann", "each --lead"))
  scenarios.run(main, autostart: false, settings: ["TOKENS={name}:{token_of("ann")}"], () => {
    ended = run_command("--listen 127.0.0.1:8090 --lead lee")
    expect ended.exit_code == 2 and ended.stderr.contains(problem)
  })
}

// ## Planning

test "a plan is saved whole or not at all, and survives a power failure" {
  with_server(() => {
    expect send("lee", "PLAN r1 ups 1-2 30000") == "OK"
    expect send("lee", "PLAN r1 fan 9-9 500 ups 4-5 30000") == "ERR duplicate_item"

    restart_after_power_loss()
    expect send("lee", "PLAN r1 ups 1-2 30000") == "ERR duplicate_item"
    expect send("lee", "PLAN r1 fan 9-9 500") == "OK"
    expect send("lee", "PLAN r2 ups 1-2 30000") == "OK"
  })
}

test "a plan that's refused for one item adds none of the others" {
  with_server(() => {
    expect send("lee", "PLAN r4 sw 20-20 4500") == "OK"
    expect send("ann", "NEXT 0") == "OFFER r4 sw 20-20 4500"
    expect send("lee", "PLAN r4 fan 30-30 500 ups 1-2 38000") == "ERR too_late"
    expect send("lee", "PLAN r4 fan 30-30 500 fan 32-32 500") == "ERR duplicate_item"
    expect send("ann", "ACCEPT r4 sw") == "OK"
    expect send("ann", "MOUNTED r4 sw") == "OK"
    expect send("lee", "RACK r4") == "OK 1\nsw 20-20 4500 mounted ann"
  })
}

test "one line can fill a rack, which then takes no more" {
  with_server(() => {
    items = List.filled_by(200, i => "{i.zero_pad(64)} 1000-1000 10000000").join(" ")
    rack = "r".repeat(64)
    expect send("lee", "PLAN {rack} {items}") == "OK"
    expect send("lee", "PLAN {rack} fan 1-1 5") == "ERR too_many_items"
  })
}

test "a change that can't be saved isn't confirmed" {
  with_server(() => {
    set_disk_fault(:full)
    expect send("lee", "PLAN r1 ups 1-2 30000") == "ERR not_saved"
    set_disk_fault(:ok)
    expect send("lee", "PLAN r1 ups 1-2 30000") == "OK"
  })
}

test "a change whose sync fails is neither confirmed nor said to be lost" {
  with_server(() => {
    set_disk_fault(:error)
    expect send("lee", "PLAN r1 ups 1-2 30000") == "ERR maybe_saved"
    set_disk_fault(:ok)
  })
}

test "a line that's too long or isn't a command closes the connection" {
  with_server(() => {
    (line, error) = each(("HELP", "unknown_command"), ("x".repeat(20_001), "line_too_long"))
    reply = write_bytes("lee", "{line}\nPLAN r1 ups 1-2 30000\n", 1s)
    expect reply.bytes() == "ERR {error}\n"
    expect reply.is_closed()
    reconnect(["lee"])
    expect send("lee", "PLAN r1 ups 1-2 30000") == "OK"
  })
}

test "a heavier item can't be planned under one that's in progress" {
  with_server(() => {
    expect send("lee", "PLAN r1 switch 9-9 4000") == "OK"
    expect send("ann", "NEXT") == "OFFER r1 switch 9-9 4000"
    expect send("lee", "PLAN r1 ups 1-2 4001") == "ERR too_late"
    expect send("lee", "PLAN r1 ups 1-2 4000 disks 20-23 50000") == "OK"
  })
}

// ## Offers

test "jobs go out in the order that they were planned, across racks" {
  with_server(() => {
    for plan in ["z a 9-9 5", "y b 9-9 5", "z c 1-1 5"] {
      expect send("lee", "PLAN {plan}") == "OK"
    }

    expect send("ann", "NEXT") == "OFFER z a 9-9 5"
    expect send("bob", "NEXT") == "OFFER y b 9-9 5"
    expect send("cy", "NEXT") == "OFFER z c 1-1 5"
    expect send("ann", "RACK z") == "OK 2\na 9-9 5 offered ann\nc 1-1 5 offered cy"
    expect send("ann", "RACK x") == "ERR no_such_rack"
  })
}

test "a job is passed over while a heavier item below it is unmounted" {
  with_server(() => {
    expect send("lee", "PLAN r1 switch 9-9 4000 ups 1-2 30000 disks 20-23 50000") == "OK"
    expect send("ann", "NEXT") == "OFFER r1 ups 1-2 30000"
    expect send("bob", "NEXT") == "OFFER r1 disks 20-23 50000"
    expect send("cy", "NEXT 0") == "NONE"
  })
}

test "a job is passed over while its span overlaps or touches one in progress" {
  with_server(() => {
    near = each("3-4", "4-5", "5-6", "6-6", "7-8", "3-9")
    expect send("lee", "PLAN r1 a 5-6 5 near {near} 5 b 8-8 5 c 3-3 5") == "OK"
    expect send("ann", "NEXT") == "OFFER r1 a 5-6 5"
    expect send("bob", "NEXT") == "OFFER r1 b 8-8 5"
    expect send("cy", "NEXT") == "OFFER r1 c 3-3 5"
    expect send("lee", "NEXT 0") == "NONE"
  })
}

test "a technician who asks again gets the job that they hold, and no second one" {
  with_server(() => {
    expect send("lee", "PLAN r1 a 1-1 5 b 9-9 5") == "OK"
    expect send("ann", "NEXT") == "OFFER r1 a 1-1 5"
    reconnect(["ann"])
    expect send("ann", "NEXT") == "OFFER r1 a 1-1 5"
    expect send("ann", "RACK r1") == "OK 2\na 1-1 5 offered ann\nb 9-9 5 waiting"
  })
}

// ## Accepting, mounting and giving back

test "mounting a job frees the lighter one above it, and the one beside it" {
  with_server(() => {
    expect send("lee", "PLAN r1 ups 1-2 30000 switch 9-9 4000 disks 3-6 50000") == "OK"
    expect send("ann", "NEXT") == "OFFER r1 ups 1-2 30000"
    expect send("ann", "ACCEPT r1 ups") == "OK"
    expect send("bob", "NEXT 0") == "NONE"
    expect send("ann", "MOUNTED r1 ups") == "OK"

    expect send("bob", "NEXT") == "OFFER r1 disks 3-6 50000"
    expect send("ann", "NEXT 0") == "NONE"
    for request in ["ACCEPT", "MOUNTED"] { expect send("bob", "{request} r1 disks") == "OK" }
    expect send("ann", "NEXT") == "OFFER r1 switch 9-9 4000"
    expect send("lee", "RACK r1")
      == "OK 3\nups 1-2 30000 mounted ann\nswitch 9-9 4000 offered ann\ndisks 3-6 50000 mounted bob"
  })
}

test "a job that's given back keeps its place in line" {
  with_server(() => {
    for rack in ["r1", "r2", "r3"] { expect send("lee", "PLAN {rack} a 1-1 5") == "OK" }
    expect send("ann", "NEXT") == "OFFER r1 a 1-1 5"
    expect send("bob", "NEXT") == "OFFER r2 a 1-1 5"
    expect send("bob", "ACCEPT r2 a") == "OK"
    expect send("bob", "RETURN r2 a") == "OK"
    expect send("ann", "RETURN r1 a") == "OK"

    expect send("cy", "NEXT") == "OFFER r1 a 1-1 5"
    expect send("ann", "NEXT") == "OFFER r2 a 1-1 5"
    expect send("bob", "NEXT") == "OFFER r3 a 1-1 5"
  })
}

test "only its holder can report on a job" {
  with_server(() => {
    request = each("ACCEPT", "MOUNTED", "RETURN")
    expect send("lee", "PLAN r1 a 1-1 5") == "OK"
    expect send("bob", "{request} r1 a") == "ERR not_yours"
    expect send("ann", "NEXT") == "OFFER r1 a 1-1 5"
    for step in ["ACCEPT", "MOUNTED"] {
      expect send("bob", "{request} r1 a") == "ERR not_yours"
      expect send("ann", "{step} r1 a") == "OK"
    }

    expect send("bob", "{request} r1 a") == "ERR not_yours"
    expect send("ann", "{request} r1 b") == "ERR no_such_item"
    expect send("ann", "{request} r2 a") == "ERR no_such_rack"
  })
}

test "a job is accepted and then mounted, and either report can be repeated" {
  with_server(() => {
    expect send("lee", "PLAN r1 a 1-1 5") == "OK"
    expect send("ann", "NEXT") == "OFFER r1 a 1-1 5"
    expect send("ann", "MOUNTED r1 a") == "ERR not_accepted"
    for request in ["ACCEPT", "ACCEPT", "MOUNTED", "MOUNTED"] {
      expect send("ann", "{request} r1 a") == "OK"
    }

    expect send("ann", "RETURN r1 a") == "ERR not_yours"
  })
}

test "an accepted job is still held after a power failure" {
  with_server(() => {
    expect send("lee", "PLAN r1 a 1-1 5 b 2-2 5") == "OK"
    expect send("ann", "NEXT") == "OFFER r1 a 1-1 5"
    expect send("ann", "ACCEPT r1 a") == "OK"

    restart_after_power_loss()
    expect send("bob", "NEXT 0") == "NONE"
    expect send("ann", "NEXT") == "HELD r1 a 1-1 5"
  })
}

// ## Waiting in line

test "waiting handhelds are served in the order that they asked, as jobs become mountable" {
  with_server(() => {
    for name in ["cy", "ann", "bob"] { expect send(name, "NEXT") == "" }
    expect send("lee", "PLAN r1 ups 1-2 30000 a 5-5 4000 b 9-9 4000") == "OK"
    expect receive("cy") == "OFFER r1 ups 1-2 30000"
    expect send("cy", "ACCEPT r1 ups") == "OK"
    expect receive("ann") == ""

    // The technician who frees the jobs asks again at once, and still doesn't jump the line.
    expect send("cy", "MOUNTED r1 ups\nNEXT") == "OK"
    expect receive("ann") == "OFFER r1 a 5-5 4000"
    expect receive("bob") == "OFFER r1 b 9-9 4000"
    expect send("bob", "RETURN r1 b") == "OK"
    expect receive("cy") == "OFFER r1 b 9-9 4000"
  })
}

test "a newcomer who asks just as jobs are freed doesn't pass those who are waiting" {
  with_server(() => {
    expect send("lee", "PLAN r1 big 1-9 5 a 1-1 5 b 9-9 5") == "OK"
    expect send("lee", "NEXT\nACCEPT r1 big") == "OFFER r1 big 1-9 5\nOK"
    for name in ["bob", "ann"] { expect send(name, "NEXT", 100ms) == "" }

    replies = simulate(only: [], () => {
      if Sim.below(2) == 0 { set_disk_fault(:slow(30ms)) }
      tasks.all(
        () => send("lee", "MOUNTED r1 big"),
        () => {
          wait(sim.one_of([0s, 1ms, 15ms, 45ms, 75ms]))
          send("cy", "NEXT {Sim.below(2)}", 3s)
        },
      )
    })

    expect replies == ("OK", "NONE")
    expect receive("bob") == "OFFER r1 a 1-1 5"
    expect receive("ann") == "OFFER r1 b 9-9 5"
  })
}

test "a handheld keeps its place in line while the disk is busy with other people's changes" {
  with_server(() => {
    expect send("lou", "PLAN q x 1-1 5\nPAUSE q cabling") == "OK\nOK"
    set_disk_fault(:slow(100ms))
    steps = [
      (0ms, "lee", "PLAN r a 1-1 5"),
      (25ms, "ann", "NEXT"),
      (50ms, "lou", "PAUSE q power"),
      (75ms, "bob", "NEXT"),
      (150ms, "cy", "NEXT"),
      (1_000ms, "lou", "PLAN r b 5-5 5"),
    ]
    replies = tasks.map(steps, ((at, who, request)) => {
      wait(at)
      send(who, request, 3s)
    })

    expect replies == ["OK", "OFFER r a 1-1 5", "OK", "OFFER r b 5-5 5", "", "OK"]
  })
}

// Only the first 32 try for a job at once.
test "a long line is served in order, and without delay" {
  with_large_crew(70, names => {
    for name in names { expect send(name, "NEXT", 10ms) == "" }
    items = List.filled_by(names.size - 1, i => "i{i} {2 * i + 1}-{2 * i + 1} 5")
    expect send("lee", "PLAN r {items.join(" ")}") == "OK"

    replies = tasks.map(names, name => receive(name, 10ms))
    expect replies == items.map(item => "OFFER r {item}") + [""]
  })
}

test "a newcomer at the back of a long queue gets a job that was being saved as it asked" {
  with_large_crew(40, names => {
    for name in names[1..] { expect send(name, "NEXT", 10ms) == "" }
    items = List.filled_by(names.size, i => "i{i} {2 * i + 1}-{2 * i + 1} 5")

    set_disk_fault(:slow(600ms))
    expect send("lee", "PLAN r {items.join(" ")}", 100ms) == ""
    expect send("t0", "NEXT 0", 10s) == "OFFER r {items[39]}"
  })
}

test "a newcomer who won't wait still gets a job that those ahead leave over" {
  with_server(() => {
    for name in ["bob", "ann"] { expect send(name, "NEXT", 100ms) == "" }
    set_disk_fault(:slow(600ms))
    (last, expected) = each((" c 9-9 5", "OFFER r1 c 9-9 5"), ("", "NONE"))
    expect send("lee", "PLAN r1 a 1-1 5 b 5-5 5{last}", 3s) == "OK"
    expect send("cy", "NEXT 0", 5s) == expected
    expect receive("bob") == "OFFER r1 a 1-1 5"
    expect receive("ann") == "OFFER r1 b 5-5 5"
  })
}

test "a handheld that has stopped reading its replies doesn't hold up the line" {
  with_server(() => {
    items = List.filled_by(200, i => "{i.zero_pad(64)} 1-1 5").join(" ")
    expect send("lee", "PLAN q {items}\nPAUSE q lunch") == "OK\nOK"

    // The replies come once lee has stopped listening, and fill the connection before some NEXT.
    set_disk_fault(:slow(300ms))
    expect send("lee", "PAUSE q power\n{"RACK q\nNEXT 1\n".repeat(10)}", 100ms) == ""
    wait(15s)
    set_disk_fault(:ok)

    expect send("bob", "NEXT") == ""
    expect send("lou", "PLAN r a 1-1 5") == "OK"
    expect receive("bob") == "OFFER r a 1-1 5"
  })
}

test "a wait ends when its time is up, and otherwise outlasts the idle timeout" {
  with_server(() => {
    expect send("ann", "NEXT 5") == ""
    expect send("bob", "NEXT") == ""
    expect send("cy", "NEXT {Int.max_value()}") == ""
    expect receive("ann", 1s) == ""
    expect receive("ann", 2s) == "NONE"

    wait(13h, jumps: 10)
    reconnect(["lee"])
    expect send("lee", "PLAN r1 a 1-1 5 b 9-9 5") == "OK"
    expect receive("bob") == "OFFER r1 a 1-1 5"
    expect receive("cy") == "OFFER r1 b 9-9 5"
  })
}

test "a connection that isn't waiting is closed after 12 hours of silence, and no sooner" {
  with_server(() => {
    wait(12h - 1m, jumps: 10)
    expect send("ann", "NEXT 0") == "NONE"
    wait(2m)
    expect write_bytes("bob", "", 100ms).is_closed()
  })
}

test "a handheld that disconnects leaves the line" {
  with_server(() => {
    for name in ["ann", "bob"] { expect send(name, "NEXT") == "" }
    close("ann")
    expect send("lee", "PLAN r1 a 1-1 5") == "OK"
    expect receive("bob") == "OFFER r1 a 1-1 5"
  })
}

test "a technician who waits on two connections gets one job" {
  with_server(() => {
    expect send("spare", "HELLO {token_of("ann")}") == "OK ann"
    for name in ["ann", "spare", "bob"] { expect send(name, "NEXT") == "" }
    expect send("lee", "PLAN r1 a 1-1 5 b 9-9 5") == "OK"
    for name in ["ann", "spare"] { expect receive(name) == "OFFER r1 a 1-1 5" }
    expect receive("bob") == "OFFER r1 b 9-9 5"
  })
}

// A handheld that has lost its signal sends nothing, so its old connection is still in line.
test "a handheld that has connected again hears of its offer, and holds nobody up twice" {
  with_server(() => {
    expect send("ann", "NEXT") == ""
    expect send("again", "HELLO {token_of("ann")}\nNEXT") == "OK ann"
    expect send("bob", "NEXT") == ""

    expect send("lee", "PLAN r1 a 1-1 5") == "OK"
    expect receive("again") == "OFFER r1 a 1-1 5"
    expect receive("bob", 31s) == "OFFER r1 a 1-1 5"
  })
}

test "a job that's given straight back doesn't let a second connection pass the line" {
  with_server(() => {
    expect send("ann", "NEXT\nRETURN r1 a") == ""
    expect send("bob", "NEXT") == ""
    expect send("again", "HELLO {token_of("ann")}\nNEXT") == "OK ann"

    simulate(only: [], () => {
      if Sim.below(2) == 0 { set_disk_fault(:slow(30ms)) }
      expect send("lee", "PLAN r1 a 1-1 5") == "OK"
      expect receive("bob", 1s) == "OFFER r1 a 1-1 5"
    })
  })
}

test "a second connection doesn't take the place of a first that leaves the line" {
  with_server(() => {
    expect send("again", "HELLO {token_of("ann")}") == "OK ann"
    for name in ["ann", "bob"] { expect send(name, "NEXT", 100ms) == "" }

    set_disk_fault(:slow(500ms))
    expect send("lee", "PLAN r1 a 1-1 5", 100ms) == ""
    expect send("again", "NEXT", 100ms) == ""
    close("ann")
    expect receive("bob", 2s) == "OFFER r1 a 1-1 5"
    expect receive("again") == ""
  })
}

test "of three who ask at once for two touching jobs, one gets a job" {
  with_server(() => {
    expect send("lee", "PLAN r1 a 1-1 5 b 2-2 5") == "OK"
    replies =
      simulate(only: [], () => tasks.map(["ann", "bob", "cy"], name => send(name, "NEXT 1", 3s)))
    expect replies.sorted() == ["NONE", "NONE", "OFFER r1 a 1-1 5"]
  })
}

test "an offer that can't be saved isn't made" {
  with_server(() => {
    expect send("lee", "PLAN r1 a 1-1 5") == "OK"
    set_disk_fault(:full)
    expect send("ann", "NEXT") == "ERR not_saved"
    set_disk_fault(:ok)
    expect send("bob", "NEXT") == "OFFER r1 a 1-1 5"
  })
}

test "a shutdown ends a wait" {
  with_server(() => {
    expect send("ann", "NEXT") == ""
    since = checkpoint()
    send_sigterm()
    expect since.exit_codes() == [0]
    expect checkpoint().at - since.at < 2_000
    expect receive("ann") == "NONE"
  })
}

// ## Offers that aren't accepted in time

test "a lapsed offer goes to the next handheld in line, and can no longer be accepted" {
  with_server(() => {
    expect send("lee", "PLAN r1 a 1-1 5") == "OK"
    expect send("ann", "NEXT") == "OFFER r1 a 1-1 5"
    expect send("bob", "NEXT", 29s) == ""
    expect receive("bob", 1200ms) == "OFFER r1 a 1-1 5"
    expect send("ann", "ACCEPT r1 a") == "ERR not_yours"
    expect send("bob", "ACCEPT r1 a") == "OK"
  })
}

test "a job whose offer lapsed on a full disk goes out again, and its reports can be repeated" {
  with_server(() => {
    expect send("lee", "PLAN r2 kvm 14-14 26000") == "OK"
    expect send("bob", "NEXT 0") == "OFFER r2 kvm 14-14 26000"
    set_disk_fault(:full)
    wait(31s)
    set_disk_fault(:ok)

    expect send("bob", "NEXT 0") == "OFFER r2 kvm 14-14 26000"
    expect send("bob", "MOUNTED r2 kvm") == "ERR not_accepted"
    for _ in 0..2 { expect send("bob", "ACCEPT r2 kvm") == "OK" }
    expect send("lee", "REMOVE r2 kvm") == "ERR in_progress"
    for _ in 0..2 { expect send("bob", "MOUNTED r2 kvm") == "OK" }
    expect send("bob", "RETURN r2 kvm") == "ERR not_yours"
  })
}

test "a lapsed offer keeps its place in line, and asking again doesn't extend it" {
  with_server(() => {
    expect send("lee", "PLAN r1 a 1-1 5 b 9-9 5") == "OK"
    for _ in 0..2 {
      expect send("ann", "NEXT") == "OFFER r1 a 1-1 5"
      wait(15s)
    }

    expect send("bob", "NEXT") == "OFFER r1 a 1-1 5"
  })
}

test "an offer is over as soon as the clock jumps out of its time, either way" {
  with_server(() => {
    expect send("lee", "PLAN r1 a 1-1 5") == "OK"
    expect send("ann", "NEXT") == "OFFER r1 a 1-1 5"
    move_clock(each(30s, -1h))
    if each(false, true) { expect send("lee", "RACK r1") == "OK 1\na 1-1 5 waiting" }
    expect send("ann", "ACCEPT r1 a") == "ERR not_yours"
    expect send("bob", "NEXT") == "OFFER r1 a 1-1 5"
  })
}

test "of two offers in one rack, only the one that's out of its time lapses" {
  with_server(accept_within: 10m, () => {
    expect send("lee", "PLAN r1 a 1-1 5 b 9-9 5") == "OK"
    expect send("ann", "NEXT") == "OFFER r1 a 1-1 5"
    move_clock(9m)
    expect send("bob", "NEXT") == "OFFER r1 b 9-9 5"

    (jump, listing) = each(
      (2m, "a 1-1 5 waiting\nb 9-9 5 offered bob"),
      (-2m, "a 1-1 5 offered ann\nb 9-9 5 waiting"),
    )
    move_clock(jump)
    expect send("lee", "RACK r1") == "OK 2\n{listing}"
  })
}

test "an offer from before a restart still lapses, and an accepted job never does" {
  with_server(() => {
    expect send("lee", "PLAN r1 a 1-1 5 b 9-9 5") == "OK"
    expect send("ann", "NEXT\nACCEPT r1 a") == "OFFER r1 a 1-1 5\nOK"
    expect send("bob", "NEXT") == "OFFER r1 b 9-9 5"

    restart_after_power_loss()
    expect send("cy", "NEXT", 20s) == ""
    expect receive("cy", 10s) == "OFFER r1 b 9-9 5"
    wait(1m)
    expect send("cy", "RACK r1") == "OK 2\na 1-1 5 accepted ann\nb 9-9 5 waiting"
  })
}

// A change ends the lapsed offers of up to 8 racks, so these counts are around one and two batches.
test "however many offers lapse, their jobs go out again in their old order" {
  count = each(7, 8, 9, 16, 17)
  with_large_crew(count, names => {
    for i in 0..count { expect send("lee", "PLAN r{i} a 1-1 5") == "OK" }

    // The job that's first in line has the newest offer, so it's in the last batch.
    expect send("lee", "PAUSE r0 later") == "OK"
    for i in 1..count { expect send(names[i], "NEXT") == "OFFER r{i} a 1-1 5" }
    expect send("lee", "RESUME r0") == "OK"
    expect send("t0", "NEXT") == "OFFER r0 a 1-1 5"

    move_clock(each(1h, -1h))
    for i, name in names.reversed() { expect send(name, "NEXT 0") == "OFFER r{i} a 1-1 5" }
  })
}

test "on a full disk, a lead can see who's at work, and a lapsed job is waiting" {
  with_server(() => {
    expect send("lee", "PLAN r a 1-2 5 b 9-9 5") == "OK"
    expect send("ann", "NEXT\nACCEPT r a") == "OFFER r a 1-2 5\nOK"
    expect send("bob", "NEXT") == "OFFER r b 9-9 5"
    expect send("cy", "NEXT") == ""

    set_disk_fault(:full)
    wait(31s)
    expect send("lee", "RACK r\nSTOPS") == "OK 2\na 1-2 5 accepted ann\nb 9-9 5 waiting\nOK 0"
    expect send("ann", "NEXT") == "HELD r a 1-2 5"
    expect send("lee", "PAUSE r power") == "ERR not_saved"
    expect send("bob", "NEXT") == "ERR not_saved"

    // A handheld that was already waiting has kept its place.
    set_disk_fault(:ok)
    expect receive("cy", 1s) == "OFFER r b 9-9 5"
  })
}

test "on a full disk, a lapsed offer gets NEXT refused even at the back of a long queue" {
  with_large_crew(40, names => {
    expect send("lee", "PLAN r a 1-1 5\nNEXT") == "OK\nOFFER r a 1-1 5"
    for name in names[1..] { expect send(name, "NEXT", 10ms) == "" }

    set_disk_fault(:full)
    move_clock(1h)
    expect send("t0", "NEXT 0") == "ERR not_saved"
    set_disk_fault(:ok)
    expect receive("t1", 1s) == "OFFER r a 1-1 5"
  })
}

// ## Recalling and removing

test "a lead can recall an abandoned job, which goes to the next handheld in line" {
  with_server(() => {
    expect send("lee", "PLAN r1 a 1-1 5") == "OK"
    expect send("lee", "RECALL r1 a ann") == "ERR not_in_progress"
    expect send("ann", "NEXT\nACCEPT r1 a") == "OFFER r1 a 1-1 5\nOK"
    expect send("bob", "NEXT") == ""
    expect send("lee", "RECALL r1 a ann") == "OK"
    expect receive("bob") == "OFFER r1 a 1-1 5"
    expect send("ann", "MOUNTED r1 a") == "ERR not_yours"

    expect send("bob", "ACCEPT r1 a\nMOUNTED r1 a") == "OK\nOK"
    expect send("lee", "RECALL r1 a bob") == "ERR not_in_progress"
  })
}

test "a recall has to name the holder, and a repeat leaves the next offer alone" {
  with_server(() => {
    expect send("lee", "PLAN r3 nas 1-2 9000") == "OK"
    expect send("ann", "NEXT\nACCEPT r3 nas") == "OFFER r3 nas 1-2 9000\nOK"

    expect send("lee", "RECALL r3 nas bob") == "ERR not_theirs"
    expect send("lee", "RECALL r3 nas ann") == "OK"
    expect send("bob", "NEXT 0") == "OFFER r3 nas 1-2 9000"
    expect send("ann", "MOUNTED r3 nas") == "ERR not_yours"
    expect send("lee", "RECALL r3 nas ann") == "ERR not_theirs"
  })
}

test "a recall that's late or repeated leaves the job with its next holder" {
  with_server(() => {
    expect send("lee", "PLAN r1 a 1-1 5") == "OK"
    expect send("ann", "NEXT\nACCEPT r1 a") == "OFFER r1 a 1-1 5\nOK"
    expect send("lee", "RACK r1") == "OK 1\na 1-1 5 accepted ann"

    (who, request) = each(("ann", "RETURN r1 a"), ("lee", "RECALL r1 a ann"))
    expect send(who, request) == "OK"
    expect send("bob", "NEXT\nACCEPT r1 a") == "OFFER r1 a 1-1 5\nOK"

    expect send("lee", "RECALL r1 a ann") == "ERR not_theirs"
    expect send("cy", "NEXT 0") == "NONE"
    expect send("bob", "MOUNTED r1 a") == "OK"
  })
}

test "a lead can remove an item that nobody holds, which frees those above it" {
  with_server(() => {
    expect send("lee", "PLAN r1 switch 9-9 4000 ups 1-2 30000") == "OK"
    expect send("ann", "NEXT") == "OFFER r1 ups 1-2 30000"
    expect send("lee", "REMOVE r1 ups") == "ERR in_progress"
    expect send("ann", "RETURN r1 ups") == "OK"
    expect send("lee", "REMOVE r1 ups") == "OK"
    expect send("ann", "NEXT") == "OFFER r1 switch 9-9 4000"

    expect send("ann", "ACCEPT r1 switch\nMOUNTED r1 switch") == "OK\nOK"
    expect send("lee", "REMOVE r1 switch") == "OK"
    expect send("lee", "RACK r1") == "ERR no_such_rack"
  })
}

test "a repeated REMOVE takes another lead's newer item of that name" {
  with_server(() => {
    expect send("lee", "PLAN r2 srv 1-2 26000 fw 10-12 27000 kvm 14-14 26000") == "OK"
    expect send("lee", "PARK r2 srv not-delivered") == "OK"
    expect send("ann", "NEXT\nACCEPT r2 fw\nMOUNTED r2 fw") == "OFFER r2 fw 10-12 27000\nOK\nOK"
    expect send("bob", "NEXT\nACCEPT r2 kvm\nMOUNTED r2 kvm") == "OFFER r2 kvm 14-14 26000\nOK\nOK"

    expect send("lee", "REMOVE r2 srv") == "OK"
    expect send("lou", "PLAN r2 srv 1-2 28000") == "OK"
    expect send("lee", "REMOVE r2 srv") == "OK"
    expect send("lee", "REMOVE r2 srv") == "ERR no_such_item"
    expect send("lou", "RACK r2") == "OK 2\nfw 10-12 27000 mounted ann\nkvm 14-14 26000 mounted bob"
  })
}

// ## Correcting

// Each row has requests that bring r1's item `a` to a status, and that status as RACK gives it.
fn each_status() -> (Text, Text) {
  each(
    ("NEXT\nRETURN r1 a", "waiting"),
    ("NEXT", "offered ann"),
    ("NEXT\nACCEPT r1 a", "accepted ann"),
    ("NEXT\nACCEPT r1 a\nMOUNTED r1 a", "mounted ann"),
    ("NEXT\nPARK r1 a lost", "parked ann lost"),
  )
}

test "a correction changes only the figures, can be repeated, and survives a power failure" {
  with_server(() => {
    expect send("lee", "PLAN r1 a 2-3 5 b 20-20 9\nPLAN r2 a 1-2 5") == "OK\nOK"
    (requests, status) = each_status()
    expect not send("ann", requests).contains("ERR")

    // The item is no obstacle to itself, though it's now heavier, lower and overlaps where it was.
    for _ in 0..2 { expect send("lee", "CORRECT r1 a 1-4 6") == "OK" }

    restart_after_power_loss()
    expect send("lee", "RACK r1") == "OK 2\na 1-4 6 {status}\nb 20-20 9 waiting"
    expect send("lee", "RACK r2") == "OK 1\na 1-2 5 waiting"
  })
}

test "a correction can't leave a heavier item unmounted below a job in progress" {
  with_server(() => {
    expect send("lee", "PLAN r1 b 9-9 5 a 5-5 5") == "OK"
    expect send("bob", "NEXT") == "OFFER r1 b 9-9 5"
    (requests, status) = each_status()
    expect not send("ann", requests).contains("ERR")

    // Either item's figures can be the ones that put them out of order.
    listing = send("lee", "RACK r1")
    reply = send("lee", each("CORRECT r1 a 5-5 6", "CORRECT r1 b 9-9 4"))
    if status == "mounted ann" {
      expect reply == "OK"
    } else {
      expect reply == "ERR too_late" and send("lee", "RACK r1") == listing
    }
  })
}

test "nor can it move one there, even in a paused rack, until the job is recalled" {
  with_server(() => {
    expect send("lee", "PLAN r1 light 5-5 1 heavy 9-9 9") == "OK"
    expect send("ann", "NEXT\nACCEPT r1 light") == "OFFER r1 light 5-5 1\nOK"
    if each(false, true) { expect send("lee", "PAUSE r1 lunch") == "OK" }

    (correction, refusal) = each(
      ("CORRECT r1 heavy 4-4 9", "ERR too_late"),
      ("CORRECT r1 light 10-10 1", "ERR in_progress"),
    )
    expect send("lee", correction) == refusal
    expect send("lee", "RECALL r1 light ann\n{correction}") == "OK\nOK"
  })
}

test "a correction can't make two jobs in progress overlap or touch" {
  with_server(() => {
    (first, apart, near) = each(
      ("20-20", "8-20", "7-20"),
      ("20-20", "8-20", "6-20"),
      ("1-1", "1-3", "1-4"),
      ("1-1", "1-3", "1-9"),
    )
    expect send("lee", "PLAN r1 b 5-6 5 a {first} 5") == "OK"
    expect send("bob", "NEXT") == "OFFER r1 b 5-6 5"
    (requests, status) = each_status()
    expect not send("ann", requests).contains("ERR")
    expect send("lee", "CORRECT r1 a {apart} 5") == "OK"

    is_held = status is "offered ann" | "accepted ann"
    (reply, span) = if is_held { ("ERR too_close", apart) } else { ("OK", near) }
    expect send("lee", "CORRECT r1 a {near} 5") == reply
    expect send("lee", "RACK r1") == "OK 2\nb 5-6 5 offered bob\na {span} 5 {status}"

    // Only a job that nobody holds can be moved, and that refusal comes first.
    expect send("lee", "CORRECT r1 a 6-6 5") == if is_held { "ERR in_progress" } else { "OK" }
  })
}

test "an offer can grow until one free unit is left" {
  with_server(() => {
    expect send("lee", "PLAN r3 nas 1-2 9000") == "OK"
    expect send("bob", "NEXT 0") == "OFFER r3 nas 1-2 9000"

    expect send("lee", "PLAN r3 pdu 5-5 9000") == "OK"
    expect send("ann", "NEXT 0") == "OFFER r3 pdu 5-5 9000"
    expect send("lee", "CORRECT r3 nas 1-4 9000") == "ERR too_close"
    expect send("lee", "CORRECT r3 nas 1-4 9500") == "ERR too_late"
    expect send("lee", "CORRECT r3 nas 1-3 9000") == "OK"
  })
}

test "a correction can't free the units beside a technician who is at work" {
  with_server(() => {
    expect send("lee", "PLAN r a 10-11 9000 b 12-13 9000") == "OK"
    expect send("ann", "NEXT\nACCEPT r a") == "OFFER r a 10-11 9000\nOK"
    reply = send("lee", "CORRECT r a {each("20-21", "10-10", "9-10", "11-11", "11-12")} 9000")
    expect send("bob", "NEXT 0") == "NONE"
    expect reply == "ERR in_progress"
  })
}

test "a job in progress can be moved as README.md says, and goes to nobody meanwhile" {
  with_server(() => {
    expect send("lee", "PLAN r1 a 10-11 5") == "OK"
    expect send("ann", "NEXT") == "OFFER r1 a 10-11 5"
    is_accepted = each(false, true)
    if is_accepted { expect send("ann", "ACCEPT r1 a") == "OK" }
    expect send("bob", "NEXT") == ""

    expect send("lee", "PAUSE r1 moving") == "OK"
    if is_accepted { expect send("lee", "RECALL r1 a ann") == "OK" }
    expect send("lee", "CORRECT r1 a 20-21 5\nRESUME r1") == "OK\nOK"
    expect receive("bob") == "OFFER r1 a 20-21 5"
  })
}

test "an offer that's moved under a pause can only be accepted once it's offered again" {
  with_server(() => {
    expect send("lee", "PLAN r3 nas 1-3 9000 pdu 5-5 9000") == "OK"
    expect send("bob", "NEXT 0") == "OFFER r3 nas 1-3 9000"
    expect send("ann", "NEXT 0") == "OFFER r3 pdu 5-5 9000"

    expect send("lee", "PAUSE r3 moving") == "OK"
    expect send("lee", "CORRECT r3 pdu 8-8 9000") == "OK"
    expect send("lee", "RESUME r3") == "OK"
    expect send("ann", "ACCEPT r3 pdu") == "ERR not_yours"
    expect send("bob", "NEXT 0") == "OFFER r3 nas 1-3 9000"
    expect send("ann", "NEXT 0") == "OFFER r3 pdu 8-8 9000"
    expect send("ann", "ACCEPT r3 pdu") == "OK"
  })
}

test "a corrected offer lapses when it would have, and is then no obstacle" {
  with_server(() => {
    expect send("lee", "PLAN r1 a 5-5 5 b 9-9 9") == "OK"
    expect send("ann", "NEXT") == "OFFER r1 a 5-5 5"
    move_clock(20s)
    expect send("lee", "CORRECT r1 a 5-6 5") == "OK"
    expect receive("ann") == ""
    expect send("ann", "NEXT") == "OFFER r1 a 5-6 5"
    expect send("lee", "CORRECT r1 b 1-1 9") == "ERR too_late"

    move_clock(10s)
    expect send("lee", "CORRECT r1 b 1-1 9") == "OK"
    expect send("ann", "ACCEPT r1 a\nNEXT") == "ERR not_yours\nOFFER r1 b 1-1 9"
  })
}

// The server may already have these figures in memory, and mustn't take that to mean on disk.
test "a correction that's repeated after a failed save is only confirmed once it's on disk" {
  with_server(() => {
    expect send("lee", "PLAN r1 a 1-1 5") == "OK"
    is_full = each(false, true)
    set_disk_fault(if is_full { :full } else { :error })
    expect send("lee", "CORRECT r1 a 2-2 6")
      == if is_full { "ERR not_saved" } else { "ERR maybe_saved" }
    set_disk_fault(:ok)
    expect send("lee", "CORRECT r1 a 2-2 6") == "OK"

    restart_after_power_loss()
    expect send("lee", "RACK r1") == "OK 1\na 2-2 6 waiting"
  })
}

test "the jobs that a correction frees go to the waiting handhelds, in order" {
  with_server(() => {
    expect send("lee", "PLAN r1 big 1-9 6 a 20-20 5 b 30-30 5") == "OK"
    expect send("ann", "NEXT\nACCEPT r1 big") == "OFFER r1 big 1-9 6\nOK"
    for name in ["cy", "bob"] { expect send(name, "NEXT") == "" }

    expect send("lee", "CORRECT r1 big 1-9 5") == "OK"
    expect receive("cy") == "OFFER r1 a 20-20 5"
    expect receive("bob") == "OFFER r1 b 30-30 5"
  })
}

// ## Parking

test "parking frees the holder and the neighbors, but not the lighter gear above" {
  with_server(() => {
    who = each("ann", "lee")
    expect send("lee", "PLAN r1 ups 1-2 9 switch 9-9 1 pdu 3-3 9") == "OK"
    expect send(who, "NEXT") == "OFFER r1 ups 1-2 9"
    if each(false, true) { expect send(who, "ACCEPT r1 ups") == "OK" }
    expect send("bob", "NEXT") == ""

    expect send(who, "PARK r1 ups no-rails") == "OK"
    expect receive("bob") == "OFFER r1 pdu 3-3 9"
    expect send("bob", "ACCEPT r1 pdu\nMOUNTED r1 pdu") == "OK\nOK"
    expect send(who, "NEXT 0") == "NONE"
    for request in ["ACCEPT", "MOUNTED", "RETURN"] {
      expect send(who, "{request} r1 ups") == "ERR not_yours"
    }

    expect send("cy", "RACK r1")
      == "OK 3\nups 1-2 9 parked {who} no-rails\nswitch 9-9 1 waiting\npdu 3-3 9 mounted bob"
  })
}

test "only its holder can park a job in progress, and nobody a mounted one" {
  with_server(() => {
    expect send("lee", "PLAN r1 a 1-1 5") == "OK"
    expect send("ann", "PARK r1 a lost") == "ERR not_yours"
    expect send("ann", "NEXT") == "OFFER r1 a 1-1 5"
    for step in ["ACCEPT", "MOUNTED"] {
      expect send("bob", "PARK r1 a lost") == "ERR not_yours"
      expect send("lee", "PARK r1 a lost") == "ERR in_progress"
      expect send("ann", "{step} r1 a") == "OK"
    }

    expect send("ann", "PARK r1 a lost") == "ERR not_yours"
    expect send("lee", "PARK r1 a lost") == "ERR already_mounted"
    expect send("lee", "UNPARK r1 a") == "ERR not_parked"
    expect send("ann", "PARK r1 b lost\nUNPARK r1 b") == "ERR no_such_item\nERR no_such_item"
    expect send("ann", "PARK r2 a lost\nUNPARK r2 a") == "ERR no_such_rack\nERR no_such_rack"
  })
}

test "an offer that has lapsed can't be parked by the technician who had it" {
  with_server(() => {
    expect send("lee", "PLAN r1 a 1-1 5") == "OK"
    expect send("ann", "NEXT") == "OFFER r1 a 1-1 5"
    move_clock(30s)
    expect send("ann", "PARK r1 a lost") == "ERR not_yours"
    expect send("lee", "PARK r1 a lost") == "OK"
  })
}

test "parking again replaces the name and the reason" {
  with_server(() => {
    expect send("lee", "PLAN r1 a 1-1 5") == "OK"
    expect send("ann", "NEXT\nPARK r1 a lost") == "OFFER r1 a 1-1 5\nOK"
    expect send("ann", "PARK r1 a bent\nRACK r1") == "OK\nOK 1\na 1-1 5 parked ann bent"
    expect send("lee", "PARK r1 a ordered\nRACK r1") == "OK\nOK 1\na 1-1 5 parked lee ordered"
    expect send("ann", each("PARK r1 a lost", "UNPARK r1 a")) == "ERR not_yours"
  })
}

test "a park survives a power failure, and the job then has its old place in line" {
  with_server(() => {
    for rack in ["r1", "r2", "r3"] { expect send("lee", "PLAN {rack} a 1-1 5") == "OK" }
    expect send("ann", "NEXT\nPARK r1 a lost") == "OFFER r1 a 1-1 5\nOK"

    restart_after_power_loss()
    expect send("bob", "NEXT") == "OFFER r2 a 1-1 5"
    expect send(each("ann", "lee"), "UNPARK r1 a") == "OK"
    expect send("cy", "NEXT") == "OFFER r1 a 1-1 5"
  })
}

test "a parked job can have a heavier item planned below it, and can be removed" {
  with_server(() => {
    expect send("lee", "PLAN r1 disks 5-6 7 switch 9-9 1") == "OK"
    expect send("ann", "NEXT\nPARK r1 disks lost") == "OFFER r1 disks 5-6 7\nOK"
    expect send("lee", "PLAN r1 ups 1-2 9") == "OK"
    expect send("ann", "UNPARK r1 disks\nNEXT") == "OK\nOFFER r1 ups 1-2 9"
    expect send("ann", "ACCEPT r1 ups") == "OK"

    expect send("lee", "PARK r1 disks lost") == "OK"
    expect send("ann", "MOUNTED r1 ups\nNEXT") == "OK"
    expect send("lee", "REMOVE r1 disks") == "OK"
    expect receive("ann") == "OFFER r1 switch 9-9 1"
  })
}

// ## Pausing

test "a pause ends the offers in its own rack, whose jobs keep their places" {
  with_server(() => {
    for plan in ["r1 a 1-1 5 b 9-9 5", "r2 c 1-1 5 d 5-5 5 e 9-9 5"] {
      expect send("lee", "PLAN {plan}") == "OK"
    }

    expect send("ann", "NEXT") == "OFFER r1 a 1-1 5"
    expect send("bob", "NEXT") == "OFFER r1 b 9-9 5"
    expect send("cy", "NEXT") == "OFFER r2 c 1-1 5"

    expect send("lee", "PAUSE r1 lunch\nRACK r1") == "OK\nOK 2\na 1-1 5 waiting\nb 9-9 5 waiting"
    expect send("ann", "ACCEPT r1 a") == "ERR not_yours"
    expect send("ann", "NEXT") == "OFFER r2 d 5-5 5"
    expect send("cy", "ACCEPT r2 c") == "OK"

    expect send("lee", "RESUME r1\nRESUME r1") == "OK\nERR not_paused"
    expect send("bob", "ACCEPT r1 b") == "ERR not_yours"
    expect send("bob", "NEXT") == "OFFER r1 a 1-1 5"
  })
}

test "an accepted job in a paused rack can be mounted, returned, parked or recalled" {
  with_server(() => {
    expect send("lee", "PLAN r1 a 5-5 5") == "OK"
    expect send("ann", "NEXT\nACCEPT r1 a") == "OFFER r1 a 5-5 5\nOK"
    expect send("lee", "PAUSE r1 lunch") == "OK"
    expect send("ann", "NEXT\nACCEPT r1 a") == "HELD r1 a 5-5 5\nOK"
    expect send("lee", "PLAN r1 heavy 1-1 9") == "ERR too_late"

    (who, request, status) = each(
      ("ann", "MOUNTED r1 a", "mounted ann"),
      ("ann", "RETURN r1 a", "waiting"),
      ("ann", "PARK r1 a bent", "parked ann bent"),
      ("lee", "RECALL r1 a ann", "waiting"),
    )
    expect send(who, request) == "OK"
    expect send("ann", "NEXT 0\nRACK r1") == "NONE\nOK 1\na 5-5 5 {status}"
  })
}

test "a pause survives a power failure, and its end leaves parked jobs parked" {
  with_server(() => {
    expect send("lee", "PLAN r1 a 1-1 5 b 5-5 5 c 9-9 5\nPAUSE r1 lunch") == "OK\nOK"
    expect send("lee", "PARK r1 a lost\nPARK r1 b lost\nUNPARK r1 b") == "OK\nOK\nOK"

    restart_after_power_loss()
    for name in ["cy", "ann", "bob"] { expect send(name, "NEXT") == "" }
    expect send("lee", "RESUME r1") == "OK"
    expect receive("cy") == "OFFER r1 b 5-5 5"
    expect receive("ann") == "OFFER r1 c 9-9 5"
    expect receive("bob") == ""
  })
}

test "an empty rack is kept for as long as it's paused" {
  with_server(() => {
    expect send("lee", "PLAN r1 a 1-1 5\nPAUSE r1 replan\nREMOVE r1 a") == "OK\nOK\nOK"

    restart_after_power_loss()
    expect send("lee", "RACK r1") == "OK 0"
    expect send("lee", "REMOVE r1 a") == "ERR no_such_item"
    expect send("lee", "PAUSE r1 lunch\nRESUME r1") == "OK\nOK"
    expect send("lee", each("RACK r1", "RESUME r1", "PAUSE r1 lunch")) == "ERR no_such_rack"
    expect send("lee", "PLAN r1 a 1-1 5\nNEXT") == "OK\nOFFER r1 a 1-1 5"
  })
}

test "an empty rack is forgotten with the last of its pauses" {
  with_server(() => {
    expect send("lee", "PLAN r4 sw 20-20 4500") == "OK"
    expect send("ann", "NEXT\nACCEPT r4 sw\nMOUNTED r4 sw") == "OFFER r4 sw 20-20 4500\nOK\nOK"

    expect send("lee", "PAUSE r4 power") == "OK"
    expect send("lou", "PAUSE r4 cabling") == "OK"
    expect send("lee", "REMOVE r4 sw") == "OK"
    expect send("lee", "RESUME r4") == "OK"
    expect send("bob", "STOPS") == "OK 1\npaused r4 lou cabling 0"
    expect send("lee", "RESUME r4 lou") == "OK"
    expect send("lou", "RESUME r4") == "ERR no_such_rack"
  })
}

test "a lead's RESUME leaves another's pause, whether that's older or newer" {
  with_server(() => {
    expect send("lee", "PLAN r a 1-1 5") == "OK"
    is_repeated = each(false, true)
    if is_repeated { expect send("lou", "PAUSE r cabling\nRESUME r") == "OK\nOK" }
    expect send("lee", "PAUSE r power") == "OK"
    if not is_repeated { expect send("lou", "PAUSE r cabling") == "OK" }

    reply = send("lou", "RESUME r")
    expect send("ann", "NEXT 0\nSTOPS") == "NONE\nOK 1\npaused r lee power 1"
    expect reply == if is_repeated { "ERR not_theirs" } else { "OK" }
  })
}

// ## What to chase

test "STOPS goes by rack name in ASCII order, with a pause first and parked jobs in line order" {
  with_server(() => {
    expect send("lee", "PLAN busy a 1-1 5\nSTOPS") == "OK\nOK 0"
    for rack in ["r2", "~", "r10", "a", "r1", "Z", "r1!"] {
      expect send("lee", "PLAN {rack} z 9-9 5 a 1-1 5\nPAUSE {rack} lunch") == "OK\nOK"
    }

    expect send("lee", "PARK r1 a lost\nPARK r1 z bent\nPAUSE r1 power") == "OK\nOK\nOK"
    expect send("ann", "STOPS").lines() == [
      "OK 9",
      "paused Z lee lunch 2",
      "paused a lee lunch 2",
      "paused r1 lee power 0",
      "parked r1 z lee bent 0",
      "parked r1 a lee lost 0",
      "paused r1! lee lunch 2",
      "paused r10 lee lunch 2",
      "paused r2 lee lunch 2",
      "paused ~ lee lunch 2",
    ]
  })
}

test "STOPS counts only waiting jobs, and for a parked one only those lighter and above it" {
  with_server(() => {
    expect send("lee", "PLAN r1 done 20-20 1 held 30-30 9") == "OK"
    expect send("ann", "NEXT\nACCEPT r1 done\nMOUNTED r1 done\nNEXT\nACCEPT r1 held")
      == "OFFER r1 done 20-20 1\nOK\nOK\nOFFER r1 held 30-30 9\nOK"
    for items in ["ups 3-4 5", "under 1-1 1 level 3-3 1 equal 7-7 5", "disks 9-9 3 fan 11-11 1"] {
      expect send("lee", "PLAN r1 {items}") == "OK"
    }

    expect send("lee", "PLAN r2 other 9-9 1") == "OK"
    expect send("lee", "PARK r1 ups lost\nSTOPS") == "OK\nOK 1\nparked r1 ups lee lost 2"
    expect send("lee", "PARK r1 disks bent\nPAUSE r1 lunch") == "OK\nOK"
    expect send("bob", "STOPS")
      == "OK 3\npaused r1 lee lunch 4\nparked r1 ups lee lost 1\nparked r1 disks lee bent 1"
  })
}

test "each lead's pause has a line, in ASCII order, and any lead can end one by name" {
  with_server(leads: ["lee", "lou", "di"], technicians: [], () => {
    expect send("lee", "PLAN r1 a 1-1 5\nPAUSE r1 lunch") == "OK\nOK"
    expect send("lou", "PAUSE r1 cabling") == "OK"
    expect send("di", "PAUSE r1 power\nSTOPS")
      == "OK\nOK 3\npaused r1 di power 1\npaused r1 lee lunch 1\npaused r1 lou cabling 1"
    expect send("lee", "RESUME r1 lou\nRESUME r1 lee\nSTOPS")
      == "OK\nOK\nOK 1\npaused r1 di power 1"
    expect send("lee", "RESUME r2 di") == "ERR no_such_rack"
  })
}

test "a pause outlives its lead's place in the crew, and keeps an empty rack until it's ended" {
  with_server(() => {
    expect send("lee", "PLAN r1 a 1-1 5\nPAUSE r1 lunch\nREMOVE r1 a") == "OK\nOK\nOK"
    expect send("lou", "PAUSE r1 power") == "OK"

    start(crew_settings(leads: ["lee"], technicians: []))
    reconnect(["lee"])
    expect send("lee", "RESUME r1\nSTOPS") == "OK\nOK 1\npaused r1 lou power 0"
    expect send("lee", "RESUME r1 lou\nRACK r1") == "OK\nERR no_such_rack"
  })
}

// The last release with one pause a rack wrote these files. After `PLAN r1 a 1-1 5 b 9-9 5` and
// `PLAN r2 c 1-1 5`, ann accepted a, and lou sent `PAUSE r1 power`.
const old_header: [u8] = embed "../test/old_data/state.0"
const old_log: [u8] = embed "../test/old_data/state.1"

test "a pause in old data belongs to the lead that it names" {
  files = [("data/state.0", old_header), ("data/state.1", old_log)]
  with_server(files: files, () => {
    expect send("ann", "NEXT\nSTOPS") == "HELD r1 a 1-1 5\nOK 1\npaused r1 lou power 1"
    expect send("bob", "NEXT") == "OFFER r2 c 1-1 5"
    expect send("lee", "RESUME r1") == "ERR not_theirs"
    expect send("lou", "RESUME r1\nNEXT") == "OK\nOFFER r1 b 9-9 5"
  })
}
