// Handhelds wait for jobs, and get them in the order that they asked.
import sim
import tasks
import server/scenarios { checkpoint, close, send_sigterm, set_disk_fault, wait }
import ./helpers { receive, reconnect, send, token_of, with_large_crew, with_server }

with scenarios

test "waiting handhelds are served in the order that they asked, as jobs become mountable" {
  with_server(() => {
    for name in ["cy", "ann", "bob"] { expect send(name, "NEXT") == "" }
    expect send("lee", "PLAN r1 ups 1-2 30000 a 5-5 4000 b 9-9 4000") == "OK"
    expect receive("cy") == "OFFER r1 ups 1-2 30000"
    expect send("cy", "ACCEPT r1 ups") == "OK"
    expect receive("ann") == ""

    // The technician who frees the jobs asks again at once, and still doesn't jump the queue.
    expect send("cy", "MOUNTED r1 ups\nNEXT") == "OK"
    expect receive("ann") == "OFFER r1 a 5-5 4000"
    expect receive("bob") == "OFFER r1 b 9-9 4000"
    expect send("bob", "RETURN r1 b") == "OK"
    expect receive("cy") == "OFFER r1 b 9-9 4000"
  })
}

test "a newcomer who asks just as jobs are freed doesn't pass those who are waiting" {
  with_server(() => {
    expect send("lee", "PLAN r1 big 1-9 5 a 1-1 5 b 9-9 5") == "OK"
    expect send("lee", "NEXT\nACCEPT r1 big") == "OFFER r1 big 1-9 5\nOK"
    for name in ["bob", "ann"] { expect send(name, "NEXT", 100ms) == "" }

    replies = simulate(only: [], () => {
      if Sim.below(2) == 0 { set_disk_fault(:slow(30ms)) }
      tasks.all(
        () => send("lee", "MOUNTED r1 big"),
        () => {
          wait(sim.one_of([0s, 1ms, 15ms, 45ms, 75ms]))
          send("cy", "NEXT {Sim.below(2)}", 3s)
        },
      )
    })

    expect replies == ("OK", "NONE")
    expect receive("bob") == "OFFER r1 a 1-1 5"
    expect receive("ann") == "OFFER r1 b 9-9 5"
  })
}

test "a handheld keeps its place in the queue while the disk is busy with other people's changes" {
  with_server(() => {
    expect send("lou", "PLAN q x 1-1 5\nPAUSE q cabling") == "OK\nOK"
    set_disk_fault(:slow(100ms))
    steps = [
      (0ms, "lee", "PLAN r a 1-1 5"),
      (25ms, "ann", "NEXT"),
      (50ms, "lou", "PAUSE q power"),
      (75ms, "bob", "NEXT"),
      (150ms, "cy", "NEXT"),
      (1_000ms, "lou", "PLAN r b 5-5 5"),
    ]
    replies = tasks.map(steps, ((at, who, request)) => {
      wait(at)
      send(who, request, 3s)
    })

    expect replies == ["OK", "OFFER r a 1-1 5", "OK", "OFFER r b 5-5 5", "", "OK"]
  })
}

// Only the first 32 try for a job at once.
test "a long queue is served in order, and without delay" {
  with_large_crew(70, names => {
    for name in names { expect send(name, "NEXT", 10ms) == "" }
    items = List.filled_by(names.size - 1, i => "i{i} {2 * i + 1}-{2 * i + 1} 5")
    expect send("lee", "PLAN r {items.join(" ")}") == "OK"

    replies = tasks.map(names, name => receive(name, 10ms))
    expect replies == items.map(item => "OFFER r {item}") + [""]
  })
}

test "a newcomer at the back of a long queue gets a job that was being saved as it asked" {
  with_large_crew(40, names => {
    for name in names[1..] { expect send(name, "NEXT", 10ms) == "" }
    items = List.filled_by(names.size, i => "i{i} {2 * i + 1}-{2 * i + 1} 5")

    set_disk_fault(:slow(600ms))
    expect send("lee", "PLAN r {items.join(" ")}", 100ms) == ""
    expect send("t0", "NEXT 0", 10s) == "OFFER r {items[39]}"
  })
}

test "a newcomer who won't wait still gets a job that those ahead leave over" {
  with_server(() => {
    for name in ["bob", "ann"] { expect send(name, "NEXT", 100ms) == "" }
    set_disk_fault(:slow(600ms))
    (last, expected) = each((" c 9-9 5", "OFFER r1 c 9-9 5"), ("", "NONE"))
    expect send("lee", "PLAN r1 a 1-1 5 b 5-5 5{last}", 3s) == "OK"
    expect send("cy", "NEXT 0", 5s) == expected
    expect receive("bob") == "OFFER r1 a 1-1 5"
    expect receive("ann") == "OFFER r1 b 5-5 5"
  })
}

test "a handheld that has stopped reading its replies doesn't hold up the queue" {
  with_server(() => {
    items = List.filled_by(200, i => "{i.zero_pad(64)} 1-1 5").join(" ")
    expect send("lee", "PLAN q {items}\nPAUSE q lunch") == "OK\nOK"

    // The replies come once lee has stopped listening, and fill the connection before some NEXT.
    set_disk_fault(:slow(300ms))
    expect send("lee", "PAUSE q power\n{"RACK q\nNEXT 1\n".repeat(10)}", 100ms) == ""
    wait(15s)
    set_disk_fault(:ok)

    expect send("bob", "NEXT") == ""
    expect send("lou", "PLAN r a 1-1 5") == "OK"
    expect receive("bob") == "OFFER r a 1-1 5"
  })
}

test "a wait ends when its time is up, and otherwise outlasts the idle timeout" {
  with_server(() => {
    expect send("ann", "NEXT 5") == ""
    expect send("bob", "NEXT") == ""
    expect send("cy", "NEXT {Int.max_value()}") == ""
    expect receive("ann", 1s) == ""
    expect receive("ann", 2s) == "NONE"

    wait(13h, jumps: 10)
    reconnect(["lee"])
    expect send("lee", "PLAN r1 a 1-1 5 b 9-9 5") == "OK"
    expect receive("bob") == "OFFER r1 a 1-1 5"
    expect receive("cy") == "OFFER r1 b 9-9 5"
  })
}

test "a handheld that disconnects leaves the queue" {
  with_server(() => {
    for name in ["ann", "bob"] { expect send(name, "NEXT") == "" }
    close("ann")
    expect send("lee", "PLAN r1 a 1-1 5") == "OK"
    expect receive("bob") == "OFFER r1 a 1-1 5"
  })
}

test "a technician who waits on two connections gets one job" {
  with_server(() => {
    expect send("spare", "HELLO {token_of("ann")}") == "OK ann"
    for name in ["ann", "spare", "bob"] { expect send(name, "NEXT") == "" }
    expect send("lee", "PLAN r1 a 1-1 5 b 9-9 5") == "OK"
    for name in ["ann", "spare"] { expect receive(name) == "OFFER r1 a 1-1 5" }
    expect receive("bob") == "OFFER r1 b 9-9 5"
  })
}

// A handheld that has lost its signal sends nothing, so its old connection is still in the queue.
test "a handheld that has connected again hears of its offer, and holds nobody up twice" {
  with_server(() => {
    expect send("ann", "NEXT") == ""
    expect send("again", "HELLO {token_of("ann")}\nNEXT") == "OK ann"
    expect send("bob", "NEXT") == ""

    expect send("lee", "PLAN r1 a 1-1 5") == "OK"
    expect receive("again") == "OFFER r1 a 1-1 5"
    expect receive("bob", 31s) == "OFFER r1 a 1-1 5"
  })
}

test "a job that's given straight back doesn't let a second connection pass the queue" {
  with_server(() => {
    expect send("ann", "NEXT\nRETURN r1 a") == ""
    expect send("bob", "NEXT") == ""
    expect send("again", "HELLO {token_of("ann")}\nNEXT") == "OK ann"

    simulate(only: [], () => {
      if Sim.below(2) == 0 { set_disk_fault(:slow(30ms)) }
      expect send("lee", "PLAN r1 a 1-1 5") == "OK"
      expect receive("bob", 1s) == "OFFER r1 a 1-1 5"
    })
  })
}

test "a second connection doesn't take the place of a first that leaves the queue" {
  with_server(() => {
    expect send("again", "HELLO {token_of("ann")}") == "OK ann"
    for name in ["ann", "bob"] { expect send(name, "NEXT", 100ms) == "" }

    set_disk_fault(:slow(500ms))
    expect send("lee", "PLAN r1 a 1-1 5", 100ms) == ""
    expect send("again", "NEXT", 100ms) == ""
    close("ann")
    expect receive("bob", 2s) == "OFFER r1 a 1-1 5"
    expect receive("again") == ""
  })
}

test "of three who ask at once for two touching jobs, one gets a job" {
  with_server(() => {
    expect send("lee", "PLAN r1 a 1-1 5 b 2-2 5") == "OK"
    replies =
      simulate(only: [], () => tasks.map(["ann", "bob", "cy"], name => send(name, "NEXT 1", 3s)))
    expect replies.sorted() == ["NONE", "NONE", "OFFER r1 a 1-1 5"]
  })
}

test "a shutdown ends a wait" {
  with_server(() => {
    expect send("ann", "NEXT") == ""
    since = checkpoint()
    send_sigterm()
    expect since.exit_codes() == [0]
    expect checkpoint().at - since.at < 2_000
    expect receive("ann") == "NONE"
  })
}
