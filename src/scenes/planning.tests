// A lead adds items to a rack, and removes them.
import server/scenarios
import ./helpers { restart_after_power_loss, send, with_server }

with scenarios

// ## Planning

test "a plan is saved whole or not at all, and survives a power failure" {
  with_server(() => {
    expect send("lee", "PLAN r1 ups 1-2 30000") == "OK"
    expect send("lee", "PLAN r1 fan 9-9 500 ups 4-5 30000") == "ERR duplicate_item"

    restart_after_power_loss()
    expect send("lee", "PLAN r1 ups 1-2 30000") == "ERR duplicate_item"
    expect send("lee", "PLAN r1 fan 9-9 500") == "OK"
    expect send("lee", "PLAN r2 ups 1-2 30000") == "OK"
  })
}

test "a plan that's refused for one item adds none of the others" {
  with_server(() => {
    expect send("lee", "PLAN r4 sw 20-20 4500") == "OK"
    expect send("ann", "NEXT 0") == "OFFER r4 sw 20-20 4500"
    expect send("lee", "PLAN r4 fan 30-30 500 ups 1-2 38000") == "ERR too_late"
    expect send("lee", "PLAN r4 fan 30-30 500 fan 32-32 500") == "ERR duplicate_item"
    expect send("ann", "ACCEPT r4 sw") == "OK"
    expect send("ann", "MOUNTED r4 sw") == "OK"
    expect send("lee", "RACK r4") == "OK 1\nsw 20-20 4500 mounted ann"
  })
}

test "one line can fill a rack, which then takes no more" {
  with_server(() => {
    items = List.filled_by(200, i => "{i.zero_pad(64)} 1000-1000 10000000").join(" ")
    rack = "r".repeat(64)
    expect send("lee", "PLAN {rack} {items}") == "OK"
    expect send("lee", "PLAN {rack} fan 1-1 5") == "ERR too_many_items"
  })
}

test "a heavier item can't be planned under one that's in progress" {
  with_server(() => {
    expect send("lee", "PLAN r1 switch 9-9 4000") == "OK"
    expect send("ann", "NEXT") == "OFFER r1 switch 9-9 4000"
    expect send("lee", "PLAN r1 ups 1-2 4001") == "ERR too_late"
    expect send("lee", "PLAN r1 ups 1-2 4000 disks 20-23 50000") == "OK"
  })
}

// ## Removing

test "a lead can remove an item that nobody holds, which frees those above it" {
  with_server(() => {
    expect send("lee", "PLAN r1 switch 9-9 4000 ups 1-2 30000") == "OK"
    expect send("ann", "NEXT") == "OFFER r1 ups 1-2 30000"
    expect send("lee", "REMOVE r1 ups") == "ERR in_progress"
    expect send("ann", "RETURN r1 ups") == "OK"
    expect send("lee", "REMOVE r1 ups") == "OK"
    expect send("ann", "NEXT") == "OFFER r1 switch 9-9 4000"

    expect send("ann", "ACCEPT r1 switch\nMOUNTED r1 switch") == "OK\nOK"
    expect send("lee", "REMOVE r1 switch") == "OK"
    expect send("lee", "RACK r1") == "ERR no_such_rack"
  })
}

test "a repeated REMOVE takes another lead's newer item of that name" {
  with_server(() => {
    expect send("lee", "PLAN r2 srv 1-2 26000 fw 10-12 27000 kvm 14-14 26000") == "OK"
    expect send("lee", "PARK r2 srv not-delivered") == "OK"
    expect send("ann", "NEXT\nACCEPT r2 fw\nMOUNTED r2 fw") == "OFFER r2 fw 10-12 27000\nOK\nOK"
    expect send("bob", "NEXT\nACCEPT r2 kvm\nMOUNTED r2 kvm") == "OFFER r2 kvm 14-14 26000\nOK\nOK"

    expect send("lee", "REMOVE r2 srv") == "OK"
    expect send("lou", "PLAN r2 srv 1-2 28000") == "OK"
    expect send("lee", "REMOVE r2 srv") == "OK"
    expect send("lee", "REMOVE r2 srv") == "ERR no_such_item"
    expect send("lou", "RACK r2") == "OK 2\nfw 10-12 27000 mounted ann\nkvm 14-14 26000 mounted bob"
  })
}
