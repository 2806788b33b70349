// What STOPS lists and counts.
import server/scenarios
import ./helpers { send, with_server }

with scenarios

test "STOPS goes by rack name in ASCII order, with a pause first and parked jobs in line order" {
  with_server(() => {
    expect send("lee", "PLAN busy a 1-1 5\nSTOPS") == "OK\nOK 0"
    for rack in ["r2", "~", "r10", "a", "r1", "Z", "r1!"] {
      expect send("lee", "PLAN {rack} z 9-9 5 a 1-1 5\nPAUSE {rack} lunch") == "OK\nOK"
    }

    expect send("lee", "PARK r1 a lost\nPARK r1 z bent\nPAUSE r1 power") == "OK\nOK\nOK"
    expect send("ann", "STOPS").lines() == [
      "OK 9",
      "paused Z lee lunch 2",
      "paused a lee lunch 2",
      "paused r1 lee power 0",
      "parked r1 z lee bent 0",
      "parked r1 a lee lost 0",
      "paused r1! lee lunch 2",
      "paused r10 lee lunch 2",
      "paused r2 lee lunch 2",
      "paused ~ lee lunch 2",
    ]
  })
}

test "STOPS counts only waiting jobs, and for a parked one only those lighter and above it" {
  with_server(() => {
    expect send("lee", "PLAN r1 done 20-20 1 held 30-30 9") == "OK"
    expect send("ann", "NEXT\nACCEPT r1 done\nMOUNTED r1 done\nNEXT\nACCEPT r1 held")
      == "OFFER r1 done 20-20 1\nOK\nOK\nOFFER r1 held 30-30 9\nOK"
    for items in ["ups 3-4 5", "under 1-1 1 level 3-3 1 equal 7-7 5", "disks 9-9 3 fan 11-11 1"] {
      expect send("lee", "PLAN r1 {items}") == "OK"
    }

    expect send("lee", "PLAN r2 other 9-9 1") == "OK"
    expect send("lee", "PARK r1 ups lost\nSTOPS") == "OK\nOK 1\nparked r1 ups lee lost 2"
    expect send("lee", "PARK r1 disks bent\nPAUSE r1 lunch") == "OK\nOK"
    expect send("bob", "STOPS")
      == "OK 3\npaused r1 lee lunch 4\nparked r1 ups lee lost 1\nparked r1 disks lee bent 1"
  })
}

test "each lead's pause has a line, in ASCII order, and any lead can end one by name" {
  with_server(leads: ["lee", "lou", "di"], technicians: [], () => {
    expect send("lee", "PLAN r1 a 1-1 5\nPAUSE r1 lunch") == "OK\nOK"
    expect send("lou", "PAUSE r1 cabling") == "OK"
    expect send("di", "PAUSE r1 power\nSTOPS")
      == "OK\nOK 3\npaused r1 di power 1\npaused r1 lee lunch 1\npaused r1 lou cabling 1"
    expect send("lee", "RESUME r1 lou\nRESUME r1 lee\nSTOPS")
      == "OK\nOK\nOK 1\npaused r1 di power 1"
    expect send("lee", "RESUME r2 di") == "ERR no_such_rack"
  })
}
