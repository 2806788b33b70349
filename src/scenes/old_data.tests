// Data that an earlier release wrote still opens.
import server/scenarios
import ./helpers { send, with_server }

with scenarios

// The last release with one pause a rack wrote these files. After `PLAN r1 a 1-1 5 b 9-9 5` and
// `PLAN r2 c 1-1 5`, ann accepted a, and lou sent `PAUSE r1 power`.
const old_header: [u8] = embed "../../test/old_data/state.0"
const old_log: [u8] = embed "../../test/old_data/state.1"

test "a pause in old data belongs to the lead that it names" {
  files = [("data/state.0", old_header), ("data/state.1", old_log)]
  with_server(files: files, () => {
    expect send("ann", "NEXT\nSTOPS") == "HELD r1 a 1-1 5\nOK 1\npaused r1 lou power 1"
    expect send("bob", "NEXT") == "OFFER r2 c 1-1 5"
    expect send("lee", "RESUME r1") == "ERR not_theirs"
    expect send("lou", "RESUME r1\nNEXT") == "OK\nOFFER r1 b 9-9 5"
  })
}
