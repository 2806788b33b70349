// Has the built server start on offers in hundreds of full racks, all of which lapsed while it was
// down. With its memory limit, it can't rewrite that many racks at once.
import exec
import net
import settings
import tasks
import ./helpers/client { as_member, expect_reply, start_server }

const accept_within = 10s

data Site { port: net.Port, memory: Text, offer_count: Size }

fn Site.technicians(self) -> List<Text> { List.filled_by(@offer_count, i => "t{i}") }

fn Site.start(self, folder: Str, time_to_accept: Duration) -> exec.Child {
  variables = [
    exec.Variable { name: "STET_MEMORY", value: @memory },
    exec.Variable { name: "DATA", value: folder },
  ]
  flags: List<Text> = ["--accept-within", "{time_to_accept}"]
  start_server(@port, @technicians() + ["ann", "bob"], flags, variables)
}

fn stop(take server: exec.Child) {
  if exec.stop(server, :term, 30s) is not :exited(0) { panic("the server didn't stop cleanly") }
}

fn Site.check(self, name: Str, request: Str, expected: Str) {
  as_member(@port, name, handheld => expect_reply(edit handheld, request, expected))
}

fn offer_in(rack: Int) -> Text { "OFFER r{rack} server-000 1-1 100000" }

// Each rack has one job to offer. ann accepts r0's, and the other technicians let theirs lapse.
fn Site.leave_lapsed_offers(self) {
  server = @start(@memory, 24h)
  items = List.filled_by(200, i => "server-{i.zero_pad(3)} {2 * i + 1}-{2 * i + 1} {100_000 - i}")
  for rack in 0..=@offer_count { @check("lee", "PLAN r{rack} {items.join(" ")}", "OK") }
  @check("ann", "NEXT", offer_in(0))
  @check("ann", "ACCEPT r0 server-000", "OK")
  for i, name in @technicians() { @check(name, "NEXT 0", offer_in(i + 1)) }

  stop(server)
  _ = tasks.sleep(accept_within)
}

fn main() {
  port = settings.port("PORT") else panic("PORT isn't set")
  site = Site { port, memory: "64M", offer_count: 1_000 }
  site.leave_lapsed_offers()
  server = site.start(site.memory, accept_within)
  site.check("bob", "NEXT 0", offer_in(1))
  site.check("ann", "MOUNTED r0 server-000", "OK")
  stop(server)
}
