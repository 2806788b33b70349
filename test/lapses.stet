// Has the built server start on offers in hundreds of full racks, all of which lapsed while it was
// down. With its memory limit, it can't rewrite that many racks at once.
import exec
import io
import net
import settings
import tasks
import ./helpers/client { as_member, ask, expect_reply, start_server }

const accept_within = 10s

data Site { port: net.Port, memory: Text, offer_count: Size }

fn Site.technicians(self) -> List<Text> { List.filled_by(@offer_count, i => "t{i}") }

fn Site.start(self, folder: Str, time_to_accept: Duration) -> exec.Child {
  variables = [
    exec.Variable { name: "STET_MEMORY", value: @memory },
    exec.Variable { name: "DATA", value: folder },
  ]
  flags: List<Text> = ["--accept-within", "{time_to_accept}"]
  start_server(@port, @technicians() + ["ann", "bob"], flags, variables)
}

fn stop(take server: exec.Child) {
  if exec.stop(server, :term, 30s) is not :exited(0) { panic("the server didn't stop cleanly") }
}

fn Site.check(self, name: Str, request: Str, expected: Str) {
  as_member(@port, name, handheld => expect_reply(edit handheld, request, expected))
}

fn offer_in(rack: Int) -> Text { "OFFER r{rack} server-000 1-1 100000" }

// Each rack has one job to offer. ann accepts r0's, and the other technicians let theirs lapse.
fn Site.leave_lapsed_offers(self) {
  server = @start(@memory, 24h)
  items = List.filled_by(200, i => "server-{i.zero_pad(3)} {2 * i + 1}-{2 * i + 1} {100_000 - i}")
  for rack in 0..=@offer_count { @check("lee", "PLAN r{rack} {items.join(" ")}", "OK") }
  @check("ann", "NEXT", offer_in(0))
  @check("ann", "ACCEPT r0 server-000", "OK")
  for i, name in @technicians() { @check(name, "NEXT 0", offer_in(i + 1)) }

  stop(server)
  _ = tasks.sleep(accept_within)
}

// Runs `work` as soon as the server has started, on a new copy of the data.
fn Site.after_restart<E>(self, work: fn() fails E) {
  folder: Path = "./{@memory}-copy"
  io.make_private_folders(folder)
  for name in io.list_names("./{@memory}") { io.copy_file("./{@memory}/{name}", "{folder}/{name}") }

  server = @start("{folder}", accept_within)
  work()
  stop(server)
  io.remove_tree(folder)
}

// Each kind of request has its turn at being the first. The last rack's offer is the newest.
fn Site.try_each_request(self) {
  last = "r{@offer_count}"
  for (name, request, expected) in [
    ("bob", "NEXT 0", offer_in(1)),
    ("t7", "NEXT", offer_in(1)),
    ("ann", "NEXT", "HELD r0 server-000 1-1 100000"),
    ("ann", "ACCEPT r0 server-000", "OK"),
    ("ann", "MOUNTED r0 server-000", "OK"),
    ("ann", "RETURN r0 server-000", "OK"),
    ("t{@offer_count - 1}", "ACCEPT {last} server-000", "ERR not_yours"),
    ("lee", "RACK {last}", "OK 200"),
    ("lee", "STOPS", "OK 0"),
    ("lee", "PLAN new a 1-1 5", "OK"),
    ("lee", "CORRECT {last} server-000 999-999 5", "OK"),
    ("lee", "REMOVE {last} server-000", "OK"),
    ("lee", "RECALL r0 server-000 ann", "OK"),
    ("lee", "PARK {last} server-000 lost", "OK"),
    ("lee", "UNPARK {last} server-000", "ERR not_parked"),
    ("lee", "PAUSE {last} power", "OK"),
    ("lee", "RESUME {last}", "ERR not_paused"),
  ] {
    @after_restart(() => @check(name, request, expected))
  }
}

// Many handhelds come back at once, and get the jobs that are first in line.
fn Site.try_a_crowd(self) {
  @after_restart(() => {
    crowd = @technicians()[..100]
    replies =
      tasks.map(crowd, name => as_member(@port, name, handheld => ask(edit handheld, "NEXT 0")))
    if Set.of(replies) != Set.of(List.filled_by(crowd.size, i => offer_in(i + 1))) {
      panic("the crowd didn't get the first jobs")
    }
  })
}

fn main() {
  port = settings.port("PORT") else panic("PORT isn't set")
  sites = [
    Site { port, memory: "64M", offer_count: 1_000 },
    Site { port: port + 1, memory: "32M", offer_count: 500 },
  ]
  _ = tasks.map(sites, site => {
    site.leave_lapsed_offers()
    site.after_restart(() => {
      site.check("bob", "NEXT 0", offer_in(1))
      site.check("ann", "MOUNTED r0 server-000", "OK")
    })

    site.try_each_request()
    site.try_a_crowd()
  })
}
