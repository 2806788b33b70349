import cli
import net
import system
import tasks
import server/listener
import server/saved_state
import ./crew { Crew }
import ./gear { Name }
import ./handheld_queue { Handhelds }
import ./rack { Rack }
import ./records { Records }
import ./state { database, State }
import ./talk

// There's no way round the claims on `respond`.
claim never uses State.plan except [talk.respond]
claim never uses State.correct except [talk.respond]
claim never uses Rack.correct except [State.correct]
claim never uses State.remove except [talk.respond]
claim never uses State.recall except [talk.respond]
claim never uses State.report except [talk.respond]
claim never uses State.assign except [talk.respond]
claim never uses State.park except [talk.respond]
claim never uses State.unpark except [talk.respond]
claim never uses State.pause except [talk.respond]
claim never uses State.resume except [talk.respond]
claim never uses Rack.resume except [State.resume]

// Before a command changes a rack, the same change ends that rack's lapsed offers.
claim before State.plan(_, rack) inside Records.save { has_ended_lapses_in(rack) }
claim before State.correct(_, rack) inside Records.save { has_ended_lapses_in(rack) }
claim before State.remove(_, rack) inside Records.save { has_ended_lapses_in(rack) }
claim before State.recall(_, rack) inside Records.save { has_ended_lapses_in(rack) }
claim before State.report(_, rack) inside Records.save { has_ended_lapses_in(rack) }
claim before State.park(_, rack) inside Records.save { has_ended_lapses_in(rack) }
claim before State.unpark(_, rack) inside Records.save { has_ended_lapses_in(rack) }
claim before State.pause(_, rack) inside Records.save { has_ended_lapses_in(rack) }
claim before State.resume(_, rack) inside Records.save { has_ended_lapses_in(rack) }

spec fn has_ended_lapses_in(rack: Name) -> Bool {
  any State.end_lapsed_offers(_, racks, _) returned _ { racks.has(rack) }
}

// Before a job is handed out, the same change ends the lapsed offers of every rack.
claim before State.assign(_, _, _, _) inside Records.save {
  State.end_all_lapsed_offers returned :all_ended
}

type AcceptTime = Duration where 1s <= it <= 24h, "has to be from 1s to 24h"

// Hands rack-mounting jobs to technicians' handhelds.
data Options is cli.Cli {
  listen: net.Address,              // where handhelds connect
  lead: List<Text>,                 // who in TOKENS may plan, correct, remove, recall and pause
  accept_within: AcceptTime = 30s,  // how long a technician has to accept an offer
}

fn serve(options: Options, roster: Crew) {
  records = Records { accept_within: options.accept_within }
  has_listened = listener.serve(
    options.listen.host,
    options.listen.port,
    talk.options,
    port => Console.line("listening on {options.listen.line_with_port(port)}"),
    connection => talk.handle_connection(edit connection, roster, records),
    talk.send_goodbye,
    background: () => records.sweep_lapses(),
  )
  if not has_listened { tasks.quit(1) }
}

fn main() {
  system.private_file_modes()  // so that this machine's other users can't read what it saves
  options = cli.read<Options>("mounting-queue")
  roster = crew.from_env(options.lead)
  with saved_state.Store = database.open(), Handhelds = handheld_queue.HandheldQueue.new() {
    database.upkeep().run(() => serve(options, roster))
  }
}
