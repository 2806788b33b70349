// Handles one connection. A change gets its reply only once it's on disk.
import error
import net
import server/listener
import server/saved_state
import ./crew { Crew, Member }
import ./dispatch
import ./job { Stop }
import ./protocol { Request }
import ./records { Records }
import ./refusal { Refusal }
import ./state { State }

// A handheld is silent for as long as a job takes, so once it has signed in it gets a whole shift.
const member_idle_timeout = 12h

pub const options: listener.Options = listener.Options {
  request_read_timeout: 30s,
  shutdown_timeout: 4s,
  files_per_connection: 0,
  memory_per_connection: 64 << 10,
}

pub fn handle_connection(edit connection: listener.Connection, crew: Crew, records: Records) {
  hello = read_request(edit connection)
  member = crew.sign_in(connection.socket, protocol.parse_hello(hello)) catch reason {
    return connection.send("ERR {reason.name}\n")
  }

  connection.send("OK {member.name}\n")
  connection.idle_timeout = member_idle_timeout
  loop {
    line = read_request(edit connection)
    reply = respond(edit connection, records, member, protocol.parse(line)) catch e {
      match e {
        // The client may be speaking another protocol, so its later lines mustn't run as commands.
        Refusal(:unknown_command) => return connection.send("ERR unknown_command\n")
        Refusal(reason) => "ERR {reason.name}"
        listener.EndReason(reason) => fail reason
        error.Error(failure) => {
          Log.line("can't save a change: {failure}")
          if failure.had_no_effect() { "ERR not_saved" } else { "ERR maybe_saved" }
        }
      }
    }

    connection.send("{reply}\n")
  }
}

fn read_request(edit connection: listener.Connection) -> List<u8> {
  connection.mark_idle()  // A shutdown doesn't wait for a connection that is between requests.
  connection.read_line(protocol.max_line_size)
}

fn respond(
  edit connection: listener.Connection,
  records: Records,
  member: Member,
  request: Request,
) -> Text {
  // Only a lead plans, corrects, removes, recalls, pauses or resumes, and just as they asked.
  claim before State.plan(_, rack, items) {
    member.is_lead and request is :plan(asked, planned) and asked == rack and planned == items
  }

  claim before State.correct(_, rack, item) { member.is_lead and request == :correct(rack, item) }
  claim before State.remove(_, rack, item) { member.is_lead and request == :remove(rack, item) }
  claim before State.recall(_, rack, item, holder) {
    member.is_lead and request == :recall(rack, item, holder)
  }

  claim before State.pause(_, rack, stop) {
    member.is_lead and stop.who == member.name and request == :pause(rack, stop.reason)
  }

  // A RESUME ends the pause of the lead that it names, or else the sender's own.
  claim before State.resume(_, rack, lead) {
    member.is_lead
      and (request == :resume(rack, lead)
        or (request == :resume(rack, none) and lead == member.name))
  }

  // A technician only ever acts in the name that they signed in with.
  claim before State.report(_, rack, item, technician, report) {
    technician == member.name and request == :report(rack, item, report)
  }

  claim before State.park(_, rack, item, by, reason) {
    identical(by, member) and request == :park(rack, item, reason)
  }

  claim before State.unpark(_, rack, item, by) {
    identical(by, member) and request == :unpark(rack, item)
  }

  claim before State.assign(_, technician, _, _) {
    technician == member.name and request is :next(_)
  }

  claim before State.held_job_as_of(_, technician, _) { technician == member.name }
  claim before State.recorded_job_of(_, technician) { technician == member.name }

  // A request is only confirmed if its change was made, and the store has said that it's saved.
  // Only a read, which can't edit the state, gets by without that.
  claim if succeeds and request is not :list(_) | :stops | :next(_) {
    saved_state.Database.change returned _ and saved_state.Database.change never failed
  }

  claim if succeeds { Records.save never failed }

  claim if succeeds and request is :plan(_, _) { State.plan returned _ }
  claim if succeeds and request is :correct(_, _) { State.correct returned _ }
  claim if succeeds and request is :remove(_, _) { State.remove returned _ }
  claim if succeeds and request is :recall(_, _, _) { State.recall returned _ }
  claim if succeeds and request is :report(_, _, _) { State.report returned _ }
  claim if succeeds and request is :park(_, _, _) { State.park returned _ }
  claim if succeeds and request is :unpark(_, _) { State.unpark returned _ }
  claim if succeeds and request is :pause(_, _) { State.pause returned _ }
  claim if succeeds and request is :resume(_, _) { State.resume returned _ }

  if request.needs_lead() and not member.is_lead { fail Refusal.leads_only }

  match request {
    :plan(rack, items) =>
      records.end_rack_lapses_then(rack, (state, name) => state.plan(name, items))
    :correct(rack, item) =>
      records.end_rack_lapses_then(rack, (state, name) => state.correct(name, item))
    :remove(rack, item) =>
      records.end_rack_lapses_then(rack, (state, name) => state.remove(name, item))
    :recall(rack, item, holder) =>
      records.end_rack_lapses_then(rack, (state, name) => state.recall(name, item, holder))
    :report(rack, item, report) => records.end_rack_lapses_then(
      rack,
      (state, name) => state.report(name, item, member.name, report),
    )
    :park(rack, item, reason) =>
      records.end_rack_lapses_then(rack, (state, name) => state.park(name, item, member, reason))
    :unpark(rack, item) =>
      records.end_rack_lapses_then(rack, (state, name) => state.unpark(name, item, member))
    :pause(rack, reason) => {
      stop = Stop { who: member.name, reason }
      records.end_rack_lapses_then(rack, (state, name) => state.pause(name, stop))
    }
    :resume(rack, lead) =>
      records.end_rack_lapses_then(rack, (state, name) => state.resume(name, lead else member.name))
    :next(timeout) => {
      assignment = dispatch.next_job(edit connection, records, member.name, timeout)
      return protocol.format_assignment(assignment)
    }
    :list(rack) => {
      jobs = records.read_ending_no_lapses((state, window) => state.jobs_as_of(rack, window))
      return protocol.format_listing(jobs)
    }
    :stops => {
      holdups = records.read_ending_no_lapses((state, window) => state.holdups_as_of(window))
      return protocol.format_holdups(holdups)
    }
  }

  "OK"
}

pub fn send_goodbye(socket: net.Conn, reason: listener.EndReason) {
  match reason {
    :full => _ = Net.write(socket, "ERR server_full\n")
    :too_long => _ = Net.write(socket, "ERR line_too_long\n")
    :draining | :idle | :stopped(_) | :closed | :aborted => {}
  }
}
