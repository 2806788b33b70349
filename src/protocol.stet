// The text of requests and replies. README.md describes the protocol.
import ./gear { Grams, Item, Name, Span, Unit }
import ./job { Job, Report }
import ./rack { Holdup }
import ./refusal { Refusal }
import ./state { Assignment }

// There's room for a PLAN that fills a rack, with the longest names and numbers.
pub const max_line_size = 20_000

pub type Request =
  | plan(rack: Name, items: List<Item>)
  | correct(rack: Name, item: Item)
  | remove(rack: Name, item: Name)
  | recall(rack: Name, item: Name, holder: Name)
  | list(rack: Name)
  | next(timeout: Duration)
  | report(rack: Name, item: Name, report: Report)
  | park(rack: Name, item: Name, reason: Name)
  | unpark(rack: Name, item: Name)
  | pause(rack: Name, reason: Name)
  | resume(rack: Name, lead: Name?)
  | stops

pub fn Request.needs_lead(self) -> Bool {
  match self {
    :plan(_, _) | :correct(_, _) | :remove(_, _) | :recall(_, _, _) => true
    :pause(_, _) | :resume(_, _) => true
    :list(_) | :next(_) | :report(_, _, _) | :park(_, _, _) | :unpark(_, _) | :stops => false
  }
}

// ## Requests

// Returns the token from a connection's first line.
pub fn parse_hello(line: [u8]) -> Text {
  text = line.utf8() else fail Refusal.not_signed_in
  text.strip_prefix("HELLO ") else fail Refusal.not_signed_in
}

pub fn parse(line: [u8]) -> Request {
  text = line.utf8() else fail Refusal.unknown_command
  words = text.words().list()
  match words {
    ["PLAN", rack, _, ..] => :plan(parse_name(rack), parse_items(words[2..]))
    ["CORRECT", rack, _, _, _] =>
      :correct(parse_name(rack), parse_item(words[2..]) else fail Refusal.bad_arguments)
    ["REMOVE", rack, item] => :remove(parse_name(rack), parse_name(item))
    ["RECALL", rack, item, holder] =>
      :recall(parse_name(rack), parse_name(item), parse_name(holder))
    ["RACK", rack] => :list(parse_name(rack))
    ["NEXT"] => :next(forever)
    ["NEXT", seconds] => :next(parse_seconds(seconds))
    ["ACCEPT", rack, item] => :report(parse_name(rack), parse_name(item), :accept)
    ["MOUNTED", rack, item] => :report(parse_name(rack), parse_name(item), :mount)
    ["RETURN", rack, item] => :report(parse_name(rack), parse_name(item), :give_back)
    ["PARK", rack, item, reason] => :park(parse_name(rack), parse_name(item), parse_name(reason))
    ["UNPARK", rack, item] => :unpark(parse_name(rack), parse_name(item))
    ["PAUSE", rack, reason] => :pause(parse_name(rack), parse_name(reason))
    ["RESUME", rack] => :resume(parse_name(rack), none)
    ["RESUME", rack, lead] => :resume(parse_name(rack), parse_name(lead))
    ["STOPS"] => :stops
    ["PLAN" | "REMOVE" | "RECALL" | "RACK" | "NEXT" | "ACCEPT" | "MOUNTED" | "RETURN", ..]
      | ["CORRECT" | "PARK" | "UNPARK" | "PAUSE" | "RESUME" | "STOPS", ..] =>
        fail Refusal.bad_arguments
    else => fail Refusal.unknown_command
  }
}

fn parse_name(word: Str) -> Name { Name.of(word) else fail Refusal.bad_arguments }

fn parse_seconds(word: Str) -> Duration {
  seconds = word.parse_digits(10) else fail Refusal.bad_arguments
  Duration.from_seconds(Int.of(seconds) else fail Refusal.bad_arguments)
}

fn parse_items(words: [Str]) -> List<Item> {
  words.chunks(3).map(fields => parse_item(fields) else fail Refusal.bad_arguments)
}

fn parse_item(fields: [Str]) -> Item? {
  [name, span, weight] = fields else return none
  Item {
    name: try Name.of(name),
    span: try parse_span(span),
    weight: try Grams.of(try weight.parse_digits(10)),
  }
}

// Reads a span such as "3-4". One unit is written "3-3".
fn parse_span(word: Str) -> Span? {
  (first, last) = word.cut('-')
  bottom = try Unit.of(try first.parse_digits(10))
  top = try Unit.of(try (try last).parse_digits(10))
  if bottom <= top { Span { bottom, top } } else { none }
}

// ## Replies

pub fn format_assignment(assignment: Assignment?) -> Text {
  Assignment { rack, job } = assignment else return "NONE"
  kind = if job.status is :accepted(_) { "HELD" } else { "OFFER" }
  "{kind} {rack} {format_item(job.item)}"
}

pub fn format_listing(jobs: [Job]) -> Text {
  var text = "OK {jobs.size}"
  for job in jobs {
    status: Text = match job.status {
      :waiting => "waiting"
      :offered(technician, _) => "offered {technician}"
      :accepted(technician) => "accepted {technician}"
      :mounted(technician) => "mounted {technician}"
      :parked(stop) => "parked {stop.who} {stop.reason}"
    }

    text.add("\n{format_item(job.item)} {status}")
  }

  text
}

pub fn format_holdups(holdups: [Holdup]) -> Text {
  var text = "OK {holdups.size}"
  for holdup in holdups {
    text.add(match holdup {
      :paused(rack, stop, count) => "\npaused {rack} {stop.who} {stop.reason} {count}"
      :parked(rack, item, stop, count) => "\nparked {rack} {item} {stop.who} {stop.reason} {count}"
    })
  }

  text
}

fn format_item(item: Item) -> Text {
  "{item.name} {item.span.bottom}-{item.span.top} {item.weight}"
}
