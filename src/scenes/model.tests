// A slow, plain version of the queue, written from the spec. It calls none of the server's code.
// One list holds every rack's jobs, in their order in line.

pub data Entry {
  rack: Text,
  item: Text,
  bottom: Int,
  top: Int,
  weight: Int,
  stage: Stage = :waiting,
  technician: Text = "",
  reason: Text = "",
}

pub type Stage = waiting | offered | accepted | mounted | parked

// `pauses` has a reason for each rack and lead who has paused it.
pub data Model { line: List<Entry> = [], pauses: Map<(Text, Text), Text> = Map() }

pub fn is_lead(who: Str) -> Bool { who is "lee" | "lou" }

pub fn Entry.text(self) -> Text { "{@item} {@bottom}-{@top} {@weight}" }

fn Entry.is_held(self) -> Bool { @stage is :offered | :accepted }

pub fn Entry.is_heavier_and_below(self, other: Entry) -> Bool {
  @rack == other.rack and @bottom < other.bottom and @weight > other.weight
}

pub fn Entry.collides_with(self, other: Entry) -> Bool {
  if @rack != other.rack { return false }
  for unit in @bottom..=@top {
    for other_unit in other.bottom..=other.top {
      if (unit - other_unit).abs() <= 1 { return true }
    }
  }

  false
}

fn Model.held_by(self, who: Str) -> Entry? {
  @line.first_where(entry => entry.is_held() and entry.technician == who)
}

// Returns the job that `who` holds, as a request would name it.
pub fn Model.name_of_held_job(self, who: Str) -> Text? {
  @held_by(who).map(job => "{job.rack} {job.item}")
}

pub fn Model.let_offers_lapse(edit self) {
  for edit entry in @line {
    if entry.stage is :offered { entry.stage = :waiting }
  }
}

// Returns the reply to a well-formed request that `who` is allowed to send.
pub fn Model.answer(edit self, who: Str, request: Str) -> Text {
  words = request.words().list()
  match words {
    ["PLAN", rack, item, span, weight] => {
      (bottom, top) = span.cut('-')
      @plan(Entry { rack, item, bottom: number(bottom), top: number(top), weight: number(weight) })
    }
    ["NEXT", _] => @next(who)
    ["RACK", rack] => @list(rack)
    ["PAUSE", rack, reason] => @pause(who, rack, reason)
    ["RESUME", rack] => @resume(who, rack)
    ["RESUME", rack, lead] => @resume(lead, rack)
    ["STOPS"] => @stops()
    [verb, rack, item, ..] => {
      if not @has_rack(rack) { return "ERR no_such_rack" }
      at = @line.find_where(entry => entry.rack == rack and entry.item == item)
        else return "ERR no_such_item"
      match verb {
        "CORRECT" => @correct(words[3], words[4], at)
        "REMOVE" => @remove(at)
        "RECALL" => @recall(words[3], at)
        "PARK" => @park(who, words[3], at)
        "UNPARK" => @unpark(who, at)
        else => @report(who, verb, at)
      }
    }
    else => panic("the model doesn't know this request")
  }
}

fn number(word: Str?) -> Int { word?.to_int() else panic("that isn't a number") }

fn Model.is_paused(self, rack: Str) -> Bool { @pauses.keys().any(key => key.0 == rack) }

fn Model.has_rack(self, rack: Str) -> Bool {
  @is_paused(rack) or @line.any(entry => entry.rack == rack)
}

fn Model.plan(edit self, added: Entry) -> Text {
  if @line.any(entry => entry.rack == added.rack and entry.item == added.item) {
    return "ERR duplicate_item"
  }

  if @line.any(entry => entry.is_held() and added.is_heavier_and_below(entry)) {
    return "ERR too_late"
  }

  @line.push(added)
  "OK"
}

// Tries the correction on a copy of the line, and keeps that if every job in progress is still
// safe.
fn Model.correct(edit self, span: Str, weight: Str, at: Size) -> Text {
  (bottom, top) = span.cut('-')
  var line = copy @line
  line[at] = Entry { ..line[at], bottom: number(bottom), top: number(top), weight: number(weight) }
  for unit in @line[at].bottom..=@line[at].top {
    is_kept = line[at].bottom <= unit <= line[at].top
    if @line[at].is_held() and not is_kept { return "ERR in_progress" }
  }

  held = line.filter(entry => entry.is_held())
  unmounted = line.filter(entry => entry.stage is not :mounted)
  if held.any(job => unmounted.any(entry => entry.is_heavier_and_below(job))) {
    return "ERR too_late"
  }

  if held.any(job => held.any(other => other != job and other.collides_with(job))) {
    return "ERR too_close"
  }

  @line = line
  "OK"
}

fn Model.is_available(self, job: Entry) -> Bool {
  job.stage is :waiting
    and not @is_paused(job.rack)
    and @line.filter(entry => entry.is_heavier_and_below(job)).all(entry => entry.stage is :mounted)
    and @line.filter(entry => entry.is_held()).all(entry => not entry.collides_with(job))
}

fn Model.next(edit self, who: Str) -> Text {
  if @held_by(who) is none and @line.find_where(job => @is_available(job)) is some(at) {
    @line[at].stage = :offered
    @line[at].technician = who
  }

  job = @held_by(who) else return "NONE"
  "{if job.stage is :offered { "OFFER" } else { "HELD" }} {job.rack} {job.text()}"
}

fn Model.list(self, rack: Str) -> Text {
  rows = @line.filter(entry => entry.rack == rack).map(entry => {
    who: Text = if entry.stage is :waiting { "" } else { " {entry.technician}" }
    why: Text = if entry.stage is :parked { " {entry.reason}" } else { "" }
    "\n{entry.text()} {entry.stage.name}{who}{why}"
  })

  if @has_rack(rack) { "OK {rows.size}{rows.join("")}" } else { "ERR no_such_rack" }
}

fn Model.report(edit self, who: Str, verb: Str, at: Size) -> Text {
  edit job = @line[at]
  if job.technician != who { return "ERR not_yours" }
  job.stage = match (verb, job.stage) {
    ("ACCEPT", :offered | :accepted) => :accepted
    ("MOUNTED", :accepted | :mounted) => :mounted
    ("MOUNTED", :offered) => return "ERR not_accepted"
    ("RETURN", :offered | :accepted) => :waiting
    else => return "ERR not_yours"
  }

  "OK"
}

fn Model.remove(edit self, at: Size) -> Text {
  if @line[at].is_held() { return "ERR in_progress" }
  _ = @line.remove(at)
  "OK"
}

fn Model.recall(edit self, holder: Str, at: Size) -> Text {
  edit job = @line[at]
  if not job.is_held() { return "ERR not_in_progress" }
  if job.technician != holder { return "ERR not_theirs" }
  job.stage = :waiting
  "OK"
}

fn Model.park(edit self, who: Str, reason: Str, at: Size) -> Text {
  edit job = @line[at]
  is_theirs = job.technician == who and job.stage is :offered | :accepted | :parked
  if not is_theirs and not is_lead(who) { return "ERR not_yours" }
  if not is_theirs and job.is_held() { return "ERR in_progress" }
  if job.stage is :mounted { return "ERR already_mounted" }
  job = Entry { ..job, stage: :parked, technician: who, reason }
  "OK"
}

fn Model.unpark(edit self, who: Str, at: Size) -> Text {
  edit job = @line[at]
  if job.stage is not :parked { return "ERR not_parked" }
  if not (is_lead(who) or job.technician == who) { return "ERR not_yours" }
  job.stage = :waiting
  "OK"
}

fn Model.pause(edit self, who: Str, rack: Str, reason: Str) -> Text {
  if not @has_rack(rack) { return "ERR no_such_rack" }
  @pauses[(rack, who)] = reason
  for edit entry in @line {
    if entry.rack == rack and entry.stage is :offered { entry.stage = :waiting }
  }

  "OK"
}

fn Model.resume(edit self, lead: Str, rack: Str) -> Text {
  if not @has_rack(rack) { return "ERR no_such_rack" }
  if not @is_paused(rack) { return "ERR not_paused" }
  if @pauses.swap_remove((rack, lead)) is none { "ERR not_theirs" } else { "OK" }
}

fn Model.stops(self) -> Text {
  var rows = List<Text>()
  for rack in Set.of(@pauses.keys().map(key => copy key.0) + @line.map(entry => entry.rack))
      .keys()
      .sorted() {
    waiting = @line.filter(entry => entry.rack == rack and entry.stage is :waiting)
    for key in @pauses.keys().filter(key => key.0 == rack).sorted() {
      rows.push("\npaused {rack} {key.1} {@pauses[key]} {waiting.size}")
    }

    for job in @line.filter(entry => entry.rack == rack and entry.stage is :parked) {
      count = waiting.count(entry => job.is_heavier_and_below(entry))
      rows.push("\nparked {rack} {job.item} {job.technician} {job.reason} {count}")
    }
  }

  "OK {rows.size}{rows.join("")}"
}
