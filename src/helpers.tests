// What the tests share. A Spool runs requests against a plain State, with no network or disk.
import time
import zone { Zone }
import server/saved_state
import ./access { Caller }
import ./commands
import ./context { Context }
import ./parts { Name }
import ./protocol
import ./queries
import ./replies
import ./state { State }

// The club is in New York, where the tests begin at 15:00.
const new_york = zone.parse_posix("EST5EDT,M3.2.0,M11.1.0") else panic("the rule is valid")
const start = time.parse("2027-01-08T15:00:00-05:00") else panic("the time is valid")

pub data Spool {
  state: State = State.new(),
  now: Moment = start,
  zone: Zone = new_york,
  printer_names: List<Text> = ["prusa", "ender", "voron"],  // Those that can log in.
}

pub fn printer(name: Name) -> Caller { Caller { role: :printer, name } }
pub fn student(name: Name) -> Caller { Caller { role: :student, name } }

// The call of a printer with a 220 mm square plate, which takes 10 minutes to warm up.
pub fn usual_call(material: Str = "pla") -> Text { "CALL 220x220 5 3 10m {material}" }

pub fn Spool.call(edit self, name: Name, material: Str = "pla") -> Text {
  @send_as(printer(name), usual_call(material))
}

// Sends a request from the student Ann, and returns the reply.
pub fn Spool.send(edit self, line: Str) -> Text { @send_as(student("ann"), line) }

// As in the server, a change that's refused is discarded.
pub fn Spool.send_as(edit self, caller: Caller, line: Str) -> Text {
  var draft = copy @state
  context = Context { caller, now: @now, zone: @zone, printer_names: @printer_names }
  lines = respond(edit draft, context, line) catch reason { return reason.reply() }

  var tx = saved_state.fake_tx("", @now)
  saved_state.run_rules(@state, draft, edit tx)
  expect tx.broken_rule is none
  @state = draft
  replies.ok(lines)
}

// Returns the lines of a reply that follow its status.
pub fn Spool.list(edit self, line: Str) -> List<Text> {
  @send(line).lines()[1..].map(listed => "{listed}")
}

// Sends requests that have to succeed.
pub fn Spool.run(edit self, lines: [Str]) {
  for line in lines { expect @send(line).starts_with("OK") }
}

pub fn spool_after(lines: [Str]) -> Spool {
  var spool = Spool {}
  spool.run(lines)
  spool
}

// The visits that `club_after` plans.
pub const v1 = "2027-01-08T18:00:00-05:00"
pub const v2 = "2027-01-08T21:00:00-05:00"
pub const v3 = "2027-01-09T00:00:00-05:00"

// The club has one printer, three assemblies and three visits, and then sends the requests.
pub fn club_after(requests: [Str], quick_part: Str = "badge/tag") -> Spool {
  var spool = spool_after([])
  expect spool.call("prusa").ends_with("reason=no-visit")
  spool.run([
    "SUBMIT drive/gear 20x20 pla 1h 4",
    "SUBMIT {quick_part} 20x20 pla 30m 1",
    "SUBMIT hook/tip 20x20 pla 1h 1",
    "VISIT +3h",
    "VISIT +6h",
    "VISIT +9h",
  ])
  spool.run(requests)
  spool
}

fn respond(edit state: State, context: Context, line: Str) -> List<Text> {
  match protocol.parse(line) {
    :query(query) => queries.run(state, context, query)
    :command(command) => commands.run(edit state, context, command)
  }
}

// ## Reading replies

// Returns the value of the first key=value with this key, in a line or a whole reply.
pub fn field(text: Str, key: Str) -> Text {
  word = text.words().first_where(word => word.starts_with("{key}=")) else panic("no {key}")
  word[key.size + 1..]
}

// Returns the name, number or time that follows a line's kind.
pub fn subject(line: Str) -> Text { line.words().list()[1] }
