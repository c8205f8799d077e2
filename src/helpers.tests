// Runs requests against a plain State, with no network or disk.
import server/saved_state
import ./access { Caller }
import ./commands
import ./protocol
import ./queries
import ./replies
import ./state { State }

pub data Spool { state: State = State.new(), now: Moment = Moment.epoch() }

// Sends a request from the student Ann, and returns the reply.
pub fn Spool.send(edit self, line: Str) -> Text {
  @send_as(Caller { role: :student, name: "ann" }, line)
}

// As in the server, a change that's refused is discarded.
pub fn Spool.send_as(edit self, caller: Caller, line: Str) -> Text {
  var draft = copy @state
  lines = respond(edit draft, caller, line) catch reason { return reason.reply() }

  var tx = saved_state.fake_tx("", @now)
  saved_state.run_rules(@state, draft, edit tx)
  expect tx.broken_rule is none
  @state = draft
  replies.ok(lines)
}

// Sends requests that have to succeed.
pub fn Spool.run(edit self, lines: [Str]) {
  for line in lines { expect @send(line).starts_with("OK") }
}

pub fn spool_after(lines: [Str]) -> Spool {
  var spool = Spool {}
  spool.run(lines)
  spool
}

fn respond(edit state: State, caller: Caller, line: Str) -> List<Text> {
  match protocol.parse(line) {
    :query(query) => queries.run(state, query)
    :command(command) => commands.run(edit state, caller, command)
  }
}
