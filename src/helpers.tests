// Runs requests against a plain State, with no network or disk.
import server/saved_state
import ./commands
import ./protocol
import ./queries
import ./replies
import ./state { State }

pub data Spool { state: State = State.new(), now: Moment = Moment.epoch() }

// Returns the reply. As in the server, a change that's refused is discarded.
pub fn Spool.send(edit self, line: Str) -> Text {
  var draft = copy @state
  lines = respond(edit draft, line) catch reason { return reason.reply() }

  var tx = saved_state.fake_tx("", @now)
  saved_state.run_rules(@state, draft, edit tx)
  expect tx.broken_rule is none
  @state = draft
  replies.ok(lines)
}

// Sends requests that have to succeed.
pub fn Spool.run(edit self, lines: [Str]) {
  for line in lines { expect @send(line).starts_with("OK") }
}

pub fn spool_after(lines: [Str]) -> Spool {
  var spool = Spool {}
  spool.run(lines)
  spool
}

fn respond(edit state: State, line: Str) -> List<Text> {
  match protocol.parse(line) {
    :query(query) => queries.run(state, query)
    :command(command) => commands.run(edit state, command)
  }
}
