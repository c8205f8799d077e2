// Handles one connection. A change gets its reply only once it's safely on disk.
import cores
import error
import net
import tasks
import zone { Zone }
import server/listener
import server/rules
import ./access { Caller, Roster }
import ./commands
import ./context { Context }
import ./forecast
import ./protocol
import ./queries
import ./rejection { Rejection }
import ./replies
import ./state { database }

const max_line_size = 4_096  // Enough to name every piece on a bed.

pub const options: listener.Options = listener.Options {
  idle_timeout: 30m,  // Long enough for a student to unload a bed between two commands.
  shutdown_timeout: 4s,
}

pub fn handle_connection(edit connection: listener.Connection, roster: Roster, local: Zone) {
  // The client may be speaking another protocol, so nothing that follows a bad first line is read.
  greeting = next_line(edit connection)
  caller = roster.log_in(connection.socket, greeting)
    else return send_reply(edit connection, Rejection.login.reply())
  send_reply(edit connection, replies.ok(["{caller.role.name} {caller.name}"]))

  loop {
    line = next_line(edit connection)
    reply = replies.ok(respond(caller, roster, local, line)) catch e {
      match e {
        Rejection(reason) => reason.reply()
        error.Error(failure) => report_unsaved(failure).reply()
        listener.EndReason(reason) => fail reason
      }
    }

    send_reply(edit connection, reply)
  }
}

fn send_reply(edit connection: listener.Connection, reply: Str) { connection.send("{reply}\n") }

fn next_line(edit connection: listener.Connection) -> Text {
  connection.mark_idle()  // A shutdown doesn't wait for a connection that is between requests.
  line = connection.read_line(max_line_size) catch :closed {
    // What's left may have been cut off, so it's refused and not run.
    if connection.buffered_size() > 0 {
      send_reply(edit connection, Rejection.unfinished.reply())
      connection.mark_idle()  // Otherwise failing would reset the connection, and lose the reply.
    }

    fail listener.EndReason.closed
  }

  line.utf8_lossy()
}

fn respond(caller: Caller, roster: Roster, local: Zone, line: Str) -> List<Text> {
  printer_names = roster.printer_names()
  match protocol.parse(line) {
    :query(query) => {
      context = Context { caller, now: Clock.now(), zone: local, printer_names }
      if query is :forecast { return compute_forecast(context) }
      queries.run(database.state(), context, query)
    }
    :command(command) => database.change(rules.no_caller(), (state, tx) => {
      commands.run(edit state, Context { caller, now: tx.now, zone: local, printer_names }, command)
    })
  }
}

// A forecast can take seconds, so it's worked out on another thread while requests go on.
fn compute_forecast(context: Context) -> List<Text> {
  state = database.state()
  time_limit = forecast.time_limit(state, context.printer_names, context.now)
  lines =
    tasks.limit_waits(time_limit, () => cores.compute(() => queries.run(state, context, :forecast)))
  if tasks.is_canceled() { fail listener.EndReason.draining }
  lines else fail Rejection.large
}

// Logs why a change failed, and returns what to tell the client.
fn report_unsaved(failure: error.Error) -> Rejection {
  Log.line("can't save a change: {failure}")
  if failure.had_no_effect() { :unsaved } else { :unsure }
}

pub fn send_goodbye(socket: net.Conn, reason: listener.EndReason) {
  rejection: Rejection = match reason {
    :full => :crowded
    :too_long => :long(max_line_size)
    :draining | :idle | :stopped(_) | :closed | :aborted => return
  }

  _ = Net.write(socket, "{rejection.reply()}\n")
}
