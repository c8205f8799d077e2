// Carries out the requests that change the spool.
import ./protocol { Command }
import ./replies
import ./state { State }

// Returns the lines of the reply.
pub fn run(edit state: State, command: Command) -> List<Text> {
  match command {
    :submit(name, design, copies) => [replies.part_line(name, state.submit(name, design, copies))]
  }
}
