// Carries out the requests that change the spool.
import ./access { Caller, Role }
import ./protocol { Command }
import ./rejection { Rejection }
import ./replies
import ./state { State }

fn role_for(command: Command) -> Role {
  match command {
    :submit(..) => :student
  }
}

// Returns the lines of the reply.
pub fn run(edit state: State, caller: Caller, command: Command) -> List<Text> {
  role = role_for(command)
  if caller.role != role { fail Rejection.forbidden(role.name) }

  match command {
    :submit(name, design, copies) => [replies.part_line(name, state.submit(name, design, copies))]
  }
}
