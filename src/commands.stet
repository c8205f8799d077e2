// Carries out the requests that change the spool.
import zone { Zone }
import ./access { Role }
import ./context { Context }
import ./parts { Name }
import ./protocol { Command }
import ./rejection { Rejection }
import ./replies
import ./state { NumberedPiece, State, Visit }
import ./times { When }

fn role_for(command: Command) -> Role {
  match command {
    :submit(..) | :revise(..) | :reorder(..) | :scrap(..) => :student
    :move_part(..) | :remove_part(_) | :remove_assembly(_) | :set_due(..) => :student
    :visit(_) | :cancel(_) | :acknowledge(..) => :student
    :call(_) => :printer
  }
}

// Returns the lines of the reply.
pub fn run(edit state: State, context: Context, command: Command) -> List<Text> {
  // A printer can only call in, and a student can't.
  claim if (context.caller.role is :printer) != (command is :call(_)) {
    fails and identical(state, old state)
  }

  // Only SCRAP queues a good copy again, and only GOOD makes one.
  claim if succeeds and command is not :scrap(..) and (old state).is_balanced() {
    state.has_good_copies_of(old state)
  }

  claim if succeeds and command is not :acknowledge(_, _, :good) {
    (old state).has_good_copies_of(state)
  }

  // The rules on beds, verdicts, revisions and moves hold for what this request asked.
  claim if succeeds {
    match command {
      :call(setup) => state.has_answered(old state, context.caller.name, setup, context.now)
      :acknowledge(bed, selection, verdict) => state.has_taken(old state, bed, selection, verdict)
      :revise(name, design) => state.has_revised(old state, name, design)
      :move_part(from, to) => state.has_moved(old state, from, to)
      else => true
    }
  }

  claim if fails and command is :acknowledge(bed, selection, verdict) {
    context.caller.role is :printer or (old state).cannot_take(bed, selection, verdict)
  }

  // A student can move any part to any free name, and a move that's refused changes nothing.
  claim if command is :move_part(from, to) {
    if context.caller.role is :student and (old state).can_move(from, to) {
      succeeds
    } else {
      fails and identical(state, old state)
    }
  }

  // A date is changed only by DUE, or by dropping or moving that assembly's parts.
  claim every name: Name {
    state.saved_due(name) == (old state).saved_due(name) or match command {
      :set_due(assembly, _) | :remove_assembly(assembly) => assembly == name
      :remove_part(part) | :move_part(part, _) => part.assembly == name
      else => false
    }
  }

  role = role_for(command)
  if context.caller.role != role { fail Rejection.forbidden(role.name) }

  match command {
    :submit(name, design, copies) => [replies.part_line(name, state.submit(name, design, copies))]
    :revise(name, design) => [replies.part_line(name, state.revise(name, design))]
    :reorder(name, copies) => [replies.part_line(name, state.reorder(name, copies))]
    :scrap(name, copies) => [replies.part_line(name, state.scrap(name, copies))]
    :move_part(from, to) => [replies.part_line(to, state.move_part(from, to))]
    :remove_part(name) => {
      state.remove_part(name)
      []
    }
    :remove_assembly(name) => {
      state.remove_assembly(name)
      []
    }
    :set_due(name, when) => {
      state.set_due(name, when.map(time => time.moment(context.now, context.zone)), context.now)
      [replies.assembly_line(state.assembly(name), context.zone)]
    }
    :visit(when) => {
      visit = visit_at(when, context)
      state.plan_visit(visit, context.now)
      [replies.visit_line(visit, context.zone)]
    }
    :cancel(when) => {
      state.cancel_visit(visit_at(when, context))
      []
    }
    :call(setup) => {
      printer = context.caller.name
      assignment = state.call_in(printer, setup, context.now)
      replies.assignment_lines(state, printer, assignment, context.zone)
    }
    :acknowledge(bed, selection, verdict) => {
      pieces = state.acknowledge(bed, selection, verdict)
      acknowledgment_lines(state, pieces, context.zone)
    }
  }
}

fn visit_at(when: When, context: Context) -> Visit {
  Visit { at: when.moment(context.now, context.zone), student: context.caller.name }
}

// Returns the pieces, and then their assemblies, so that a student sees which are now ready.
fn acknowledgment_lines(state: State, pieces: [NumberedPiece], local: Zone) -> List<Text> {
  names = Set.of(pieces.map(each => each.piece.name.assembly))
  touched = state.assemblies().filter(assembly => names.has(assembly.name))
  pieces.map(each => replies.piece_line(state, each.number, each.piece))
    + touched.map(assembly => replies.assembly_line(assembly, local))
}
