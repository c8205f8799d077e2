// Answers the requests that only read.
import ./context { Context }
import ./protocol { Query, Verb }
import ./replies
import ./state { State }

// Returns the lines of the reply.
pub fn run(state: State, context: Context, query: Query) -> List<Text> {
  match query {
    :help => Verb.all.map(verb => verb.usage())
    :assemblies => state.assemblies().map(assembly => replies.assembly_line(assembly))
    :ready => state.assemblies()
      .filter(assembly => assembly.is_ready())
      .map(assembly => replies.assembly_line(assembly))
    :parts(name) =>
      state.assembly(name).members.map(member => replies.part_line(member.name, member.part))
    :bed(printer) => replies.bed_lines(state, printer, state.bed_of(printer), context.zone)
    :visits => state.visits_after(context.now).map(visit => replies.visit_line(visit, context.zone))
  }
}
