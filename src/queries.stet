// Answers the requests that only read.
import ./context { Context }
import ./forecast { forecasts }
import ./obstacles
import ./protocol { Query, Verb }
import ./replies
import ./state { State }

// Returns the lines of the reply.
pub fn run(state: State, context: Context, query: Query) -> List<Text> {
  claim if query is :ready {
    succeeds
      and result
        == state.ready_assemblies().map(assembly => replies.assembly_line(assembly, context.zone))
  }

  match query {
    :help => Verb.all.map(verb => verb.usage())
    :assemblies => state.assemblies().map(assembly => replies.assembly_line(assembly, context.zone))
    :ready =>
      state.ready_assemblies().map(assembly => replies.assembly_line(assembly, context.zone))
    :parts(name) =>
      state.assembly(name).members.map(member => replies.part_line(member.name, member.part))
    :stuck => stuck_lines(state, context)
    :forecast => forecasts(state, context.printer_names, context.now)
      .map(each => replies.forecast_line(each, context.zone))
    :printers => state.printers().map(printer => replies.printer_line(printer))
    :bed(printer) => replies.bed_lines(state, printer, state.bed_of(printer), context.zone)
    :visits => state.visits_after(context.now).map(visit => replies.visit_line(visit, context.zone))
  }
}

fn stuck_lines(state: State, context: Context) -> List<Text> {
  visits = state.visit_times_after(context.now)
  printers = state.printers_among(context.printer_names)
    .map(printer => obstacles.capacity(printer, context.now, visits))

  var lines = List<Text>()
  for assembly in state.assemblies() {
    for member in assembly.members {
      if member.part.waiting == 0 { continue }
      obstacle = obstacles.obstacle(member.part.design, printers) else continue
      lines.push("{replies.part_line(member.name, member.part)} reason={obstacle.word}")
    }
  }

  lines
}
