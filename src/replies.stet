// The lines that replies are made of. Each has a kind, a name, and then fields written key=value.
import zone { Zone }
import ./assemblies { Assembly }
import ./beds { Bed, Piece, Setup }
import ./forecast { Forecast }
import ./geometry { Footprint }
import ./parts { Name, Part, PartName }
import ./state { Assignment, Printer, State, Visit }
import ./times

// Every reply but an error says how many lines follow it.
pub fn ok(lines: [Text]) -> Text {
  var reply = "OK {lines.size}"
  for line in lines { reply.add("\n{line}") }
  reply
}

pub fn part_line(name: PartName, part: Part) -> Text {
  design = part.design
  "part {name.text()} design={part.design_id} size={size_text(design.footprint)}"
    + " material={design.material} time={design.minutes}m ordered={part.ordered}"
    + " good={part.good} printing={part.printing} waiting={part.waiting}"
}

pub fn assembly_line(assembly: Assembly, local: Zone) -> Text {
  all = assembly.members.map(member => member.part)
  "assembly {assembly.name} ready={yes_or_no(assembly.is_ready())}"
    + " ordered={all.sum(part => part.ordered)} good={all.sum(part => part.good)}"
    + " printing={all.sum(part => part.printing)} waiting={all.sum(part => part.waiting)}"
    + if assembly.due is some(due) { " due={times.text(due, local)}" } else { "" }
}

pub fn forecast_line(outlook: Forecast, local: Zone) -> Text {
  expected: Text = match outlook.expected {
    :already => "now"
    :at(visit) => times.text(visit, local)
    :beyond_visits => "none"
  }

  line = "forecast {outlook.assembly} expected={expected} left={outlook.left}"
  due = outlook.due else return line
  "{line} due={times.text(due, local)} on-time={yes_or_no(outlook.expected.meets(due))}"
}

pub fn visit_line(visit: Visit, local: Zone) -> Text {
  "visit {times.text(visit.at, local)} student={visit.student}"
}

pub fn printer_line(printer: Printer) -> Text {
  Setup { plate, warm_up, material } = printer.setup
  "printer {printer.name} size={size_text(plate.size)} margin={plate.margin} gap={plate.gap}"
    + " warm-up={warm_up}m material={material}"
    + if printer.bed is some(bed) { " bed={bed.id}" } else { "" }
}

pub fn assignment_lines(
  state: State,
  printer: Name,
  assignment: Assignment,
  local: Zone,
) -> List<Text> {
  match assignment {
    :print(bed) => bed_lines(state, printer, bed, local)
    :not_unloaded(id) => ["idle {printer} reason=not-unloaded bed={id}"]
    :no_visit => ["idle {printer} reason=no-visit"]
    :nothing_fits(visit) => ["idle {printer} reason=nothing-fits visit={times.text(visit, local)}"]
  }
}

pub fn bed_lines(state: State, printer: Name, bed: Bed, local: Zone) -> List<Text> {
  var lines: List<Text> = [
    "bed {bed.id} printer={printer} material={bed.setup.material}"
      + " start={times.text(bed.start, local)} finish={times.text(bed.finish(), local)}"
      + " unload={times.text(bed.unload, local)}",
  ]
  for index, piece in bed.pieces { lines.push(piece_line(state, index + 1, piece)) }
  lines
}

pub fn piece_line(state: State, number: Int, piece: Piece) -> Text {
  size = piece.rect.size()
  "piece {number} part={piece.name.text()} design={piece.design_id}"
    + " at={piece.rect.left},{piece.rect.front} size={size_text(size)}"
    + " turned={yes_or_no(size != piece.design.footprint)} state={piece.verdict?.name else "printing"}"
    + if state.is_superseded(piece) { " superseded=yes" } else { "" }
}

fn yes_or_no(answer: Bool) -> Str {
  if answer { "yes" } else { "no" }
}

fn size_text(size: Footprint) -> Text { "{size.width}x{size.depth}" }
