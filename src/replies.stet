// The lines that replies are made of. Each has a kind, a name, and then fields written key=value.
import zone { Zone }
import ./assemblies { Assembly }
import ./geometry { Footprint }
import ./parts { Part, PartName }
import ./state { Visit }
import ./times

// Every reply but an error says how many lines follow it.
pub fn ok(lines: [Text]) -> Text {
  var reply = "OK {lines.size}"
  for line in lines { reply.add("\n{line}") }
  reply
}

pub fn part_line(name: PartName, part: Part) -> Text {
  design = part.design
  "part {name.text()} design={part.design_id} size={size_text(design.footprint)}"
    + " material={design.material} time={design.minutes}m ordered={part.ordered}"
    + " good={part.good} printing={part.printing} waiting={part.waiting}"
}

pub fn assembly_line(assembly: Assembly) -> Text {
  all = assembly.members.map(member => member.part)
  "assembly {assembly.name} ready={yes_or_no(assembly.is_ready())}"
    + " ordered={all.sum(part => part.ordered)} good={all.sum(part => part.good)}"
    + " printing={all.sum(part => part.printing)} waiting={all.sum(part => part.waiting)}"
}

pub fn visit_line(visit: Visit, local: Zone) -> Text {
  "visit {times.text(visit.at, local)} student={visit.student}"
}

fn yes_or_no(answer: Bool) -> Str {
  if answer { "yes" } else { "no" }
}

fn size_text(size: Footprint) -> Text { "{size.width}x{size.depth}" }
