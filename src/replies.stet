// The lines that replies are made of. Each has a kind, a name, and then fields written key=value.
import ./geometry { Footprint }
import ./parts { Part, PartName }

// Every reply but an error says how many lines follow it.
pub fn ok(lines: [Text]) -> Text {
  var reply = "OK {lines.size}"
  for line in lines { reply.add("\n{line}") }
  reply
}

pub fn part_line(name: PartName, part: Part) -> Text {
  design = part.design
  "part {name.text()} design={part.design_id} size={size_text(design.footprint)}"
    + " material={design.material} time={design.minutes}m ordered={part.ordered}"
    + " good={part.good} printing={part.printing} waiting={part.waiting}"
}

fn size_text(size: Footprint) -> Text { "{size.width}x{size.depth}" }
