// Parses a line into a request. README.md describes the commands.
import ./beds { BedId, Selection, Setup }
import ./geometry { Distance, Footprint, Length, Plate }
import ./parts { Copies, Design, Minutes, Name, PartName, PrintTime, Verdict }
import ./rejection { Rejection }
import ./times { When }

pub type Request = query(Query) | command(Command)

// A request that only reads.
pub type Query =
  | help
  | assemblies
  | ready
  | parts(assembly: Name)
  | stuck
  | forecast
  | visits
  | printers
  | bed(printer: Name)

// A request that changes the spool.
pub type Command =
  | submit(name: PartName, design: Design, copies: Copies)
  | revise(name: PartName, design: Design)
  | reorder(name: PartName, copies: Copies)
  | scrap(name: PartName, copies: Copies)
  | move_part(from: PartName, to: PartName)
  | remove_part(name: PartName)
  | remove_assembly(name: Name)
  | set_due(assembly: Name, when: When?)
  | visit(When)
  | cancel(When)
  | call(Setup)
  | acknowledge(bed: BedId, pieces: Selection, verdict: Verdict)

pub table Verb | arguments: Str {
  submit       | "assembly/part WIDTHxDEPTH material time copies"
  revise       | "assembly/part WIDTHxDEPTH material time"
  order        | "assembly/part copies"
  scrap        | "assembly/part copies"
  move         | "assembly/part assembly/part"
  remove       | "assembly/part"
  retire       | "assembly"
  due          | "assembly when|none"
  parts        | "assembly"
  assemblies   | ""
  ready        | ""
  stuck        | ""
  forecast     | ""
  visit        | "when"
  cancel       | "when"
  visits       | ""
  call         | "WIDTHxDEPTH margin gap warm-up material"
  bed          | "printer"
  printers     | ""
  good         | "bed piece...|rest"
  failed       | "bed piece...|rest"
  help         | ""
}

pub fn Verb.usage(self) -> Text { "{@name.upper_ascii()} {@arguments}".trim_end() }

// Case is ignored, so that a part in "PLA" is printed by a printer that has loaded "pla".
pub fn parse(line: Str) -> Request {
  lowered = line.lower_ascii()
  words = lowered.words().list()
  verb = Verb.from_name(words.first() else "") else fail Rejection.unknown
  match (verb, words[1..]) {
    (:submit, [name, size, material, time, copies]) => :command(
      :submit(parse_part_name(name), parse_design(size, material, time), parse_copies(copies))
    )
    (:revise, [name, size, material, time]) =>
      :command(:revise(parse_part_name(name), parse_design(size, material, time)))
    (:order, [name, copies]) => :command(:reorder(parse_part_name(name), parse_copies(copies)))
    (:scrap, [name, copies]) => :command(:scrap(parse_part_name(name), parse_copies(copies)))
    (:move, [from, to]) => :command(:move_part(parse_part_name(from), parse_part_name(to)))
    (:remove, [name]) => :command(:remove_part(parse_part_name(name)))
    (:retire, [assembly]) => :command(:remove_assembly(parse_name(assembly)))
    (:due, [assembly, "none"]) => :command(:set_due(parse_name(assembly), none))
    (:due, [assembly, when]) => :command(:set_due(parse_name(assembly), parse_when(when)))
    (:parts, [assembly]) => :query(:parts(parse_name(assembly)))
    (:assemblies, []) => :query(:assemblies)
    (:ready, []) => :query(:ready)
    (:stuck, []) => :query(:stuck)
    (:forecast, []) => :query(:forecast)
    (:visit, [when]) => :command(:visit(parse_when(when)))
    (:cancel, [when]) => :command(:cancel(parse_when(when)))
    (:visits, []) => :query(:visits)
    (:call, [size, margin, gap, warm_up, material]) => :command(:call(Setup {
      plate: parse_plate(size, margin, gap),
      warm_up: parse_minutes(warm_up),
      material: parse_name(material),
    }))
    (:bed, [printer]) => :query(:bed(parse_name(printer)))
    (:printers, []) => :query(:printers)
    (:good, [bed, _, ..]) => :command(:acknowledge(parse_bed(bed), parse_pieces(words[2..]), :good))
    (:failed, [bed, _, ..]) =>
      :command(:acknowledge(parse_bed(bed), parse_pieces(words[2..]), :failed))
    (:help, []) => :query(:help)
    else => fail Rejection.usage(verb.usage())
  }
}

fn parse_name(word: Str) -> Name {
  Name.of(word) else fail Rejection.bad("a name of 1 to 40 letters, digits and - _ . +")
}

fn parse_part_name(word: Str) -> PartName {
  (assembly, some(part)) = word.cut('/') else fail Rejection.bad("assembly/part")
  PartName { assembly: parse_name(assembly), part: parse_name(part) }
}

fn parse_design(size: Str, material: Str, time: Str) -> Design {
  footprint = parse_footprint(size)
  minutes = PrintTime.of(parse_minutes(time)) else fail Rejection.bad("a time of at least 1m")
  Design { footprint, material: parse_name(material), minutes }
}

fn parse_copies(word: Str) -> Copies {
  read_copies(word) else fail Rejection.bad("1 to {parts.max_copies} copies")
}

fn read_copies(word: Str) -> Copies? { Copies.of(try word.parse_digits(10)) }

fn parse_footprint(word: Str) -> Footprint {
  read_footprint(word)
    else fail Rejection.bad("a size such as 40x25, in whole mm from 1 to {geometry.max_length}")
}

fn read_footprint(word: Str) -> Footprint? {
  (width, depth) = word.cut('x')
  Footprint {
    width: try Length.of(try width.parse_digits(10)),
    depth: try Length.of(try (try depth).parse_digits(10)),
  }
}

fn parse_plate(size: Str, margin: Str, gap: Str) -> Plate {
  Plate { size: parse_footprint(size), margin: parse_distance(margin), gap: parse_distance(gap) }
}

fn parse_distance(word: Str) -> Distance {
  read_distance(word) else fail Rejection.bad("whole mm from 0 to {geometry.max_length}")
}

fn read_distance(word: Str) -> Distance? { Distance.of(try word.parse_digits(10)) }

fn parse_minutes(word: Str) -> Minutes {
  read_minutes(word)
    else fail Rejection.bad("a time such as 45m, 2h or 1h30m, up to {parts.max_minutes / 60}h")
}

fn read_minutes(word: Str) -> Minutes? {
  (hours, minutes) = match word.cut('h') {
    (before, some("")) => (before, "0m")
    (before, some(after)) => (before, after)
    (whole, none) => ("0", whole)
  }

  whole_hours = try Minutes.of(try hours.parse_digits(10))
  extra = try Minutes.of(try (try minutes.strip_suffix("m")).parse_digits(10))
  Minutes.of(60 * whole_hours + extra)
}

fn parse_when(word: Str) -> When {
  if word.strip_prefix("+") is some(delay) { return :after(parse_minutes(delay)) }
  times.read_date_and_time(word) else fail Rejection.bad("a time such as 2027-01-09T15:30 or +2h")
}

fn parse_bed(word: Str) -> BedId {
  BedId(word.parse_digits(10) else fail Rejection.bad("a bed's number"))
}

fn parse_pieces(words: [Str]) -> Selection {
  if words is ["rest"] { return :rest }
  :numbered(
    words.map(word => word.parse_digits(10) else fail Rejection.bad("pieces' numbers, or rest"))
  )
}
