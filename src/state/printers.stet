// What's known of each printer, from its calls.
part of state

// `bed` is the one that it's printing, or that's waiting to be unloaded.
pub data Printer { name: Name, setup: Setup, bed: Bed? }

// Returns those that have ever called in, in order of their names.
pub fn State.printers(self) -> List<Printer> {
  @setups.all().to_list().map(((name, setup)) => Printer { name, setup, bed: @occupying_bed(name) })
}

pub fn State.printers_among(self, names: [Text]) -> List<Printer> {
  @printers().filter(printer => names.has(printer.name))
}

fn State.occupying_bed(self, printer: Name) -> Bed? {
  bed = try @beds.get(printer)
  if bed.is_unloaded() { none } else { bed }
}

pub fn State.bed_of(self, printer: Name) -> Bed {
  @beds.get(printer) else fail Rejection.missing("bed")
}
