// Finds the parts that would wait forever unless someone acts, so that the club hears of them
// before the competition.
import ./beds { Setup }
import ./packing { Layout }
import ./parts { Design }
import ./state { Printer }

pub table Obstacle | word: Str {
  no_printer       | "no-printer"  // None has called in yet.
  too_big          | "too-big"     // It fits no printer's plate.
  not_loaded       | "not-loaded"  // No printer that it fits has its material.
  no_time          | "no-time"     // No gap between visits is long enough.
}

// What a printer could take, between now and the last visit.
pub data Capacity { setup: Setup, longest_gap: Duration }

// The coming visits have to be in order.
pub fn capacity(printer: Printer, now: Moment, visits: [Moment]) -> Capacity {
  // A printer that has a bed is taken up until someone comes after it has finished.
  moments = match printer.bed {
    some(bed) => {
      finish = bed.finish()
      visits.filter(visit => visit >= finish)
    }
    none => [now] + visits
  }

  var longest_gap = 0s
  for i in 1..moments.size { longest_gap = max(longest_gap, moments[i] - moments[i - 1]) }
  Capacity { setup: printer.setup, longest_gap }
}

// Returns why no printer could print a copy even on an empty bed, or none if one could.
pub fn obstacle(design: Design, printers: [Capacity]) -> Obstacle? {
  if printers.is_empty() { return :no_printer }

  large_enough = printers.filter(printer => has_room(printer.setup, design))
  if large_enough.is_empty() { return :too_big }

  loaded = large_enough.filter(printer => printer.setup.material == design.material)
  if loaded.is_empty() { return :not_loaded }

  if loaded.any(printer => has_time(printer, design)) { none } else { :no_time }
}

fn has_room(setup: Setup, design: Design) -> Bool {
  var layout = Layout(setup.plate)
  layout.place(design.footprint) is not none
}

// A printer calls after a gap has begun, so it never has quite all of it.
fn has_time(printer: Capacity, design: Design) -> Bool {
  1m * (printer.setup.warm_up + design.minutes) < printer.longest_gap
}
