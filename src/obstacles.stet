// Finds the parts that would wait forever unless someone acts, so that the club hears of them
// before the competition.
import ./beds { Setup }
import ./packing { Layout }
import ./parts { Design }

pub table Obstacle | word: Str {
  no_printer       | "no-printer"  // None has called in yet.
  too_big          | "too-big"     // It fits no printer's plate.
  not_loaded       | "not-loaded"  // No printer that it fits has its material.
  no_time          | "no-time"     // No gap between visits is long enough.
}

// Returns why no printer could print a copy even on an empty bed, or none if one could.
pub fn obstacle(design: Design, printers: [Setup], longest_gap: Duration) -> Obstacle? {
  if printers.is_empty() { return :no_printer }

  large_enough = printers.filter(setup => has_room(setup, design))
  if large_enough.is_empty() { return :too_big }

  loaded = large_enough.filter(setup => setup.material == design.material)
  if loaded.is_empty() { return :not_loaded }

  has_time = loaded.any(setup => 1m * (setup.warm_up + design.minutes) <= longest_gap)
  if has_time { none } else { :no_time }
}

fn has_room(setup: Setup, design: Design) -> Bool {
  var layout = Layout(setup.plate)
  layout.place(design.footprint) is not none
}

// Returns the longest that a bed could run, given the coming visits in order.
pub fn longest_gap(now: Moment, visits: [Moment]) -> Duration {
  var longest = 0s, previous = now
  for visit in visits {
    longest = max(longest, visit - previous)
    previous = visit
  }

  longest
}
