// Says when each assembly will be ready. It plays the coming visits on a copy of the spool, with
// the same methods that real calls and verdicts use, so it has no rules of its own about beds.
import ./assemblies { Assembly }
import ./parts { Name }
import ./state { State }

pub type Expected = already | at(visit: Moment) | beyond_visits

// `left` is the number of copies that still aren't good after the last visit.
pub data Forecast { assembly: Name, due: Moment?, expected: Expected, left: Int }

pub fn Expected.meets(self, due: Moment) -> Bool {
  match self {
    :already => true
    :at(visit) => visit <= due
    :beyond_visits => false
  }
}

// Returns one for each assembly, by date with the undated last, and then by name.
pub fn forecasts(state: State, printer_names: [Text], now: Moment) -> List<Forecast> {
  var future = copy state, ready = Map<Name, Expected>()
  note_ready(edit ready, future, :already)

  // allow(lost-edit): a forecast changes nothing
  call_free_printers(edit future, printer_names, now)
  for visit in state.visit_times_after(now) {
    unload_finished_beds(edit future, printer_names, visit)
    note_ready(edit ready, future, :at(visit))
    call_free_printers(edit future, printer_names, visit + 1s)
  }

  future.assemblies()
    .sorted_by(assembly => (assembly.rank(), assembly.name))
    .map(assembly => Forecast {
      assembly: assembly.name,
      due: assembly.due,
      expected: ready.get(assembly.name) else :beyond_visits,
      left: copies_left(assembly),
    })
}

fn note_ready(edit ready: Map<Name, Expected>, future: State, when: Expected) {
  for assembly in future.ready_assemblies() {
    if not ready.has(assembly.name) { ready[assembly.name] = when }
  }
}

fn call_free_printers(edit future: State, printer_names: [Text], at: Moment) {
  for printer in future.printers_among(printer_names) {
    if printer.bed is none { _ = future.call_in(printer.name, printer.setup, at) }
  }
}

fn unload_finished_beds(edit future: State, printer_names: [Text], visit: Moment) {
  for printer in future.printers_among(printer_names) {
    if printer.bed is some(bed) and bed.finish() <= visit {
      _ = future.acknowledge(bed.id, :rest, :good) catch _ {
        panic("the rest can take any verdict")
      }
    }
  }
}

fn copies_left(assembly: Assembly) -> Int {
  assembly.members.sum(member => member.part.ordered - member.part.good)
}

// How long to work on a forecast before refusing it. One that's no larger than a club's season is
// never refused, however busy the machine is.
pub fn time_limit(state: State, printer_names: [Text], now: Moment) -> Duration {
  is_within_a_season = state.part_count() <= 500
    and state.assemblies().sum(assembly => copies_left(assembly)) <= 2_000
    and state.visit_times_after(now).size <= 200
    and state.printers_among(printer_names).size <= 3
  if is_within_a_season { forever } else { 4s }
}
