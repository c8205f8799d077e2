// The saved data. Each job that reads or changes it has a file in state/, with its code first and
// its spec functions and lemmas last. A change that fails is discarded whole, so a method doesn't
// have to undo its earlier edits.
part state/parts        // SUBMIT, REVISE, ORDER, SCRAP and REMOVE
part state/moves        // MOVE
part state/assemblies   // Gathering parts into assemblies, READY and RETIRE
part state/dates        // DUE
part state/visits       // VISIT and CANCEL
part state/calls        // CALL
part state/printers     // PRINTERS and BED
part state/verdicts     // GOOD and FAILED
part state/bookkeeping  // The rules that every change has to keep
part state/balance      // The proof that the parts' counts agree with the beds

import server/saved_state
import server/store
import ./assemblies { Assembly, by_assembly, is_no_later, Member }
import ./beds { Bed, BedId, Draft, Piece, Selection, Setup }
import ./parts { Copies, Design, DesignId, Name, Part, PartName, Verdict }
import ./planner
import ./rejection { Rejection }

pub const max_parts = 5_000
pub const max_visits = 2_000

// The assembly's name comes first, so that its parts are next to each other.
type PartKey = (Name, Name)

type PartTable = store.Table<PartKey, Part>
type BedTable = store.Table<Name, Bed>

fn key_of(name: PartName) -> PartKey { (name.assembly, name.part) }
fn name_of(key: PartKey) -> PartName { PartName { assembly: key.0, part: key.1 } }

// A student's promise to be at the printers.
pub data Visit { at: Moment, student: Name }

// A visit's key says all that there is to know about it.
data Planned {}

// When an assembly is needed.
data Due { at: Moment }

pub type State {
  parts: store.Table<PartKey, Part> = store.Table(max_rows: max_parts),
  visits: store.Table<(Moment, Name), Planned> = store.Table(max_rows: max_visits),
  setups: store.Table<Name, Setup> = store.Table(),  // What each printer last reported.
  beds: store.Table<Name, Bed> = store.Table(),  // Each printer's latest, by the printer's name.
  dues: store.Table<Name, Due> = store.Table(),  // By the assembly's name.
  designs_made: Int = 0,
  beds_made: Int = 0,
}

pub State is store.Tables

pub const database = saved_state.Database<State>.new()

pub fn State.new() -> State { State {} }
