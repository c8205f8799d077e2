// The saved data, and the changes that can be made to it. A change that fails is discarded whole,
// so a method doesn't have to undo its earlier edits.
import server/saved_state
import server/store
import ./parts { Copies, Design, DesignId, Part, PartName }
import ./rejection { Rejection }

pub const max_parts = 5_000

pub type State {
  pub readonly parts: store.Table<PartName, Part> = store.Table(max_rows: max_parts),
  designs_made: Int = 0,
}

pub State is store.Tables

pub const database = saved_state.Database<State>.new()

pub fn State.new() -> State { State {} }

pub State is saved_state.Stored {
  fn rules(_before: State, _after: State, edit _tx: saved_state.Tx) {}
}

// ## Parts

pub fn State.submit(edit self, name: PartName, design: Design, copies: Copies) -> Part {
  if @parts.has(name) { fail Rejection.exists }
  if @parts.size() >= max_parts { fail Rejection.full }
  part = Part(@new_design_id(), design, copies)
  @parts.insert(name, part)
  part
}

fn State.new_design_id(edit self) -> DesignId {
  @designs_made += 1
  DesignId(@designs_made)
}
