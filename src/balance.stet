// The proof that the parts' counts always agree with the beds. A new spool is balanced, and
// bookkeeping.stet requires every change to keep it so. None of this is compiled.
part of state

// Whether each part's printing copies are its current design's unacknowledged pieces on the beds.
pub spec fn State.is_balanced(self) -> Bool {
  every key: PartKey {
    if @parts.row(key) is some(part) {
      part.printing == @on_beds(name_of(key), part.design_id)
        and Int(part.design_id) <= @designs_made
    }
  } and @has_no_future_pieces()
}

// This is why a new design starts with no pieces.
spec fn State.has_no_future_pieces(self) -> Bool {
  every name: PartName {
    every id: DesignId {
      if Int(id) > @designs_made { @on_beds(name, id) == 0 }
    }
  }
}

spec fn State.on_beds(self, name: PartName, id: DesignId) -> Int {
  @beds.sum(bed => bed.tally(name, id, none))
}

pub proof fn new_state_is_balanced() { claim State.new().is_balanced() }

proof fn call_keeps_balance(before: State, after: State, printer: Name, bed: Bed) {
  require before.is_balanced(), after.designs_made == before.designs_made
  require after.beds.differs_only_at(before.beds, printer), after.beds.row(printer) == bed
  require if before.beds.row(printer) is some(was) {
    every piece in was.pieces { piece.verdict is not none }
  }

  require have_started(before.parts, after.parts, bed.pieces)
  require every piece in bed.pieces { before.is_new_copy(piece) }
  claim after.is_balanced()

  // The bed that's replaced had nothing printing, so the total grows by just the new pieces.
  prove every name: PartName {
    every id: DesignId {
      after.on_beds(name, id) == before.on_beds(name, id) + bed.tally(name, id, none)
    }
  }

  prove every piece in bed.pieces { Int(piece.design_id) <= before.designs_made }
  prove every key: PartKey {
    if before.parts.row(key) is some(part) {
      bed.tally(name_of(key), part.design_id, none)
        == bed.pieces.count(piece => key_of(piece.name) == key)
    }
  }
}

proof fn verdict_keeps_balance(before: State, after: State, printer: Name, was: Bed, bed: Bed) {
  require before.is_balanced(), after.designs_made == before.designs_made
  require after.beds.differs_only_at(before.beds, printer)
  require before.beds.row(printer) == was, after.beds.row(printer) == bed
  require follow_verdicts(before.parts, after.parts, was, bed)
  require only_gained_verdicts(was, bed)
  claim after.is_balanced()

  prove every name: PartName {
    every id: DesignId {
      after.on_beds(name, id)
        == before.on_beds(name, id) + bed.tally(name, id, none) - was.tally(name, id, none)
    }
  }

  prove every name: PartName {
    every id: DesignId {
      0 <= after.on_beds(name, id) and bed.tally(name, id, none) <= was.tally(name, id, none)
    }
  }

  prove after.has_no_future_pieces()
}
