// The proof that the parts' counts always agree with the beds. A new spool is balanced, and
// bookkeeping.stet requires every change to keep it so. None of this is compiled.
part of state

// Whether each part's printing copies are its current design's unacknowledged pieces on the beds,
// and those pieces have its name.
pub spec fn State.is_balanced(self) -> Bool {
  every key: PartKey {
    if @parts.row(key) is some(part) {
      part.printing == @on_beds(name_of(key), part.design_id)
        and Int(part.design_id) <= @designs_made
    }
  }
    and @has_no_future_pieces()
    and @has_one_name_per_design()
}

// This is why a part finds no pieces of its design already under the name that it moves to.
spec fn State.has_one_name_per_design(self) -> Bool {
  every key: PartKey {
    if @parts.row(key) is some(part) {
      every other: PartKey {
        if other != key {
          @parts.row(other)?.design_id != part.design_id
            and @on_beds(name_of(other), part.design_id) == 0
        }
      }
    }
  }
}

// This is why a new design starts with no pieces.
spec fn State.has_no_future_pieces(self) -> Bool {
  every name: PartName {
    every id: DesignId {
      if Int(id) > @designs_made { @on_beds(name, id) == 0 }
    }
  }
}

spec fn State.on_beds(self, name: PartName, id: DesignId) -> Int {
  @beds.sum(bed => bed.tally(name, id, none))
}

pub proof fn new_state_is_balanced() { claim State.new().is_balanced() }

proof fn call_keeps_balance(before: State, after: State, printer: Name, bed: Bed) {
  require before.is_balanced(), after.designs_made == before.designs_made
  require after.beds.differs_only_at(before.beds, printer), after.beds.row(printer) == bed
  require if before.beds.row(printer) is some(was) {
    every piece in was.pieces { piece.verdict is not none }
  }

  require have_started(before.parts, after.parts, bed.pieces)
  require before.are_new_copies(bed.pieces)
  claim after.is_balanced()

  // The bed that's replaced had nothing printing, so the total grows by just the new pieces.
  prove every name: PartName {
    every id: DesignId {
      after.on_beds(name, id) == before.on_beds(name, id) + bed.tally(name, id, none)
    }
  }

  prove every piece in bed.pieces { Int(piece.design_id) <= before.designs_made }
  prove every key: PartKey {
    if before.parts.row(key) is some(part) {
      bed.tally(name_of(key), part.design_id, none)
        == bed.pieces.count(piece => key_of(piece.name) == key)
    }
  }
}

proof fn verdict_keeps_balance(before: State, after: State, printer: Name, was: Bed, bed: Bed) {
  require before.is_balanced(), after.designs_made == before.designs_made
  require after.beds.differs_only_at(before.beds, printer)
  require before.beds.row(printer) == was, after.beds.row(printer) == bed
  require follow_verdicts(before.parts, after.parts, was, bed)
  require only_gained_verdicts(was, bed)
  claim after.is_balanced()

  prove every name: PartName {
    every id: DesignId {
      after.on_beds(name, id)
        == before.on_beds(name, id) + bed.tally(name, id, none) - was.tally(name, id, none)
    }
  }

  prove every name: PartName {
    every id: DesignId {
      0 <= after.on_beds(name, id) and bed.tally(name, id, none) <= was.tally(name, id, none)
    }
  }

  prove after.has_no_future_pieces()
}

proof fn move_keeps_balance(before: State, after: State, from: PartName, to: PartName) {
  require before.is_balanced(), before.can_move(from, to), after.has_moved(before, from, to)
  claim after.is_balanced()

  moved = before.parts.row(key_of(from))?.design_id else return
  prove every name: PartName {
    every id: DesignId {
      after.on_beds(name, id)
        == count_after_move(moved, from, to, name, id, under => before.on_beds(under, id))
    }
  } by {
    before.on_beds_is_total(name, id)
    renaming_carries_over(before.beds.contents(), after.beds.contents(), moved, from, to, name, id)
  }
}

// The number of pieces of design `id` under this name, once design `moved` has changed its name.
// `count_before` gives how many of them there were under any name.
spec fn count_after_move(
  moved: DesignId,
  from: PartName,
  to: PartName,
  name: PartName,
  id: DesignId,
  count_before: fn(PartName) -> Int,
) -> Int {
  if id == moved and name == from {
    0
  } else if id == moved and name == to {
    count_before(to) + count_before(from)
  } else {
    count_before(name)
  }
}

// This is `on_beds` for a plain map, from which an induction can take one bed at a time.
spec fn total_on(latest: SpecMap<Name, Bed>, name: PartName, id: DesignId) -> Int {
  latest.entry_list().sum(entry => entry.value.tally(name, id, none))
}

proof fn State.on_beds_is_total(self, name: PartName, id: DesignId) {
  claim @on_beds(name, id) == total_on(@beds.contents(), name, id)
}

proof fn renaming_carries_over(
  before: SpecMap<Name, Bed>,
  after: SpecMap<Name, Bed>,
  moved: DesignId,
  from: PartName,
  to: PartName,
  name: PartName,
  id: DesignId,
) {
  require from != to
  require every printer: Name {
    match (before.get(printer), after.get(printer)) {
      (some(was), some(bed)) => bed.has_renamed(was, moved, from, to)
      (none, none) => true
      else => false
    }
  }

  claim total_on(after, name, id)
    == count_after_move(moved, from, to, name, id, under => total_on(before, under, id))

  decreases before.size()

  printer = before.keys().first() else {
    prove if after.keys().first() is some(key) { after.has(key) }
    prove after.is_empty()
    return
  }

  was = before.get(printer) else return
  bed = after.get(printer) else return
  prove bed.tally(name, id, none)
    == count_after_move(moved, from, to, name, id, under => was.tally(under, id, none))

  renaming_carries_over(before.without(printer), after.without(printer), moved, from, to, name, id)
}
