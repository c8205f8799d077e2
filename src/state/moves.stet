// Giving a part another name, which may be in another assembly.
part of state

// Its current design's pieces take the new name too, so that their verdicts still reach it.
pub fn State.move_part(edit self, from: PartName, to: PartName) -> Part {
  claim succeeds == (old self).can_move(from, to)
  claim if fails { identical(self, old self) }
  claim if succeeds {
    @has_moved(old self, from, to) and @parts.row(key_of(to)) == result
  }

  claim if succeeds and (old self).is_balanced() { @is_balanced() } by {
    move_keeps_balance(old self, self, from, to)
  }

  // Nothing has to be printed again: no good copy is lost, and no piece stops counting.
  claim every key: PartKey {
    if (old @parts).row(key) is some(was) {
      any later_key: PartKey { @parts.row(later_key) == was }
    }
  }

  claim every printer: Name {
    if (old @beds).row(printer) is some(was) {
      @beds.row(printer) is some(bed)
        and bed.is_same_run(was)
        and every index, piece in was.pieces {
          if @is_superseded(bed.pieces[index]) { (old self).is_superseded(piece) }
        }
    }
  }

  part = @part(from)
  if @parts.has(key_of(to)) { fail Rejection.exists }

  // In this order, an assembly keeps its date when its only part is renamed. The table's limit
  // applies only at the end of a change.
  @parts.insert(key_of(to), part)
  @remove_part(from)
  rename_pieces(edit @beds, part.design_id, from, to)
  part
}

fn rename_pieces(edit latest: BedTable, id: DesignId, from: PartName, to: PartName) {
  claim have_renamed(old latest, latest, id, from, to)

  for (printer, bed) in latest.all().to_list() {
    if bed.pieces.any(piece => piece.is_of(from, id)) {
      _ = latest.update(printer, saved => saved.rename_pieces(id, from, to))
    }
  }
}

// ## The terms that the claims are stated in

pub spec fn State.can_move(self, from: PartName, to: PartName) -> Bool {
  @parts.row(key_of(from)) is not none and @parts.row(key_of(to)) is none
}

// Whether the part is just as it was but has the new name, as do its pieces, and no other part or
// piece changed. A date is lost only if the part left its assembly empty.
pub spec fn State.has_moved(self, earlier: State, from: PartName, to: PartName) -> Bool {
  part = earlier.parts.row(key_of(from)) else return false
  is_emptied = every key: PartKey { key.0 != from.assembly or @parts.row(key) is none }
  identical(self, State { ..earlier, parts: @parts, beds: @beds, dues: @dues })
    and @parts.has_same_origin(earlier.parts)
    and @parts.row(key_of(to)) == part
    and @parts.row(key_of(from)) is none
    and have_renamed(earlier.beds, @beds, part.design_id, from, to)
    and every key: PartKey {
      key == key_of(from) or key == key_of(to) or @parts.row(key) == earlier.parts.row(key)
    }
    and every name: Name {
      @saved_due(name)
        == if name == from.assembly and is_emptied { none } else { earlier.saved_due(name) }
    }
}

spec fn have_renamed(
  before: BedTable,
  after: BedTable,
  id: DesignId,
  from: PartName,
  to: PartName,
) -> Bool {
  after.has_same_origin(before) and every printer: Name {
    match (before.row(printer), after.row(printer)) {
      (some(was), some(bed)) => bed.has_renamed(was, id, from, to)
      (none, none) => true
      else => false
    }
  }
}
