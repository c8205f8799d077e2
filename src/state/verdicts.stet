// Marking a bed's pieces good or failed, and counting them for their parts.
part of state

pub data NumberedPiece { number: Int, piece: Piece }

// Gives a verdict on some of a bed's pieces, and returns them. A bed is named by its number and not
// by its printer, so that a late request can't land on the printer's next bed.
pub fn State.acknowledge(
  edit self,
  id: BedId,
  selection: Selection,
  verdict: Verdict,
) -> List<NumberedPiece> {
  claim keeps_designs(old self, self)
  claim if succeeds and (old self).is_balanced() { @is_balanced() }
  claim if succeeds { @has_taken(old self, id, selection, verdict) }
  claim if fails { (old self).cannot_take(id, selection, verdict) }

  (printer, found) = @find_bed(id) else fail Rejection.missing("bed")
  var bed = copy found
  acknowledged = settle(edit @parts, edit bed, selection, verdict)
  spec settled = bed
  @beds.put(printer, bed)
  prove if (old self).is_balanced() { @is_balanced() } by {
    verdict_keeps_balance(old self, self, printer, found, settled)
  }

  acknowledged
}

fn State.find_bed(self, id: BedId) -> (Name, Bed)? {
  claim match result {
    some((printer, bed)) => @beds.row(printer) == bed and bed.id == id
    none => every printer: Name { @beds.row(printer)?.id != id }
  }

  @beds.all().to_list().first_where(((_, bed)) => bed.id == id)
}

fn settle(
  edit parts: PartTable,
  edit bed: Bed,
  selection: Selection,
  verdict: Verdict,
) -> List<NumberedPiece> {
  claim succeeds == (old bed).can_take(selection, verdict)
  claim if succeeds { bed.has_taken(old bed, selection, verdict) }
  claim follow_verdicts(old parts, parts, old bed, bed)

  indexes = bed.indexes_of(selection)
  var acknowledged = List<NumberedPiece>()
  for done, index in indexes {
    invariant every i, piece in (old bed).pieces {
      if indexes[..done].has(i) {
        bed.pieces[i] == Piece { ..piece, verdict }
          and (piece.verdict is none or piece.verdict == verdict)
      } else {
        bed.pieces[i] == piece
      }
    }

    invariant follow_verdicts(old parts, parts, old bed, bed)

    is_new = bed.acknowledge(index, verdict)
    piece = bed.pieces[index]
    if is_new {
      // This does nothing if the part has been removed.
      _ = parts.update(key_of(piece.name), part => part.finish_copy(piece.design_id, verdict))
    }

    acknowledged.push(NumberedPiece { number: index + 1, piece })
  }

  acknowledged
}

// ## The terms that the claims are stated in

// Whether the selected pieces got the verdict, their parts' counts followed, and no other piece or
// part changed.
pub spec fn State.has_taken(
  self,
  earlier: State,
  id: BedId,
  selection: Selection,
  verdict: Verdict,
) -> Bool {
  any printer: Name {
    earlier.beds.row(printer) is some(was)
      and @beds.row(printer) is some(bed)
      and was.id == id
      and was.can_take(selection, verdict)
      and bed.has_taken(was, selection, verdict)
      and @beds.differs_only_at(earlier.beds, printer)
      and follow_verdicts(earlier.parts, @parts, was, bed)
  }
}

// Whether the bed isn't there, or can't take the verdict.
pub spec fn State.cannot_take(self, id: BedId, selection: Selection, verdict: Verdict) -> Bool {
  (every printer: Name { @beds.row(printer)?.id != id }) or any printer: Name {
    @beds.row(printer) is some(bed) and bed.id == id and not bed.can_take(selection, verdict)
  }
}

// Whether each part gained a good copy for each newly good piece of its current design, and a
// waiting one for each newly failed piece of it, and is otherwise as it was.
spec fn follow_verdicts(before: PartTable, after: PartTable, earlier: Bed, later: Bed) -> Bool {
  after.has_same_origin(before) and every key: PartKey {
    match (before.row(key), after.row(key)) {
      (some(was), some(part)) => {
        (name, id) = (name_of(key), part.design_id)
        part.is_same_order(was)
          and part.printing - was.printing
            == later.tally(name, id, none) - earlier.tally(name, id, none)
          and part.good - was.good == later.tally(name, id, :good) - earlier.tally(name, id, :good)
          and part.waiting - was.waiting
            == later.tally(name, id, :failed) - earlier.tally(name, id, :failed)
      }
      (none, none) => true
      else => false
    }
  }
}
