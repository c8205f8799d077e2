// The rules that tie the parts to the beds. They run after every change, and nothing is saved if
// one is broken.
part of state

pub State is saved_state.Stored {
  fn rules(before: State, after: State, edit tx: saved_state.Tx) {
    beds_were_unloaded = after.beds.all_changes(before.beds, (_, earlier, later) => {
      bed = earlier else return true
      bed.is_unloaded() or later?.id == bed.id
    })

    tx.guard_rule("a bed stays until all of its pieces are acknowledged", beds_were_unloaded)

    // This is what keeps a superseded piece from being taken for a current one.
    designs_are_new = after.designs_made >= before.designs_made
      and after.parts.all_changes(before.parts, (_, earlier, later) => {
        part = later else return true
        is_same =
          earlier is some(was) and was.design_id == part.design_id and was.design == part.design
        is_same
          or (before.designs_made < Int(part.design_id) <= after.designs_made and part.good == 0)
      })

    kept_designs =
      tx.keeps_rule("a new design has a new number and no good copies", designs_are_new)
    proved require kept_designs

    tx.guard_rule("the printing copies are those on the beds", printing_matches_beds(before, after))
    tx.guard_rule("each good copy was a good piece of that design", good_was_printed(before, after))
  }
}

// Whether every part was there before, with the same design.
spec fn keeps_designs(before: State, after: State) -> Bool {
  after.designs_made == before.designs_made and every key: PartKey {
    if after.parts.row(key) is some(part) {
      before.parts.row(key) is some(was)
        and was.design_id == part.design_id
        and was.design == part.design
    }
  }
}

fn printing_matches_beds(before: State, after: State) -> Bool {
  on_beds = count_by_design(after.all_pieces().filter(piece => piece.verdict is none))
  matches = after.parts.all_changes(before.parts, (_, _, later) => {
    part = later else return true
    part.printing == (on_beds.get(part.design_id) else 0)
  })

  // A bed may also have changed without its parts.
  matches and (before.all_pieces() + after.all_pieces()).all(piece => {
    part = after.parts.get(key_of(piece.name)) else return true
    part.printing == (on_beds.get(part.design_id) else 0)
  })
}

fn good_was_printed(before: State, after: State) -> Bool {
  var newly_good = List<Piece>()
  for (printer, bed) in after.beds.all().to_list() {
    earlier = before.beds.get(printer) else continue
    if earlier.id != bed.id { continue }
    for index, piece in bed.pieces {
      if piece.verdict == :good and earlier.pieces[index].verdict is none { newly_good.push(piece) }
    }
  }

  gained = count_by_design(newly_good)
  after.parts.all_changes(before.parts, (_, earlier, later) => {
    part = later else return true
    kept = if earlier is some(was) and was.design_id == part.design_id { was.good } else { 0 }
    part.good <= kept + (gained.get(part.design_id) else 0)
  })
}

fn count_by_design(pieces: [Piece]) -> Map<DesignId, Int> {
  var counts = Map<DesignId, Int>()
  for piece in pieces { counts.increment(piece.design_id) }
  counts
}

fn State.all_pieces(self) -> List<Piece> { @beds.all().values().flat_map(bed => bed.pieces) }
