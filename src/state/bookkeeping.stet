// The rules that tie the parts to the beds. They run after every change, and nothing is saved if
// one is broken.
part of state

pub State is saved_state.Stored {
  fn rules(before: State, after: State, edit tx: saved_state.Tx) {
    kept_beds = tx.keeps_rule(
      "a bed stays until all of its pieces are acknowledged",
      beds_stay_until_unloaded(before, after),
    )
    proved require kept_beds

    kept_designs = tx.keeps_rule(
      "a new design has a new number and no good copies",
      designs_start_afresh(before, after),
    )
    proved require kept_designs

    tx.guard_rule("the printing copies are those on the beds", printing_matches_beds(before, after))
    tx.guard_rule(
      "good copies follow the good pieces of that design",
      good_follows_pieces(before, after),
    )

    kept_verdicts = tx.keeps_rule(
      "a bed only gains verdicts or follows a move, or is new",
      beds_are_same_or_new(before, after),
    )
    proved require kept_verdicts

    // The tests that break a rule on purpose skip its proof.
    if not tx.skips_proof {
      proved require if before.is_balanced() { after.is_balanced() }
    }
  }
}

// ## The rules

fn beds_stay_until_unloaded(before: State, after: State) -> Bool {
  after.beds.all_changes(before.beds, (_, earlier, later) => {
    was = earlier else return true
    was.is_unloaded() or (later is some(bed) and is_same_bed(before, after, was, bed))
  })
}

// This is what keeps a superseded piece from being taken for a current one.
fn designs_start_afresh(before: State, after: State) -> Bool {
  after.designs_made >= before.designs_made
    and after.parts.all_changes(before.parts, (_, earlier, later) => {
      part = later else return true
      is_same = match earlier {
        some(was) => was.design_id == part.design_id and was.design == part.design
        none => was_moved(before, after, part)
      }

      is_same
        or (before.designs_made < Int(part.design_id) <= after.designs_made and part.good == 0)
    })
}

fn printing_matches_beds(before: State, after: State) -> Bool {
  on_beds = count_by_design(after.all_pieces().filter(piece => piece.verdict is none))
  matches = after.parts.all_changes(before.parts, (_, _, later) => {
    part = later else return true
    part.printing == (on_beds.get(part.design_id) else 0)
  })

  // A bed may also have changed without its parts.
  matches and (before.all_pieces() + after.all_pieces()).all(piece => {
    part = after.parts.get(key_of(piece.name)) else return true
    part.printing == (on_beds.get(part.design_id) else 0)
  })
}

// Only a change that leaves the beds alone, as SCRAP does, may take good copies away.
fn good_follows_pieces(before: State, after: State) -> Bool {
  var newly_good = List<Piece>()
  for (printer, bed) in after.beds.all().to_list() {
    earlier = before.beds.get(printer) else continue
    if earlier.id != bed.id { continue }
    for index, piece in bed.pieces {
      if piece.verdict == :good and earlier.pieces[index].verdict is none { newly_good.push(piece) }
    }
  }

  gained = count_by_design(newly_good)
  may_scrap = after.beds.all_changes(before.beds, (_, _, _) => false)
  after.parts.all_changes(before.parts, (_, earlier, later) => {
    part = later else return true
    if earlier is none and was_moved(before, after, part) { return not gained.has(part.design_id) }

    kept = if earlier is some(was) and was.design_id == part.design_id { was.good } else { 0 }
    part.good == kept + (gained.get(part.design_id) else 0) or (may_scrap and part.good < kept)
  })
}

// This is what keeps a late verdict off another bed, and a piece from being counted twice.
fn beds_are_same_or_new(before: State, after: State) -> Bool {
  after.beds_made >= before.beds_made
    and after.beds.all_changes(before.beds, (_, earlier, later) => {
      bed = later else return true
      is_new = before.beds_made < Int(bed.id) <= after.beds_made
        and bed.pieces.all(piece => piece.verdict is none)
      is_new or (earlier is some(was) and is_same_bed(before, after, was, bed))
    })
}

// ## Their helpers

// Whether this very part, with these counts, was under a name that the change has freed.
fn was_moved(before: State, after: State, part: Part) -> Bool {
  any_change(before.parts, after.parts, (earlier, later) => earlier == part and later is none)
}

// The store has only `all_changes`.
fn any_change(before: PartTable, after: PartTable, matches: fn(Part?, Part?) -> Bool) -> Bool {
  not after.all_changes(before, (_, earlier, later) => not matches(earlier, later))
}

fn is_same_bed(before: State, after: State, earlier: Bed, later: Bed) -> Bool {
  only_gained_verdicts(earlier, later) or only_followed_parts(before, after, earlier, later)
}

fn only_gained_verdicts(earlier: Bed, later: Bed) -> Bool {
  differ_only_in_pieces(earlier, later) and every index, piece in earlier.pieces {
    later_piece = later.pieces[index]
    later_piece == piece or Piece { ..later_piece, verdict: none } == piece
  }
}

// Whether any piece that changed only went from its part's old name to its part's new one.
fn only_followed_parts(before: State, after: State, earlier: Bed, later: Bed) -> Bool {
  differ_only_in_pieces(earlier, later) and every index, piece in earlier.pieces {
    later_piece = later.pieces[index]
    later_piece == piece
      or (Piece { ..later_piece, name: piece.name } == piece
        and not before.is_superseded(piece)
        and not after.is_superseded(later_piece))
  }
}

fn differ_only_in_pieces(earlier: Bed, later: Bed) -> Bool {
  (later.id, later.setup, later.start, later.unload)
      == (earlier.id, earlier.setup, earlier.start, earlier.unload)
    and later.pieces.size == earlier.pieces.size
}

fn count_by_design(pieces: [Piece]) -> Map<DesignId, Int> {
  var counts = Map<DesignId, Int>()
  for piece in pieces { counts.increment(piece.design_id) }
  counts
}

fn State.all_pieces(self) -> List<Piece> { @beds.all().values().flat_map(bed => bed.pieces) }

// ## The terms that the claims are stated in

// Whether every part was there before, with the same design.
spec fn keeps_designs(before: State, after: State) -> Bool {
  after.designs_made == before.designs_made and every key: PartKey {
    if after.parts.row(key) is some(part) {
      before.parts.row(key) is some(was)
        and was.design_id == part.design_id
        and was.design == part.design
    }
  }
}

// Whether no design that's in both has fewer good copies here than in the other.
pub spec fn State.has_good_copies_of(self, other: State) -> Bool {
  every key: PartKey {
    if @parts.row(key) is some(here)
        and other.parts.row(key) is some(there)
        and here.design_id == there.design_id {
      here.good >= there.good
    }
  }
}
