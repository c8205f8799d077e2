// The rules that tie the parts to the beds. They run after every change, and nothing is saved if
// one is broken.
part of state

pub State is saved_state.Stored {
  fn rules(before: State, after: State, edit tx: saved_state.Tx) {
    beds_were_unloaded = after.beds.all_changes(before.beds, (_, earlier, later) => {
      bed = earlier else return true
      bed.is_unloaded() or later?.id == bed.id
    })

    tx.guard_rule("a bed stays until all of its pieces are acknowledged", beds_were_unloaded)

    tx.guard_rule("the printing copies are those on the beds", printing_matches_beds(before, after))
  }
}

fn printing_matches_beds(before: State, after: State) -> Bool {
  var on_beds = Map<DesignId, Int>()
  for piece in after.all_pieces() {
    if piece.verdict is none { on_beds.increment(piece.design_id) }
  }

  matches = after.parts.all_changes(before.parts, (_, _, later) => {
    part = later else return true
    part.printing == (on_beds.get(part.design_id) else 0)
  })

  // A bed may also have changed without its parts.
  matches and (before.all_pieces() + after.all_pieces()).all(piece => {
    part = after.parts.get(key_of(piece.name)) else return true
    part.printing == (on_beds.get(part.design_id) else 0)
  })
}

fn State.all_pieces(self) -> List<Piece> { @beds.all().values().flat_map(bed => bed.pieces) }
