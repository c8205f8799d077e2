// Ordering parts, and changing or dropping those orders.
part of state

pub fn State.submit(edit self, name: PartName, design: Design, copies: Copies) -> Part {
  if @parts.has(key_of(name)) { fail Rejection.exists }
  if @parts.size() >= max_parts { fail Rejection.full }
  part = Part(@new_design_id(), design, copies)
  @parts.insert(key_of(name), part)
  part
}

// Supersedes a part's design, so all of its copies have to be printed again.
pub fn State.revise(edit self, name: PartName, design: Design) -> Part {
  claim if succeeds {
    @parts.differs_only_at(old @parts, key_of(name)) and @designs_made == Int(result.design_id)
  }

  claim if succeeds {
    @parts.row(key_of(name)) == result and @has_revised(old self, name, design)
  }

  ordered = @part(name).ordered
  part = Part(@new_design_id(), design, ordered)
  @parts.put(key_of(name), part)
  part
}

pub fn State.reorder(edit self, name: PartName, copies: Copies) -> Part {
  var part = @part(name)
  part.reorder(copies)
  @parts.put(key_of(name), part)
  part
}

pub fn State.scrap(edit self, name: PartName, copies: Copies) -> Part {
  var part = @part(name)
  part.scrap(copies)
  @parts.put(key_of(name), part)
  part
}

// Pieces of it that are on a bed stay there, as superseded ones.
pub fn State.remove_part(edit self, name: PartName) {
  if not @parts.has(key_of(name)) { fail Rejection.missing("part") }
  @parts.remove(key_of(name))
  if not @has_assembly(name.assembly) { @dues.remove(name.assembly) }
}

pub fn State.part_count(self) -> Int { @parts.size() }

fn State.part(self, name: PartName) -> Part {
  @parts.get(key_of(name)) else fail Rejection.missing("part")
}

pub fn State.is_superseded(self, piece: Piece) -> Bool {
  @parts.get(key_of(piece.name))?.design_id != piece.design_id
}

fn State.new_design_id(edit self) -> DesignId {
  @designs_made += 1
  DesignId(@designs_made)
}

// ## The terms that the claims are stated in

// Whether the part has this design under a new number, and its whole order is waiting.
pub spec fn State.has_revised(self, earlier: State, name: PartName, design: Design) -> Bool {
  @parts.row(key_of(name)) is some(part)
    and Int(part.design_id) > earlier.designs_made
    and part.design == design
    and part.waiting == part.ordered
    and part.ordered == earlier.parts.row(key_of(name))?.ordered
}
