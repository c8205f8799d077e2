// A bed is one printer's load of pieces. Only this module can make or change one, so the claims on
// Bed hold for every bed that's saved or sent.
import server/store
import ./assemblies { Member }
import ./geometry { are_apart, has_size, is_within_margins, Plate, Rect }
import ./packing { has_room, Layout, Turning }
import ./parts { Design, DesignId, Minutes, Name, PartName, Verdict }
import ./rejection { Rejection }

pub const max_pieces = 500

pub type BedId = distinct Int

// What a printer reports when it calls in.
pub data Setup { plate: Plate, warm_up: Minutes, material: Name }

// One copy of a part. It keeps the design that it was printed from, which may be superseded later.
pub data Piece {
  name: PartName,
  design_id: DesignId,
  design: Design,
  rect: Rect,
  verdict: Verdict? = none,  // It counts as printing until a student gives one.
}

// Whether the piece is an unacknowledged copy of the member's design.
pub spec fn Piece.is_new_copy_of(self, member: Member) -> Bool {
  @name == member.name
    and @design_id == member.part.design_id
    and @design == member.part.design
    and @verdict is none
}

pub fn Piece.is_of(self, name: PartName, design_id: DesignId) -> Bool {
  @name == name and @design_id == design_id
}

pub type Bed {
  pub readonly id: BedId,
  pub readonly setup: Setup,
  pub readonly start: Moment,
  pub readonly unload: Moment,  // The visit that it's planned for.
  pub readonly pieces: List<Piece>,
}
  claim 1 <= @pieces.size <= max_pieces
  claim every piece in @pieces { has_size(piece.rect, piece.design.footprint) }
  claim every piece in @pieces { is_within_margins(piece.rect, @setup.plate) }
  // allow(slow-guard): a bed has at most 500 pieces, and is read only from our own files
  claim every i in 0..@pieces.size {
    every j in 0..i {
      are_apart(@pieces[i].rect, @pieces[j].rect, @setup.plate.gap)
    }
  }
  claim every piece in @pieces { piece.design.material == @setup.material }
  claim (@setup.warm_up + @pieces.sum(piece => piece.design.minutes)) * 60_000_000
    <= @unload.micros() - @start.micros()

pub Bed is store.Row

// A printer has one nozzle, so its pieces' times add up.
pub fn Bed.finish(self) -> Moment {
  claim @start < result <= @unload

  // It has no fraction of a second that a reply would hide, and is neither late nor early.
  claim result.micros() % 1_000_000 == 0
  claim result.seconds() - @start.seconds()
    == 60 * (@setup.warm_up + @pieces.sum(piece => piece.design.minutes))

  (@start + 1m * (@setup.warm_up + @pieces.sum(piece => piece.design.minutes))).round_down(1s)
}

pub fn Bed.is_unloaded(self) -> Bool { @pieces.all(piece => piece.verdict is not none) }

// Whether they differ at most in their pieces, of which they have the same number.
pub spec fn Bed.is_same_run(self, other: Bed) -> Bool {
  @id == other.id
    and @setup == other.setup
    and @start == other.start
    and @unload == other.unload
    and @pieces.size == other.pieces.size
}

// The number of pieces of one design that have this verdict.
pub spec fn Bed.tally(self, name: PartName, design_id: DesignId, verdict: Verdict?) -> Int {
  @pieces.count(
    piece => piece.name == name and piece.design_id == design_id and piece.verdict == verdict
  )
}

// Returns false if the piece already had this verdict, so that a repeat isn't counted twice.
pub fn Bed.acknowledge(edit self, index: Size, verdict: Verdict) -> Bool {
  require index < @pieces.size
  claim fails == ((old @pieces)[index].verdict is some(earlier) and earlier != verdict)
  claim if succeeds {
    result == ((old @pieces)[index].verdict is none) and @pieces[index].verdict == verdict
  }

  // Nothing else about the bed changes.
  claim @is_same_run(old self)
  claim @pieces
    == if fails {
      old @pieces
    } else {
      (old @pieces).with_item_at(index, Piece { ..(old @pieces)[index], verdict })
    }

  if @pieces[index].verdict is some(earlier) {
    if earlier != verdict { fail Rejection.settled(index + 1, earlier.name) }
    return false
  }

  @pieces[index].verdict = verdict
  true
}

// Whether it's the earlier bed with a new name on that design's pieces, and no other change.
pub spec fn Bed.has_renamed(
  self,
  earlier: Bed,
  id: DesignId,
  from: PartName,
  to: PartName,
) -> Bool {
  @is_same_run(earlier) and every index, piece in earlier.pieces {
    @pieces[index]
      == if piece.name == from and piece.design_id == id {
        Piece { ..piece, name: to }
      } else {
        piece
      }
  }
}

pub fn Bed.rename_pieces(edit self, design_id: DesignId, from: PartName, to: PartName) {
  claim @has_renamed(old self, design_id, from, to)

  for edit piece in @pieces {
    if piece.is_of(from, design_id) { piece.name = to }
  }
}

// Pieces are numbered from 1. `rest` is those that haven't been acknowledged.
pub type Selection = numbered(List<Int>) | rest

pub spec fn Selection.picks(self, index: Int, piece: Piece) -> Bool {
  match self {
    :numbered(numbers) => any number in numbers { number == index + 1 }
    :rest => piece.verdict is none
  }
}

pub spec fn Bed.has_all(self, selection: Selection) -> Bool {
  if selection is :numbered(numbers) {
    every number in numbers { 1 <= number <= @pieces.size }
  } else {
    true
  }
}

// Whether the selected pieces all exist, and none has the opposite verdict.
pub spec fn Bed.can_take(self, selection: Selection, verdict: Verdict) -> Bool {
  @has_all(selection) and every index, piece in @pieces {
    if selection.picks(index, piece) { piece.verdict is none or piece.verdict == verdict }
  }
}

// Whether it's the earlier bed with this verdict on the selected pieces, and no other change.
pub spec fn Bed.has_taken(self, earlier: Bed, selection: Selection, verdict: Verdict) -> Bool {
  @is_same_run(earlier) and every index, piece in earlier.pieces {
    @pieces[index] == if selection.picks(index, piece) { Piece { ..piece, verdict } } else { piece }
  }
}

pub fn Bed.indexes_of(self, selection: Selection) -> List<Size> {
  claim succeeds == @has_all(selection)
  claim if succeeds {
    every index in result { index < @pieces.size }
  }

  claim if succeeds {
    every index, piece in @pieces { result.has(index) == selection.picks(index, piece) }
  }

  var indexes = List<Size>()
  match selection {
    :numbered(numbers) => for number in numbers {
      if not 1 <= number <= @pieces.size { fail Rejection.missing("piece") }
      indexes.push_unique(number - 1)
    }
    :rest => for index, piece in @pieces {
      if piece.verdict is none { indexes.push(index) }
    }
  }

  indexes
}

// ## Filling a bed

// A bed that's still being filled.
pub type Draft {
  pub readonly setup: Setup,
  pub readonly start: Moment,
  pub readonly unload: Moment,
  pub readonly pieces: List<Piece> = [],
  pub readonly minutes_left: Int,  // This is negative if there's no time even to warm up.
  layout: Layout,
}
  claim @pieces.size <= max_pieces
  claim @layout.plate == @setup.plate and @layout.placed.size == @pieces.size
  claim every i, piece in @pieces { piece.rect == @layout.placed[i] }
  claim every piece in @pieces { has_size(piece.rect, piece.design.footprint) }
  claim every piece in @pieces { piece.design.material == @setup.material }
  claim @pieces.is_empty() or @minutes_left >= 0
  claim (@setup.warm_up + @pieces.sum(piece => piece.design.minutes) + @minutes_left) * 60_000_000
    <= @unload.micros() - @start.micros()
  claim (@setup.warm_up + @pieces.sum(piece => piece.design.minutes) + @minutes_left + 1)
      * 60_000_000
    > @unload.micros() - @start.micros()

// Whether a copy of the design could join these pieces, and break none of Bed's claims.
pub spec fn could_join(
  design: Design,
  pieces: [Piece],
  setup: Setup,
  start: Moment,
  unload: Moment,
) -> Bool {
  minutes = setup.warm_up + pieces.sum(piece => piece.design.minutes) + design.minutes
  design.material == setup.material
    and pieces.size < max_pieces
    and minutes * 60_000_000 <= unload.micros() - start.micros()
    and has_room(design.footprint, setup.plate, pieces.map(piece => piece.rect))
}

pub spec fn Draft.could_add(self, design: Design) -> Bool {
  could_join(design, @pieces, @setup, @start, @unload)
}

pub fn Draft.new(setup: Setup, start: Moment, unload: Moment) -> Draft {
  claim result.setup == setup and result.start == start and result.unload == unload
  claim result.pieces.is_empty()

  minutes = (unload.micros() - start.micros()).floor_div(60_000_000)
  Draft { setup, start, unload, minutes_left: minutes - setup.warm_up, layout: Layout(setup.plate) }
}

// Adds one copy of a part's current design. Returns false if it's of another material, or if there
// isn't the time or the room for it.
pub fn Draft.add(edit self, member: Member, turning: Turning) -> Bool {
  claim @setup == old @setup and @start == old @start and @unload == old @unload
  claim result == (old self).could_add(member.part.design)
  claim if not result { @pieces == old @pieces }
  claim if result {
    @minutes_left == old @minutes_left - member.part.design.minutes
  }

  claim if result {
    @pieces.last() is some(piece)
      and @pieces == old @pieces + [piece]
      and piece.is_new_copy_of(member)
  }

  design = member.part.design
  if design.material != @setup.material { return false }
  if design.minutes > @minutes_left or @pieces.size == max_pieces { return false }
  rect = @layout.place(design.footprint, turning) else return false
  @pieces.push(Piece { name: member.name, design_id: member.part.design_id, design, rect })
  @minutes_left -= design.minutes
  true
}

// Returns none if it's empty.
pub fn Draft.to_bed(self, id: BedId) -> Bed? {
  claim (result is none) == @pieces.is_empty()
  claim if result is some(bed) {
    bed.setup == @setup and bed.start == @start and bed.unload == @unload and bed.pieces == @pieces
  }

  claim if result is some(bed) { bed.id == id }

  if @pieces.is_empty() { return none }
  Bed { id, setup: @setup, start: @start, unload: @unload, pieces: @pieces }
}
