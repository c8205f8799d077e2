// Sizes and positions on a printer's bed, in whole millimeters.

pub const max_length = 10_000

pub type Length = Int where 1 <= it <= max_length

// Width runs from left to right, and depth from front to back.
pub data Footprint { width: Length, depth: Length }

pub type Distance = Int where 0 <= it <= max_length

// A printer's build plate. Nothing is printed within `margin` of an edge, or within `gap` of
// another piece.
pub data Plate { size: Footprint, margin: Distance, gap: Distance }

// The edges are measured from the plate's front left corner.
pub data Rect { left: Distance, right: Distance, front: Distance, back: Distance }
  where left < right and front < back

pub fn Footprint.turned(self) -> Footprint { Footprint { width: @depth, depth: @width } }
pub fn Footprint.area(self) -> Int { @width * @depth }

pub fn Rect.size(self) -> Footprint { Footprint { width: @right - @left, depth: @back - @front } }

// ## The terms that the claims are stated in

pub spec fn is_within_margins(rect: Rect, plate: Plate) -> Bool {
  plate.margin <= rect.left
    and rect.right <= plate.size.width - plate.margin
    and plate.margin <= rect.front
    and rect.back <= plate.size.depth - plate.margin
}

pub spec fn are_apart(a: Rect, b: Rect, gap: Int) -> Bool {
  a.right + gap <= b.left
    or b.right + gap <= a.left
    or a.back + gap <= b.front
    or b.back + gap <= a.front
}

// Whether the rectangle is exactly that size, either way round.
pub spec fn has_size(rect: Rect, size: Footprint) -> Bool {
  (width, depth) = (rect.right - rect.left, rect.back - rect.front)
  (width == size.width and depth == size.depth) or (width == size.depth and depth == size.width)
}
