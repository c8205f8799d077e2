// Packs rectangles onto a plate by the "maximal rectangles" method. A layout keeps a list of every
// largest empty rectangle, and those may overlap. A piece goes in a corner of the one that it fits
// most snugly, and each one that it touches is replaced by the strips that are left around it.
//
// A forecast can try millions of pieces. So the two loops over every space are kept small, and
// tests that are hard to predict use `&` and `|`.
import ./geometry {
  are_apart, Distance, Footprint, has_size, is_within_margins, Length, Plate, Rect,
}

pub type Layout { pub readonly plate: Plate, pub readonly placed: List<Rect>, spaces: List<Rect> }
  claim every rect in @placed { is_within_margins(rect, @plate) }
  claim every i in 0..@placed.size {
    every j in 0..i { are_apart(@placed[i], @placed[j], @plate.gap) }
  }
  claim every space in @spaces { is_free(space, @plate, @placed) }
  claim every spot: Rect {
    if is_free(spot, @plate, @placed) { is_covered(spot, @spaces) }
  }

spec fn is_covered(spot: Rect, spaces: [Rect]) -> Bool {
  any space in spaces { contains(space, spot) }
}

// Whether a piece of this size could go anywhere at all, either way round.
pub spec fn has_room(size: Footprint, plate: Plate, placed: [Rect]) -> Bool {
  any spot: Rect { has_size(spot, size) and is_free(spot, plate, placed) }
}

spec fn is_free(space: Rect, plate: Plate, placed: [Rect]) -> Bool {
  is_within_margins(space, plate) and every rect in placed { are_apart(space, rect, plate.gap) }
}

pub fn Layout.new(plate: Plate) -> Layout {
  claim result.plate == plate and result.placed.is_empty()

  var spaces = List<Rect>()
  (right, back) = (plate.size.width - plate.margin, plate.size.depth - plate.margin)
  if plate.margin < right and plate.margin < back {
    spaces.push(Rect { left: plate.margin, right, front: plate.margin, back })
  }

  Layout { plate, placed: [], spaces }
}

// Which way round to put a piece that fits both ways.
pub type Turning =
  | snug  // Whichever is the closer fit.
  | wide  // Its longer side runs from left to right.
  | deep  // Its longer side runs from front to back.

fn Turning.avoids(self, way: Footprint) -> Bool {
  match self {
    :snug => false
    :wide => way.width < way.depth
    :deep => way.depth < way.width
  }
}

// Pieces of one size in plain rows and columns. On an empty plate, `place` with this turning fills
// every one of their spots before it puts a piece the other way round.
pub data Rows { turning: Turning, count: Int }

pub fn fullest_rows(size: Footprint, plate: Plate) -> Rows {
  way = if size.width < size.depth { size.turned() } else { size }
  (wide, deep) = (count_in_rows(way, plate), count_in_rows(way.turned(), plate))
  Rows { turning: if wide < deep { :deep } else { :wide }, count: max(wide, deep) }
}

fn count_in_rows(way: Footprint, plate: Plate) -> Int {
  count_along(plate.size.width, way.width, plate) * count_along(plate.size.depth, way.depth, plate)
}

// The last piece in a line needs no gap after it.
fn count_along(edge: Length, side: Length, plate: Plate) -> Int {
  max(edge - 2 * plate.margin + plate.gap, 0) / (side + plate.gap)
}

// Adds a piece, which may be turned by 90 degrees. Returns none if there's no room.
pub fn Layout.place(edit self, size: Footprint, turning: Turning = :snug) -> Rect? {
  claim @plate == old @plate
  claim (result is not none) == has_room(size, @plate, old @placed)
  claim match result {
    some(rect) => has_size(rect, size) and @placed == old @placed + [rect]
    none => @placed == old @placed
  }

  rect = try @best_spot(size, turning)
  cut_out(edit @spaces, rect, @plate.gap)
  @placed.push(rect)
  rect
}

fn Layout.best_spot(self, size: Footprint, turning: Turning) -> Rect? {
  claim if result is some(rect) { has_size(rect, size) and is_free(rect, @plate, @placed) }
  claim if result is none {
    every space in @spaces { is_too_small(space, size) }
  }

  var best: Rect? = none, least_cost = (false, 0, 0)
  candidates = without_slivers(@spaces, min(size.width, size.depth))
  for done, space in candidates {
    invariant if best is none {
      every tried in candidates[..done] { is_too_small(tried, size) }
    }

    for way in [size, size.turned()] {
      spare_width = space.right - space.left - way.width
      spare_depth = space.back - space.front - way.depth
      if spare_width < 0 or spare_depth < 0 { continue }

      cost = (turning.avoids(way), min(spare_width, spare_depth), max(spare_width, spare_depth))
      if best is none or cost < least_cost {
        best = Rect { ..space, right: space.left + way.width, back: space.front + way.depth }
        least_cost = cost
      }
    }
  }

  best
}

// Leaves out the spaces that are narrower than `side`, which on a crowded plate is most of them.
fn without_slivers(spaces: [Rect], side: Int) -> List<Rect> {
  claim every space in result { spaces.has(space) }
  claim every space in spaces { short_side(space) < side or result.has(space) }

  var kept = short_list()
  for space in spaces {
    if short_side(space) >= side { kept.push(space) }
  }

  kept
}

fn short_side(space: Rect) -> Int { min(space.right - space.left, space.back - space.front) }

spec fn is_too_small(space: Rect, size: Footprint) -> Bool {
  (width, depth) = (space.right - space.left, space.back - space.front)
  (width < size.width or depth < size.depth) and (width < size.depth or depth < size.width)
}

// Leaves the largest rectangles that are still empty once `taken` is filled.
fn cut_out(edit spaces: List<Rect>, taken: Rect, gap: Distance) {
  claim every left_over in spaces {
    are_apart(left_over, taken, gap) and any space in old spaces { contains(space, left_over) }
  }

  claim every spot: Rect {
    if is_covered(spot, old spaces) and are_apart(spot, taken, gap) { is_covered(spot, spaces) }
  }

  var neighbors = short_list(), strips = short_list()
  near = remove_touched(edit spaces, taken, gap)
  for done, space in near {
    invariant every neighbor in neighbors { spaces.has(neighbor) }
    invariant every spot: Rect {
      if is_covered(spot, near[..done]) and are_apart(spot, taken, gap) {
        is_covered(spot, spaces) or is_covered(spot, strips)
      }
    }

    if is_clear_of(space, taken, gap) {
      neighbors.push(space)
      continue
    }

    add_largest(edit strips, strips_around(space, taken, gap))
  }

  prove every spot: Rect {
    if is_covered(spot, old spaces) and are_apart(spot, taken, gap) {
      is_covered(spot, spaces) or is_covered(spot, strips)
    }
  }

  // Each strip is just a gap from the piece, so no space that's further away can contain one.
  strips.retain(strip => not neighbors.any(space => contains(space, strip)))
  spaces.extend(strips)
}

// Removes the spaces that aren't clear of `taken`. Returns them, and those that are only just
// clear.
fn remove_touched(edit spaces: List<Rect>, taken: Rect, gap: Distance) -> List<Rect> {
  claim every space in spaces { (old spaces).has(space) and is_clear_of(space, taken, gap) }
  claim every space in result { (old spaces).has(space) }
  claim every space in old spaces {
    if is_clear_of(space, taken, gap) { spaces.has(space) } else { result.has(space) }
  }

  var near = short_list()
  (left, right) = (taken.left - gap, taken.right + gap)
  (front, back) = (taken.front - gap, taken.back + gap)
  spaces.retain(space => {
    if (space.left > right) | (space.right < left) | (space.front > back) | (space.back < front) {
      return true
    }

    near.push(space)
    is_clear_of(space, taken, gap)
  })

  near
}

// An empty list that seldom has to grow.
fn short_list() -> List<Rect> {
  var list = List<Rect>()
  list.reserve(32)
  list
}

// Adds the new strips, and keeps only those that aren't inside another.
fn add_largest(edit strips: List<Rect>, new_strips: [Rect]) {
  claim every strip in strips { (old strips).has(strip) or new_strips.has(strip) }
  claim every spot: Rect {
    if is_covered(spot, old strips) or is_covered(spot, new_strips) { is_covered(spot, strips) }
  }

  for strip in new_strips {
    if strips.any(other => contains(other, strip)) { continue }
    strips.retain(other => not contains(strip, other))
    strips.push(strip)
  }
}

// Returns the parts of a space that lie beyond each side of a rectangle which reaches into it.
fn strips_around(space: Rect, taken: Rect, gap: Distance) -> List<Rect> {
  require not is_clear_of(space, taken, gap)
  claim every strip in result { contains(space, strip) and are_apart(strip, taken, gap) }
  claim every spot: Rect {
    if contains(space, spot) and are_apart(spot, taken, gap) { is_covered(spot, result) }
  }

  var strips = List<Rect>()
  if space.left < taken.left - gap { strips.push(Rect { ..space, right: taken.left - gap }) }
  if taken.right + gap < space.right { strips.push(Rect { ..space, left: taken.right + gap }) }
  if space.front < taken.front - gap { strips.push(Rect { ..space, back: taken.front - gap }) }
  if taken.back + gap < space.back { strips.push(Rect { ..space, front: taken.back + gap }) }
  strips
}

fn is_clear_of(space: Rect, taken: Rect, gap: Distance) -> Bool {
  max(space.left - taken.right, taken.left - space.right) >= gap
    or max(space.front - taken.back, taken.front - space.back) >= gap
}

fn contains(outer: Rect, inner: Rect) -> Bool {
  (outer.left <= inner.left)
    & (inner.right <= outer.right)
    & (outer.front <= inner.front)
    & (inner.back <= outer.back)
}
