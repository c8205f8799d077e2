import random

fn footprint(width: geometry.Length, depth: geometry.Length) -> Footprint {
  Footprint { width, depth }
}

fn count_that_fit(plate: Plate, size: Footprint) -> Int {
  var layout = Layout(plate)
  while layout.place(size) is not none {}
  layout.placed.size
}

test "pieces may touch the margins, and be exactly a gap apart" {
  expect count_that_fit(Plate { size: footprint(220, 220), margin: 5, gap: 0 }, footprint(70, 70))
    == 9
  expect count_that_fit(Plate { size: footprint(220, 220), margin: 5, gap: 3 }, footprint(68, 68))
    == 9
  expect count_that_fit(Plate { size: footprint(220, 219), margin: 5, gap: 3 }, footprint(68, 68))
    == 6
}

test "a piece is turned if it only fits that way" {
  var layout = Layout(Plate { size: footprint(250, 210), margin: 5, gap: 3 })
  expect layout.place(footprint(20, 240)) == Rect { left: 5, right: 245, front: 5, back: 25 }
}

test "margins that meet leave no room" {
  plate = Plate { size: footprint(100, 200), margin: each(50, 51, 10_000), gap: 0 }
  expect count_that_fit(plate, footprint(1, 1)) == 0
}

type Side = Int where 1 <= it <= 7
type Spacing = Int where 0 <= it <= 2

// Whether each square millimeter is inside the margins, and a gap away from every piece.
fn is_empty_at(plate: Plate, placed: [Rect], left: Int, front: Int, size: Footprint) -> Bool {
  for x in left..left + size.width {
    for y in front..front + size.depth {
      if x < plate.margin or x >= plate.size.width - plate.margin { return false }
      if y < plate.margin or y >= plate.size.depth - plate.margin { return false }
      for rect in placed {
        is_near_x = rect.left - plate.gap <= x < rect.right + plate.gap
        if is_near_x and rect.front - plate.gap <= y < rect.back + plate.gap { return false }
      }
    }
  }

  true
}

test "a piece goes on empty plate, and is refused only if it fits nowhere" (
  margin: Spacing,
  gap: Spacing,
  sides: List<(Side, Side)>,
) {
  plate = Plate { size: footprint(16, 13), margin, gap }
  var layout = Layout(plate)
  for (width, depth) in sides {
    before = layout.placed
    if layout.place(footprint(width, depth)) is some(rect) {
      expect is_empty_at(plate, before, rect.left, rect.front, rect.size())
      continue
    }

    for x in 0..16 {
      for y in 0..13 {
        expect not is_empty_at(plate, before, x, y, footprint(width, depth))
        expect not is_empty_at(plate, before, x, y, footprint(depth, width))
      }
    }
  }
}

// ## Against the plain method, which looks at every space each time

fn plain_best_spot(spaces: [Rect], size: Footprint, turning: Turning) -> Rect? {
  var best: Rect? = none, least_cost = (false, 0, 0)
  for space in spaces {
    for way in [size, size.turned()] {
      spare_width = space.right - space.left - way.width
      spare_depth = space.back - space.front - way.depth
      if spare_width < 0 or spare_depth < 0 { continue }

      cost = (turning.avoids(way), min(spare_width, spare_depth), max(spare_width, spare_depth))
      if best is none or cost < least_cost {
        best = Rect { ..space, right: space.left + way.width, back: space.front + way.depth }
        least_cost = cost
      }
    }
  }

  best
}

fn plain_spaces_around(spaces: [Rect], taken: Rect, gap: Distance) -> List<Rect> {
  var untouched = List<Rect>(), strips = List<Rect>()
  for space in spaces {
    if is_clear_of(space, taken, gap) {
      untouched.push(space)
      continue
    }

    add_largest(edit strips, strips_around(space, taken, gap))
  }

  strips.retain(strip => not untouched.any(space => contains(space, strip)))
  untouched + strips
}

test "each piece goes just where the plain method puts it" (
  seed: u64,
  gap: Spacing,
  turning: Turning,
) {
  var layout = Layout(Plate { size: footprint(150, 120), margin: 2, gap }), rng = random.new(seed)
  for _ in 0..200 {
    size = footprint(1 + rng.below(20), 1 + rng.below(20))
    before = layout.spaces
    spot = layout.place(size, turning)
    expect spot == plain_best_spot(before, size, turning)
    if spot is some(rect) {
      expect layout.spaces == plain_spaces_around(before, rect, gap)
    }
  }
}
