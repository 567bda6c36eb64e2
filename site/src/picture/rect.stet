// Rectangles on a canvas, and how to find room for one.
import json { Json }
import ../point { Point, point }

// In pixels, from the picture's top left corner.
pub data Rect { x: Int, y: Int, width: Size, height: Size }
pub Rect is Json

pub fn Rect.around(middle: Point, width: Size, height: Size) -> Rect {
  corner = middle - point(F64(width), F64(height)) / 2.0
  Rect { x: corner.x.round().to_int_clamped(), y: corner.y.round().to_int_clamped(), width, height }
}

pub fn Rect.middle(self) -> Point {
  point(F64(@x) + F64(@width) / 2.0, F64(@y) + F64(@height) / 2.0)
}

pub fn Rect.grown(self, margin: Size) -> Rect {
  Rect { x: @x - margin, y: @y - margin, width: @width + 2 * margin, height: @height + 2 * margin }
}

// Upright strips of this width, which cover each outline's points and what lies between those in a
// strip. Strips that overlap are joined, since a heap would have too many to search among.
pub fn strips_over(outlines: [List<Point>], width: Size) -> List<Rect> {
  var strips = List<Rect>()
  for points in outlines {
    var spans = Map<Int, (Int, Int)>()
    for place in points {
      (x, y) = (place.x.floor().to_int_clamped(), place.y.floor().to_int_clamped())
      edit span = spans.get_or_insert(x - x.floor_mod(width), (y, y))
      span = (min(span.0, y), max(span.1, y))
    }

    for x, (top, bottom) in spans {
      strips.push(Rect { x, y: top, width, height: bottom - top + 1 })
    }
  }

  var joined = List<Rect>()
  for strip in strips.sorted_by(it => (it.x, it.y)) {
    if edit joined.last() is some(above) and above.overlaps(strip) {
      above.height = max(above.height, strip.y + strip.height - above.y)
    } else {
      joined.push(strip)
    }
  }

  joined
}

fn Rect.overlaps(self, other: Rect) -> Bool {
  @x < other.x + other.width
    and other.x < @x + @width
    and @y < other.y + other.height
    and other.y < @y + @height
}

// Whether a rectangle of this one's size would touch none of those that are taken, if it were here.
spec fn is_clear(rect: Rect, x: Int, y: Int, taken: [Rect]) -> Bool {
  every other in taken {
    x + rect.width <= other.x
      or other.x + other.width <= x
      or y + rect.height <= other.y
      or other.y + other.height <= y
  }
}

// Moves a rectangle as little as it takes to be inside a picture of this size, and clear of those
// that are taken. If there's no such place, it's only moved inside.
pub fn Rect.moved_clear(self, taken: [Rect], width: Size, height: Size) -> Rect {
  claim result.width == @width and result.height == @height
  claim if @width <= width { 0 <= result.x <= width - @width }
  claim if @height <= height { 0 <= result.y <= height - @height }
  claim every x in 0..=width - @width {
    every y in 0..=height - @height {
      if is_clear(self, x, y, taken) { is_clear(self, result.x, result.y, taken) }
    }
  }

  across = stops(@x, @width, width, taken.map(it => (it.x, it.width)))
  down = stops(@y, @height, height, taken.map(it => (it.y, it.height)))
  var nearest: Rect? = none
  for column, x in across {
    invariant if nearest is none {
      every left in across[..column] {
        every y in down { not is_clear(self, left, y, taken) }
      }
    }

    for row, y in down {
      invariant if nearest is none {
        every left in across[..column] {
          every top in down { not is_clear(self, left, top, taken) }
        } and every top in down[..row] { not is_clear(self, x, top, taken) }
      }

      place = Rect { ..self, x, y }
      if nearest is some(best) and @distance_squared(best) <= @distance_squared(place) { continue }
      if not taken.any(other => other.overlaps(place)) { nearest = place }
    }
  }

  nearest else Rect { ..self, x: across[0], y: down[0] }
}

// As moved_clear, but it also keeps off those that are `shunned`, if there's any room for that.
pub fn Rect.moved_off(self, taken: [Rect], shunned: [Rect], width: Size, height: Size) -> Rect {
  claim result.width == @width and result.height == @height
  claim if @width <= width { 0 <= result.x <= width - @width }
  claim if @height <= height { 0 <= result.y <= height - @height }
  claim every x in 0..=width - @width {
    every y in 0..=height - @height {
      if is_clear(self, x, y, taken) {
        is_clear(self, result.x, result.y, taken)
          and if is_clear(self, x, y, shunned) { is_clear(self, result.x, result.y, shunned) }
      }
    }
  }

  both = taken + shunned
  free = @moved_clear(both, width, height)
  if both.any(other => other.overlaps(free)) { @moved_clear(taken, width, height) } else { free }
}

fn Rect.distance_squared(self, other: Rect) -> Int { (@x - other.x).pow(2) + (@y - other.y).pow(2) }

// Along one side, the places that are worth trying for something of this length. The first is the
// nearest to the one that's wanted, and the rest put it against an edge, or against a stretch
// that's taken.
fn stops(wanted: Int, length: Size, side: Size, taken: [(Int, Size)]) -> List<Int> {
  claim result.size > 0 and every stop in result { 0 <= stop <= max(side - length, 0) }
  claim every at in 0..=side - length {
    any stop in result { slides_back(at, stop, taken) }
  }

  last = max(side - length, 0)
  var found: List<Int> = [wanted.clamp(0, last), 0]
  for done, (start, size) in taken {
    invariant every at in 0..=last {
      any stop in found { slides_back(at, stop, taken[..done]) }
    }

    if 0 <= start + size <= last { found.push(start + size) }
    if 0 <= start - length <= last { found.push(start - length) }
  }

  found
}

// Whether something can slide back from `at` to `stop` without running into any of these stretches.
spec fn slides_back(at: Int, stop: Int, taken: [(Int, Size)]) -> Bool {
  stop <= at and every stretch in taken { not stop < stretch.0 + stretch.1 <= at }
}
