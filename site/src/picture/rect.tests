type Near = Int where -4 <= it <= 24
type Length = Int where 1 <= it <= 12
data Small { x: Near, y: Near, width: Length, height: Length }

fn Small.rect(self) -> Rect { Rect { x: @x, y: @y, width: @width, height: @height } }

test "a rectangle goes to the nearest free place of all" (wanted: Small, others: [Small]) {
  (rect, taken) = (wanted.rect(), others.map(other => other.rect()))
  var free = List<Rect>()
  for x in 0..=24 - rect.width {
    for y in 0..=18 - rect.height {
      place = Rect { ..rect, x, y }
      if not taken.any(other => other.overlaps(place)) { free.push(place) }
    }
  }

  moved = rect.moved_clear(taken, 24, 18)
  if free.is_empty() {
    expect moved.x == rect.x.clamp(0, 24 - rect.width)
    expect moved.y == rect.y.clamp(0, 18 - rect.height)
  } else {
    expect free.has(moved)
    expect free.all(place => rect.distance_squared(place) >= rect.distance_squared(moved))
  }
}

test "a rectangle keeps off what it shuns if it can, and clear of what's taken regardless" {
  rect = Rect { x: 4, y: 0, width: 4, height: 4 }
  (taken, left) = (Rect { ..rect, x: 5 }, Rect { ..rect, x: 0 })
  expect rect.moved_off([taken], [left], 13, 4).x == 9
  expect rect.moved_off([taken], [left], 12, 4).x == 1
}

test "strips cover every point of every outline, and never overlap" (shapes: [List<(i8, i8)>]) {
  outlines = shapes.map(shape => shape.map(((x, y)) => point(F64(x) + 0.5, F64(y) + 0.5)))
  strips = strips_over(outlines, 40)
  for strip in strips { expect strips.count(other => other.overlaps(strip)) == 1 }
  for place in outlines.flat_map(points => points) {
    expect strips.any(strip => strip.overlaps(Rect.around(place, 1, 1)))
  }
}

test "strips cover the inside of an outline, but not the ground between two" {
  outlines = [(0.0, 9.0), (5.0, 12.0), (40.0, 49.0)].map(
    ((top, bottom)) => List.filled_by(2, i => point(13.0, [top, bottom][i]))
  )
  expect strips_over(outlines, 10)
    == [Rect { x: 10, y: 0, width: 10, height: 13 }, Rect { x: 10, y: 40, width: 10, height: 10 }]
}
