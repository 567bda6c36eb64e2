type Near = Int where -4 <= it <= 24
type Length = Int where 1 <= it <= 12
data Small { x: Near, y: Near, width: Length, height: Length }

fn Small.rect(self) -> Rect { Rect { x: @x, y: @y, width: @width, height: @height } }

test "a rectangle goes to the nearest free place of all" (wanted: Small, others: [Small]) {
  (rect, taken) = (wanted.rect(), others.map(other => other.rect()))
  var free = List<Rect>()
  for x in 0..=24 - rect.width {
    for y in 0..=18 - rect.height {
      place = Rect { ..rect, x, y }
      if not taken.any(other => other.overlaps(place)) { free.push(place) }
    }
  }

  moved = rect.moved_clear(taken, 24, 18)
  if free.is_empty() {
    expect moved.x == rect.x.clamp(0, 24 - rect.width)
    expect moved.y == rect.y.clamp(0, 18 - rect.height)
  } else {
    expect free.has(moved)
    expect free.all(place => rect.distance_squared(place) >= rect.distance_squared(moved))
  }
}

test "a rectangle keeps off what it shuns if it can, and clear of what's taken regardless" {
  rect = Rect { x: 4, y: 0, width: 4, height: 4 }
  (taken, left) = (Rect { ..rect, x: 5 }, Rect { ..rect, x: 0 })
  expect rect.moved_off([taken], [left], 13, 4).x == 9
  expect rect.moved_off([taken], [left], 12, 4).x == 1
}

test "strips cover every point, and there are no more than were asked for" (places: [(i8, i8)]) {
  points = places.map(((x, y)) => point(F64(x) + 0.5, F64(y) + 0.5))
  strips = strips_over(points, 5)
  expect strips.size <= 5
  for place in points {
    expect strips.any(strip => strip.overlaps(Rect.around(place, 1, 1)))
  }
}
