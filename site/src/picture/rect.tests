type Near = Int where -4 <= it <= 24
type Length = Int where 1 <= it <= 12
data Small { x: Near, y: Near, width: Length, height: Length }

fn Small.rect(self) -> Rect { Rect { x: @x, y: @y, width: @width, height: @height } }

test "a rectangle goes to the nearest free place of all" (wanted: Small, others: [Small]) {
  (rect, taken) = (wanted.rect(), others.map(other => other.rect()))
  var free = List<Rect>()
  for x in 0..=24 - rect.width {
    for y in 0..=18 - rect.height {
      place = Rect { ..rect, x, y }
      if not taken.any(other => other.overlaps(place)) { free.push(place) }
    }
  }

  moved = rect.moved_clear(taken, 24, 18)
  if free.is_empty() {
    expect moved.x == rect.x.clamp(0, 24 - rect.width)
    expect moved.y == rect.y.clamp(0, 18 - rect.height)
  } else {
    expect free.has(moved)
    expect free.all(place => rect.distance_squared(place) >= rect.distance_squared(moved))
  }
}
