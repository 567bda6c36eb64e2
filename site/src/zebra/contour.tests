import ../point { point }

test "a ring has an outer edge and an inner one" {
  loops = trace(Field.of(place => 10.0 - (place.length() - 50.0).abs()))
  expect loops.size == 2
  expect loops[0].all(place => (place.length() - 60.0).abs() < 0.1)
  expect loops[1].all(place => (place.length() - 40.0).abs() < 0.1)
}

test "a field that's positive everywhere is closed at its border, and an empty one has no edge" {
  expect trace(Field.of(_ => 1.0)).size == 1
  expect trace(Field.of(_ => -1.0)).is_empty()
}

test "a square of side 30 has 40 points that are 3 apart" {
  corners = [point(0.0, 0.0), point(30.0, 0.0), point(30.0, 30.0), point(0.0, 30.0)]
  spaced = evenly_spaced(corners, 3.0)
  expect spaced.size == 40
  expect (spaced[11] - point(30.0, 3.0)).length() < 0.001
}
