test "a field is read between its nodes, and is negative far away" {
  ramp = Field.of(place => place.x + 10.0 * place.y)
  expect (ramp.at(point(3.5, -0.5)) + 1.5).abs() < 0.001
  expect ramp.at(point(500.0, 0.0)) < 0.0
}

test "the grain runs along the stripes, on a ridge as well as on a slope" {
  stripes = Field.of(place => ((place.x + place.y) / 4.0).cos())
  for x in 0..20 {
    grain = stripes.grain(point(F64(x), 0.0))
    expect grain.dot(point(1.0, 1.0)).abs() < 0.05
  }
}
