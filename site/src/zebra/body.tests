import random

fn body_from(seed: Int) -> Body {
  var rng = random.new(seed)
  Body(edit rng)
}

test "a body is in one piece, within reach of its middle, and about half dark" {
  for seed in 0..40 {
    body = body_from(seed)
    expect body.outline.count(points => points.size > 100) == 1
    expect body.outline.all(points => points.all(place => place.length() <= F64(reach)))

    dark = body.samples.count(place => body.stripes.at(place) > 0.0)
    expect 40 < 100 * dark / body.samples.size < 60
  }
}

test "stripes stand upright on the flank" {
  for seed in 0..10 {
    body = body_from(seed)
    expect body.stripes.grain(point(-4.0, -5.0)).y.abs() > 0.8
  }
}

test "a seed always gives the same coat, and another seed gives another" {
  expect body_from(1) == body_from(1)
  expect body_from(1).stripes != body_from(2).stripes
}
