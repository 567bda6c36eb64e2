fn is_near(a: Point, b: Point) -> Bool { (a - b).length() < 0.01 }

test "a flipped zebra faces left, and a tilt turns it clockwise either way" {
  nose = point(100.0, 0.0)
  pose = Pose { x: 300, y: 200, tilt: 30 }
  expect is_near(pose.frame().to_plain(nose), point(386.6, 250.0))
  expect is_near(Pose { ..pose, is_flipped: true }.frame().to_plain(nose), point(213.4, 150.0))
  expect is_near(pose.flipped().frame().to_plain(nose), point(213.4, 250.0))
}

test "a place on the body is found again from the plain" (pose: Pose, x: i8, y: i8) {
  place = point(F64(x), F64(y))
  expect is_near(pose.frame().to_body(pose.frame().to_plain(place)), place)
}

test "a carried zebra slides, tilts and flips with its carrier" {
  carrier = Pose { x: 300, y: 200 }
  rider = Pose { x: 400, y: 200, tilt: 10 }
  expect rider.carried(carrier, Pose { x: 310, y: 190 }) == Pose { x: 410, y: 190, tilt: 10 }
  expect rider.carried(carrier, carrier.tilted_to(30)) == Pose { x: 387, y: 250, tilt: 40 }
  expect rider.carried(carrier, carrier.tilted_to(31)) is none
  expect rider.carried(carrier, carrier.flipped())
    == Pose { x: 200, y: 200, tilt: -10, is_flipped: true }
}

test "the lower zebra is in front, and of two that are level, the later one" {
  poses = [Pose { x: 0, y: 300 }, Pose { x: 0, y: 200 }, Pose { x: 0, y: 300 }]
  expect back_to_front(poses) == [1, 0, 2]
}

test "a zebra stops at the edge of the plain" {
  plain = Plain { width: 600, height: 400 }
  expect plain.slide(Pose { x: 300, y: 200 }, -50, 999) == Pose { x: 140, y: 260 }
}
