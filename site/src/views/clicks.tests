import ../point { point }

// Each press strays this many pixels, and comes back. The pointer wanders off between them.
fn can_be_double(strays: [F64]) -> Bool {
  var clicks = Clicks()
  for stray in strays {
    clicks.press(point(100.0, 100.0))
    for x in [100.0 + stray, 100.0] { clicks.move_to(point(x, 100.0)) }
    clicks.release()
    clicks.move_to(point(0.0, 0.0))
  }

  clicks.can_be_double()
}

test can_be_double {
  [0.0]           => false
  [5.0, -5.0]     => true
  [5.5, 0.0]      => false
  [0.0, 5.5]      => false
  [0.0, 9.0, 0.0] => false
  [9.0, 0.0, 0.0] => true
}
