// Two slow ways to measure a herd, to check survey.stet against. They call nothing of its own.
import math { pi }
import ../point { Point, point }
import ../zebra/body { Body }
import ./pose { Pose }
import ./seam { Seam, Stitch, Stripe }
import ./verdict { Cover, Sighting }

fn is_nearer(poses: [Pose], zebra: Size, other: Size) -> Bool {
  (poses[zebra].y, zebra) > (poses[other].y, other)
}

// The zebra that would show at a place, if `removed` weren't there.
fn showing(place: Point, bodies: [Body], poses: [Pose], removed: Size? = none) -> Size? {
  var nearest: Size? = none
  for zebra, pose in poses {
    if zebra == removed or bodies[zebra].depth.at(pose.frame().to_body(place)) <= 0.0 { continue }
    if nearest is some(other) and is_nearer(poses, other, zebra) { continue }
    nearest = zebra
  }

  nearest
}

fn stripe_at(place: Point, body: Body, pose: Pose) -> Stripe {
  on_body = pose.frame().to_body(place)
  grain = body.stripes.grain(on_body)
  own_heading = grain.y.atan2(grain.x).to_degrees()
  heading = F64(pose.tilt) + (if pose.is_flipped { -own_heading } else { own_heading })
  Stripe {
    is_dark: body.stripes.at(on_body) > 0.0,
    heading: heading.round().to_int_clamped().floor_mod(180),
  }
}

// Asks about every zebra at every stitch and every sample, however far away it is. The seams are in
// the order of their zebras' numbers.
pub fn look_everywhere(bodies: [Body], poses: [Pose]) -> Sighting {
  var covers = List<Cover>(), seams = List<Seam>()
  for front, pose in poses {
    (body, frame) = (bodies[front], pose.frame())
    hidden = body.samples.count(sample => {
      showing(frame.to_plain(sample), bodies, poses, removed: front) is some(other)
        and is_nearer(poses, other, front)
    })

    covers.push(Cover { hidden, total: body.samples.size })

    var own = List.filled_by(poses.size, behind => Seam { front, behind, stitches: [] })
    for points in body.outline {
      for i in 0..points.size {
        (start, end) = (frame.to_plain(points[i]), frame.to_plain(points[(i + 1) % points.size]))
        middle = start.mix(end, 0.5)
        behind = showing(middle, bodies, poses, removed: front) else continue
        if is_nearer(poses, behind, front) { continue }
        own[behind].stitches.push(Stitch {
          start,
          end,
          front: stripe_at(middle, body, pose),
          behind: stripe_at(middle, bodies[behind], poses[behind]),
        })
      }
    }

    seams.append(own.filter(seam => not seam.stitches.is_empty()))
  }

  Sighting { covers, seams }
}

// A boundary's length in the plain's units, and how much of that has stripes that run on.
pub data Border { length: F64 = 0.0, matching: F64 = 0.0 }

// `borders` goes by the pair of zebras, with the nearer first.
pub data Reading { hidden_percents: List<F64>, borders: Map<(Size, Size), Border> }

fn on_body(place: Point, pose: Pose) -> Point {
  (x, y, angle) = (place.x - F64(pose.x), place.y - F64(pose.y), F64(pose.tilt).to_radians())
  forward = x * angle.cos() + y * angle.sin()
  point(if pose.is_flipped { -forward } else { forward }, y * angle.cos() - x * angle.sin())
}

// The way, in degrees on the plain, along which a coat's shade changes least.
fn smoothest_way(place: Point, body: Body, pose: Pose) -> Int {
  List.filled_by(36, i => 5 * i).min_by(degrees => {
    step = point(F64(degrees).to_radians().cos(), F64(degrees).to_radians().sin())
    var change = 0.0
    for (x, y) in [(-2.0, -2.0), (2.0, -2.0), (0.0, 0.0), (-2.0, 2.0), (2.0, 2.0)] {
      near = place + point(x, y)
      ahead = body.stripes.at(on_body(near + step, pose))
      change += (ahead - body.stripes.at(on_body(near - step, pose))).powi(2)
    }

    (change * 1e9).to_int_clamped()
  }) else 0
}

fn runs_on(place: Point, bodies: [Body], poses: [Pose], pair: [Size]) -> Bool {
  darks = pair.map(zebra => bodies[zebra].stripes.at(on_body(place, poses[zebra])) > 0.0)
  ways = pair.map(zebra => smoothest_way(place, bodies[zebra], poses[zebra]))
  darks[0] == darks[1] and not (35 < (ways[0] - ways[1]).abs() < 145)
}

// Paints the herd a pixel to the unit, and measures the picture. It uses no outline, sample, grain
// or frame, so it checks those too, but it's only near to the true figures.
pub fn read_picture(bodies: [Body], poses: [Pose], width: Size, height: Size) -> Reading {
  var picture: List<Size?> = List.filled(width * height, none), areas = List.filled(poses.size, 0)
  for zebra, pose in poses {
    for y in max(pose.y - 160, 0)..min(pose.y + 160, height) {
      for x in max(pose.x - 160, 0)..min(pose.x + 160, width) {
        if bodies[zebra].depth.at(on_body(point(F64(x), F64(y)), pose)) <= 0.0 { continue }
        areas[zebra] += 1
        if picture[y * width + x] is some(other) and is_nearer(poses, other, zebra) { continue }
        picture[y * width + x] = zebra
      }
    }
  }

  // By Crofton's formula, a line's length follows from how many rows, columns and diagonals cross
  // it.
  var borders = Map<(Size, Size), Border>()
  for (dx, dy) in [(1, 0), (0, 1), (1, 1), (-1, 1)] {
    share = pi / 8.0 / point(F64(dx), F64(dy)).length()
    for y in 0..height - 1 {
      for x in 1..width - 1 {
        here = picture[y * width + x] else continue
        there = picture[(y + dy) * width + x + dx] else continue
        if here == there { continue }
        pair = if is_nearer(poses, here, there) { (here, there) } else { (there, here) }
        edit border = borders.get_or_insert(pair, Border {})
        border.length += share
        middle = point(F64(x) + F64(dx) / 2.0, F64(y) + F64(dy) / 2.0)
        if runs_on(middle, bodies, poses, [here, there]) { border.matching += share }
      }
    }
  }

  hidden_percents = List.filled_by(poses.size, zebra => {
    100.0 - 100.0 * F64(picture.count(shown => shown == zebra)) / F64(areas[zebra])
  })

  Reading { hidden_percents, borders }
}
