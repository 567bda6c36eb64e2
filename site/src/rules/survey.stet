// Measures a herd: which boundaries can be seen, what meets along them, and what's hidden.
import ../point { Point }
import ../zebra/body { Body }
import ./pose { Frame, Pose, back_to_front, is_in_front, reach }
import ./seam { Seam, Stitch, Stripe }
import ./verdict { Cover, Sighting }

data Standing { zebra: Size, frame: Frame }

// Each body stands in the pose that has the same position in its list.
pub fn look(bodies: [Body], poses: [Pose]) -> Sighting {
  require poses.size <= bodies.size

  // Each zebra has its own cover, which is a share of the whole of its own body.
  claim result.covers.size == poses.size
  claim every zebra, cover in result.covers { is_share_of(cover, bodies[zebra]) }

  // A seam belongs to two zebras, the lower of them in front, and no pair has a second one. So a
  // good part of a boundary can't merge them by being judged apart from the rest.
  claim every seam in result.seams {
    is_in_front(poses, seam.front, seam.behind) and not seam.stitches.is_empty()
  }

  claim has_each_pair_once(result.seams)

  herd = nearest_first(poses)
  var covers = List.filled(poses.size, Cover { hidden: 0, total: 0 }), seams = List<Seam>()
  for rank, one in herd {
    invariant covers.size == poses.size
    invariant every done in herd[..rank] { is_share_of(covers[done.zebra], bodies[done.zebra]) }
    invariant has_each_pair_once(seams)
    invariant every seam in seams {
      is_in_front(poses, seam.front, seam.behind)
        and not seam.stitches.is_empty()
        and every waiting in herd[rank..] { waiting.zebra != seam.front }
    }

    nearer = within_reach(herd[..rank], one)
    further = within_reach(herd[rank + 1..], one)
    covers[one.zebra] = cover_of(one, nearer, bodies)
    seams.append(seams_of(one, nearer, further, bodies))
  }

  Sighting { covers, seams }
}

spec fn is_share_of(cover: Cover, body: Body) -> Bool {
  cover.hidden <= cover.total and cover.total == body.samples.size
}

spec fn has_each_pair_once(seams: [Seam]) -> Bool {
  every later in 0..seams.size {
    every earlier in 0..later {
      seams[earlier].front != seams[later].front or seams[earlier].behind != seams[later].behind
    }
  }
}

spec fn has_each_zebra_once(herd: [Standing]) -> Bool {
  every later in 0..herd.size {
    every earlier in 0..later { herd[earlier].zebra != herd[later].zebra }
  }
}

// The zebra that shows at a place, if any does.
pub fn zebra_at(place: Point, bodies: [Body], poses: [Pose], slack: F64 = 0.0) -> Size? {
  nearest_first(poses).first_where(one => one.depth_at(place, bodies) > -slack)?.zebra
}

fn nearest_first(poses: [Pose]) -> List<Standing> {
  claim every one in result { one.zebra < poses.size }
  claim every zebra in 0..poses.size {
    any one in result { one.zebra == zebra }
  }

  claim every later in 0..result.size {
    every earlier in 0..later {
      is_in_front(poses, result[earlier].zebra, result[later].zebra)
    }
  }

  back_to_front(poses).reversed().map(zebra => Standing { zebra, frame: poses[zebra].frame() })
}

fn within_reach(others: [Standing], one: Standing) -> List<Standing> {
  claim every near in result {
    any other in others { other.zebra == near.zebra }
  }

  claim if has_each_zebra_once(others) { has_each_zebra_once(result) }

  others.filter(other => (other.frame.origin - one.frame.origin).length() < F64(2 * reach))
}

fn Standing.depth_at(self, place: Point, bodies: [Body]) -> F64 {
  bodies[@zebra].depth.at(@frame.to_body(place))
}

fn first_covering(place: Point, herd: [Standing], bodies: [Body]) -> Size? {
  herd.find_where(one => one.depth_at(place, bodies) > 0.0)
}

fn Standing.stripe_at(self, place: Point, bodies: [Body]) -> Stripe {
  on_body = @frame.to_body(place)
  grain = @frame.turn(bodies[@zebra].stripes.grain(on_body))
  degrees = grain.y.atan2(grain.x).to_degrees().round().to_int_clamped(-180, 180)
  Stripe { is_dark: bodies[@zebra].stripes.at(on_body) > 0.0, heading: degrees.floor_mod(180) }
}

fn cover_of(one: Standing, nearer: [Standing], bodies: [Body]) -> Cover {
  claim is_share_of(result, bodies[one.zebra])

  samples = bodies[one.zebra].samples
  hidden =
    samples.count(sample => first_covering(one.frame.to_plain(sample), nearer, bodies) is not none)
  Cover { hidden, total: samples.size }
}

// Walks round a zebra's outline. Wherever that isn't hidden, it's a boundary with the nearest of
// the zebras behind it.
fn seams_of(one: Standing, nearer: [Standing], further: [Standing], bodies: [Body]) -> List<Seam> {
  claim every seam in result {
    seam.front == one.zebra
      and not seam.stitches.is_empty()
      and any other in further { other.zebra == seam.behind }
  }

  claim if has_each_zebra_once(further) { has_each_pair_once(result) }

  var seams = further.map(other => Seam { front: one.zebra, behind: other.zebra, stitches: [] })
  for points in bodies[one.zebra].outline {
    for i, corner in points {
      (start, end) = (one.frame.to_plain(corner), one.frame.to_plain(points[(i + 1) % points.size]))
      middle = start.mix(end, 0.5)
      other = first_covering(middle, further, bodies) else continue
      if first_covering(middle, nearer, bodies) is not none { continue }
      (front, behind) = (one.stripe_at(middle, bodies), further[other].stripe_at(middle, bodies))
      seams[other].stitches.push(Stitch { start, end, front, behind })
    }
  }

  seams.retain(seam => not seam.stitches.is_empty())
  seams
}
