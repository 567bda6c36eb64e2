// Where a zebra stands, and where it's allowed to.
import json { Json }
import ../point { Point, point }

pub const steepest_tilt = 40

// No part of a zebra is further than this from its middle.
pub const reach = 140

// In degrees, clockwise on the screen.
pub type Tilt = Int where -steepest_tilt <= it <= steepest_tilt

// A zebra faces right unless it's flipped.
pub data Pose { x: i32, y: i32, tilt: Tilt = 0, is_flipped: Bool = false }
pub Pose is Json

pub fn Pose.center(self) -> Point { point(F64(@x), F64(@y)) }

// The zebra as it would be in a mirror that stood through its middle.
pub fn Pose.flipped(self) -> Pose { Pose { ..self, tilt: -@tilt, is_flipped: not @is_flipped } }

pub fn Pose.tilted_to(self, degrees: Int) -> Pose {
  claim result == Pose { ..self, tilt: max(-40, min(degrees, 40)) }

  Pose { ..self, tilt: degrees.clamp(-steepest_tilt, steepest_tilt) }
}

// Where this zebra ends up if it's fixed to another, which goes `from` one pose `to` another. It's
// none if that would tilt it too far.
pub fn Pose.carried(self, from: Pose, to: Pose) -> Pose? {
  center = to.frame().to_plain(from.frame().to_body(@center()))
  is_mirrored = from.is_flipped != to.is_flipped
  lean = if is_mirrored { from.tilt - @tilt } else { @tilt - from.tilt }
  Pose {
    x: try i32.of(try center.x.round().to_int()),
    y: try i32.of(try center.y.round().to_int()),
    tilt: try Tilt.of(to.tilt + lean),
    is_flipped: @is_flipped != is_mirrored,
  }
}

// A pose's axes, for going between places on the plain and places on the zebra's own body.
pub data Frame { origin: Point, forward: Point, down: Point }

pub fn Pose.frame(self) -> Frame {
  angle = F64(@tilt).to_radians()
  right = point(angle.cos(), angle.sin())
  forward = if @is_flipped { -right } else { right }
  Frame { origin: @center(), forward, down: point(-right.y, right.x) }
}

pub fn Frame.turn(self, offset: Point) -> Point { @forward * offset.x + @down * offset.y }
pub fn Frame.to_plain(self, on_body: Point) -> Point { @origin + @turn(on_body) }

pub fn Frame.to_body(self, on_plain: Point) -> Point {
  offset = on_plain - @origin
  point(offset.dot(@forward), offset.dot(@down))
}

// As on any plain, the lower zebra is in front. Of two that are level, it's the later in the herd.
pub spec fn is_in_front(poses: [Pose], zebra: Size, other: Size) -> Bool {
  zebra < poses.size
    and other < poses.size
    and (poses[zebra].y > poses[other].y or (poses[zebra].y == poses[other].y and zebra > other))
}

// The zebras from the furthest to the nearest.
pub fn back_to_front(poses: [Pose]) -> List<Size> {
  claim result.size == poses.size and every zebra in result { zebra < poses.size }
  claim every zebra in 0..poses.size { result.has(zebra) }
  claim every later in 0..result.size {
    every earlier in 0..later { is_in_front(poses, result[later], result[earlier]) }
  }

  List<Size>.filled_by(poses.size, zebra => zebra).sorted_by(zebra => poses[zebra].y)
}

pub type Span = Int where 2 * reach <= it <= 2000

pub data Plain { width: Span, height: Span }

// Whether all of the zebra is sure to be in the picture.
pub fn Plain.holds(self, pose: Pose) -> Bool {
  // Its middle is at least 1.4 m from each of the four edges.
  claim result == [pose.x, pose.y, @width - pose.x, @height - pose.y].all(gap => gap >= 140)

  reach <= pose.x <= @width - reach and reach <= pose.y <= @height - reach
}

// Whether `stop` is the nearest to `wanted` of the places along one side where a middle may be.
pub spec fn is_nearest(stop: Int, wanted: Int, span: Int) -> Bool {
  if wanted < 140 {
    stop == 140
  } else if wanted > span - 140 {
    stop == span - 140
  } else {
    stop == wanted
  }
}

// Slides a zebra as near to a place as the plain's edges let it go.
pub fn Plain.slide(self, pose: Pose, x: Int, y: Int) -> Pose {
  claim @holds(result)
  claim result.tilt == pose.tilt and result.is_flipped == pose.is_flipped
  claim is_nearest(result.x, x, @width) and is_nearest(result.y, y, @height)

  Pose { ..pose, x: i32(x.clamp(reach, @width - reach)), y: i32(y.clamp(reach, @height - reach)) }
}

pub fn Plain.holds_all(self, poses: [Pose]) -> Bool {
  claim result == every pose in poses { @holds(pose) }

  poses.all(pose => @holds(pose))
}
