// Puts flesh and stripes on a skeleton.
import math { tau }
import random { Rng }
import ../chance { random_float, random_offset }
import ../point { Point, point }
import ../rules/pose { reach }
import ./contour { Loop }
import ./field { Field }
import ./skeleton { Joint, Skeleton }

// The length of a stitch.
const outline_spacing = 3.0
const sample_spacing = 5

// A body's stripes are worked out this far beyond its outline, to blend with a neighbor's.
pub const fringe = 12.0

pub data Body {
  skeleton: Skeleton,
  // How far a place is inside the outline. It's negative outside.
  depth: Field,
  // The stripes that it would have by itself, which are dark where this is positive.
  stripes: Field,
  // There is more than one loop if two legs cross and leave a gap between them.
  outline: List<Loop>,
  // Places that are spread evenly over the body, for measuring how much of it is hidden.
  samples: List<Point>,
}

// `phase` counts the stripes from the start of the limb to the start of this bone.
data Bone { from: Joint, to: Joint, length: F64, along: Point, phase: F64 }

fn bones_of(limb: [Joint], first_phase: F64 = 0.0) -> List<Bone> {
  var bones = List<Bone>(), phase = first_phase
  for i in 1..limb.size {
    (from, to) = (limb[i - 1], limb[i])
    length = (to.place - from.place).length()
    bones.push(Bone { from, to, length, along: (to.place - from.place) / length, phase })
    phase += length / to.stripe_gap
  }

  bones
}

fn Bone.reach_along(self, place: Point) -> F64 {
  (place.x - @from.place.x) * @along.x + (place.y - @from.place.y) * @along.y
}

fn Bone.depth(self, place: Point) -> F64 {
  along = @reach_along(place).clamp(0.0, @length)
  x = place.x - @from.place.x - @along.x * along
  y = place.y - @from.place.y - @along.y * along
  @from.radius + (@to.radius - @from.radius) * along / @length - (x * x + y * y).sqrt()
}

// The deepest of the bones, with the creases between them filled in.
fn flesh_depth(bones: [Bone], place: Point) -> F64 {
  var deepest = field.outside
  for bone in bones {
    depth = bone.depth(place)
    softness = 0.35 * bone.to.radius
    closeness = max(softness - (depth - deepest).abs(), 0.0) / softness
    deepest = max(deepest, depth) + closeness * closeness * softness / 4.0
  }

  deepest
}

// Stripes cross each bone. Within a limb their phases are blended, so they fan out round a bend.
// Returns the limb's depth there too.
fn limb_stripes(bones: [Bone], place: Point) -> (F64, F64) {
  var phase = 0.0, total = 0.0, deepest = field.outside
  for bone in bones {
    depth = bone.depth(place)
    weight = bone.length / (max(bone.from.radius, bone.to.radius) - depth + 8.0).powi(4)
    phase += weight * (bone.phase + bone.reach_along(place) / bone.to.stripe_gap)
    total += weight
    deepest = max(deepest, depth)
  }

  (phase / total, deepest)
}

// How much say a part has in the stripes at a place. The part that's deepest there has the most.
pub fn influence(depth: F64) -> F64 { (depth / 2.2).exp() }

// Between limbs the stripes themselves are blended, so they fork as they do on a real shoulder.
fn blend_limbs(limbs: [List<Bone>], place: Point, fineness: F64) -> F64 {
  var shade = 0.0, total = 0.0
  for bones in limbs {
    (phase, depth) = limb_stripes(bones, place)
    shade += influence(depth) * (tau * fineness * phase).cos()
    total += influence(depth)
  }

  shade / total
}

// A gentle wave across the whole coat. A few of them make every coat different.
data Ripple { crests: Point, phase: F64, push: Point }

fn Ripple.new(edit rng: Rng) -> Ripple {
  crests = random_offset(edit rng, 0.05, 0.13)
  push = random_offset(edit rng, 1.0, 2.0)
  Ripple { crests, phase: random_float(edit rng, 0.0, tau), push }
}

fn rippled(place: Point, ripples: [Ripple]) -> Point {
  var moved = place
  for ripple in ripples {
    moved += ripple.push * (ripple.crests.dot(place) + ripple.phase).sin()
  }

  moved
}

fn grow_stripes(skeleton: Skeleton, depth: Field, edit rng: Rng) -> Field {
  limbs = skeleton.striped_limbs().map(limb => bones_of(limb, first_phase: rng.float()))
  ripples = List.filled_by(4, _ => Ripple(edit rng))
  fineness = random_float(edit rng, 0.76, 0.82)
  Field.of(place => {
    if depth.at(place) < -fringe { return 0.0 }
    blend_limbs(limbs, rippled(place, ripples), fineness)
  })
}

fn spread_samples(depth: Field) -> List<Point> {
  var samples = List<Point>()
  for y in -reach..reach by sample_spacing {
    for x in -reach..reach by sample_spacing {
      if depth.at(point(F64(x), F64(y))) > 0.0 { samples.push(point(F64(x), F64(y))) }
    }
  }

  samples
}

pub fn Body.of(take skeleton: Skeleton, take depth: Field, take stripes: Field) -> Body {
  outline = contour.trace(depth).map(edge => contour.evenly_spaced(edge, outline_spacing))
  Body { samples: spread_samples(depth), skeleton, depth, stripes, outline }
}

pub fn Body.new(edit rng: Rng) -> Body {
  skeleton = Skeleton(edit rng)
  bones = skeleton.limbs().flat_map(limb => bones_of(limb))
  depth = Field.of(place => flesh_depth(bones, place))
  stripes = grow_stripes(skeleton, depth, edit rng)
  Body.of(skeleton, depth, stripes)
}
