// A zebra as chains of joints. It faces right, and each one holds its neck and legs differently.
import random { Rng }
import ../chance { random_float }
import ../point { Point, point, turned }

// `stripe_gap` is the distance from one dark stripe to the next, on the way to this joint.
pub data Joint { place: Point, radius: F64, stripe_gap: F64 }

pub type Limb = List<Joint>

pub data Skeleton {
  // From the near hind hoof, over the rump and along the back to the top of the neck. The stripes
  // cross it all the way, which is what fans them out over the haunch.
  spine: Limb,
  head: Limb,
  other_legs: List<Limb>,
  tail: Limb,
  mane: Limb,
  ears: List<Limb>,
  eye: Point,
}

fn joint(x: F64, y: F64, radius: F64, stripe_gap: F64 = 13.0) -> Joint {
  Joint { place: point(x, y), radius, stripe_gap }
}

const hind_leg: Limb = [
  joint(-57.0, 14.0, 20.0), joint(-63.0, 33.0, 11.5), joint(-75.0, 52.0, 5.4),
  joint(-73.0, 79.0, 3.9), joint(-70.0, 88.0, 4.9),
]

const foreleg: Limb = [
  joint(33.0, 14.0, 14.0), joint(33.0, 33.0, 8.6), joint(35.0, 57.0, 5.2),
  joint(34.0, 79.0, 3.9), joint(37.0, 88.0, 4.9),
]

const trunk: Limb = [
  joint(-58.0, -4.0, 26.0, stripe_gap: 14.0),
  joint(-51.0, -11.0, 28.0, stripe_gap: 10.0),
  joint(-31.0, -5.0, 31.0, stripe_gap: 17.0),
  joint(-4.0, 0.0, 33.0, stripe_gap: 22.0),
  joint(29.0, -5.0, 31.0, stripe_gap: 21.0),
]

const withers = point(36.0, -14.0)

const neck: Limb = [
  joint(49.0, -23.0, 21.0, stripe_gap: 17.0),
  joint(64.0, -43.0, 15.5, stripe_gap: 16.0),
  joint(79.0, -60.0, 11.5, stripe_gap: 15.0),
]

const mane: Limb = [
  joint(30.0, -33.0, 5.0), joint(44.0, -48.0, 9.0), joint(58.0, -64.0, 9.0),
  joint(76.0, -76.0, 6.0),
]

const poll = point(81.0, -62.0)
const eye = point(94.0, -57.0)

const head: Limb = [
  joint(83.0, -61.0, 11.5), joint(89.0, -51.0, 13.0), joint(103.0, -37.0, 7.8),
  joint(109.0, -30.0, 8.0),
]

const ear: Limb = [joint(82.0, -71.0, 2.5), joint(82.0, -85.0, 4.8), joint(82.0, -94.0, 2.0)]

const tail: Limb = [
  joint(-76.0, -23.0, 3.4), joint(-88.0, -15.0, 2.8), joint(-93.0, 1.0, 2.5),
  joint(-94.0, 18.0, 2.8), joint(-95.0, 31.0, 5.2), joint(-94.0, 47.0, 1.6),
]

fn swung(limb: [Joint], pivot: Point, degrees: F64) -> Limb {
  limb.map(part => Joint { ..part, place: pivot + turned(part.place - pivot, degrees) })
}

// Swings a limb's end about one of its own joints.
fn bent(limb: [Joint], at: Size, degrees: F64) -> Limb {
  limb[..at].map(part => part) + swung(limb[at..], limb[at].place, degrees)
}

// A leg that reaches forward is lifted and bent at the knee.
fn stepping(leg: [Joint], forward: F64, knee: F64) -> Limb {
  bent(bent(leg, 0, -forward), 2, knee * max(forward, 0.0))
}

pub fn Skeleton.new(edit rng: Rng) -> Skeleton {
  stride = random_float(edit rng, 9.0, 22.0)
  stoop = if rng.chance(0.3) {
    random_float(edit rng, 22.0, 42.0)
  } else {
    random_float(edit rng, -14.0, 12.0)
  }

  // The head turns back as the neck goes down, so that the nose never tucks under the chest.
  nod = random_float(edit rng, -12.0, 8.0) - 0.55 * stoop
  skull = [head, ear, bent(ear, 0, 32.0), [joint(eye.x, eye.y, 0.0)]].map(
    part => swung(swung(part, poll, nod), withers, stoop)
  )

  Skeleton {
    spine: stepping(hind_leg, -0.5 * stride, 0.0).reversed() + trunk + swung(neck, withers, stoop),
    head: skull[0],
    other_legs: [
      stepping(foreleg, -0.45 * stride, 0.0),
      stepping(foreleg, 1.2 * stride, random_float(edit rng, 0.3, 2.2)),
      stepping(hind_leg, 1.1 * stride, -0.2),
    ],
    tail: bent(tail, 1, random_float(edit rng, 0.0, 20.0)),
    mane: swung(mane, withers, stoop),
    ears: [skull[1], skull[2]],
    eye: skull[3][0].place,
  }
}

// The limbs that set the way the stripes run. The mane and the ears take theirs from what's near.
pub fn Skeleton.striped_limbs(self) -> List<Limb> { @other_legs + [@spine, @head, @tail] }
pub fn Skeleton.limbs(self) -> List<Limb> { @striped_limbs() + @ears + [@mane] }

pub fn Skeleton.hoofs(self) -> List<Point> {
  @other_legs.map(leg => leg[leg.size - 1].place) + [@spine[0].place]
}

pub fn Skeleton.muzzle(self) -> Point { @head[@head.size - 1].place }

// The two ends of the tuft on the tail.
pub fn Skeleton.tuft(self) -> (Point, Point) {
  (@tail[@tail.size - 2].place, @tail[@tail.size - 1].place)
}
