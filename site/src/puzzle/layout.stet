// Places for a herd: spread out to begin with, or huddled into one shape.
import random { Rng }
import ../chance { random_offset }
import ../point { point }
import ../rules/groups
import ../rules/pose { Plain, Pose, reach }
import ../rules/seam
import ../rules/survey
import ../zebra/body { Body }

// A huddle leaves some room to spare, so that it still wins when it's a little out.
const shortest_seam = 2 * seam.fewest_matches
const most_hidden_percent = 38

// On average each zebra overlaps by this much, so that they join at their flanks, where a person
// would think to try, and not just at their legs.
const least_overlap_percent = 20

const row_gap = 210
const tries_for_each_zebra = 200

// Stands the zebras in rows, clear of one another.
pub fn scatter(size: Int, plain: Plain, edit rng: Rng) -> List<Pose> {
  rows = if size <= 2 { 1 } else if size <= 6 { 2 } else { 3 }
  front_row = min((plain.height + 70 + row_gap * (rows - 1)) / 2, plain.height - reach)
  var poses = List<Pose>()
  for row in 0..rows {
    columns = (size - poses.size) / (rows - row)
    y = front_row - row_gap * (rows - 1 - row)
    for column in 0..columns {
      x = plain.width * (2 * column + 1) / (2 * columns) + rng.between(-12, 12)
      poses.push(plain.slide(Pose { x: 0, y: 0, is_flipped: rng.chance(0.5) }, x, y))
    }
  }

  rng.shuffle(edit poses)
  poses
}

// Leans each zebra on one that's already there. It's none if one of them found no room.
pub fn huddle(bodies: [Body], plain: Plain, edit rng: Rng) -> List<Pose>? {
  var poses: List<Pose> = [Pose { x: i32(plain.width / 2), y: i32(plain.height / 2 + 20) }]
  while poses.size < bodies.size { poses.push(try find_room(bodies, poses, plain, edit rng)) }
  poses
}

fn find_room(bodies: [Body], poses: [Pose], plain: Plain, edit rng: Rng) -> Pose? {
  for _ in 0..tries_for_each_zebra {
    pose = beside(poses[rng.below(poses.size)], plain, edit rng)
    if is_snug(bodies, poses + [pose]) { return pose }
  }

  none
}

fn beside(neighbor: Pose, plain: Plain, edit rng: Rng) -> Pose {
  offset = random_offset(edit rng, 70.0, 160.0)

  // Zebras are longer than they're tall, and so is the plain.
  place = neighbor.center() + offset.times(point(1.0, 0.55))
  pose = Pose { x: 0, y: 0, is_flipped: rng.chance(0.5) }.tilted_to(rng.between(-22, 22))
  plain.slide(pose, place.x.to_int_clamped(), place.y.to_int_clamped())
}

// Whether the herd would be one animal if all its stripes matched.
fn is_snug(bodies: [Body], poses: [Pose]) -> Bool {
  sighting = survey.look(bodies, poses)
  long_seams = sighting.seams.filter(it => it.stitches.size >= shortest_seam)
  links = long_seams.map(it => groups.Link { a: it.front, b: it.behind })
  groups.find_leaders(poses.size, links).all(leader => leader == 0)
    and sighting.covers.all(cover => cover.percent() <= most_hidden_percent)
    and sighting.covers.sum(cover => cover.percent()) >= least_overlap_percent * (poses.size - 1)
}
