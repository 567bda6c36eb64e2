// Deals a herd that can be solved. It huddles the zebras, lets their stripes grow together where
// they overlap, and then scatters them.
import random
import ../rules/board { Board }
import ../rules/pose { Frame, Plain, Pose }
import ../rules/seam { Strictness }
import ../rules/survey
import ../rules/verdict { Verdict }
import ../point { Point }
import ../zebra/body { Body }
import ../zebra/field { Field }
import ./layout

pub type HerdSize = Int where 2 <= it <= 8

// The same recipe always gives the same puzzle.
pub data Recipe { size: HerdSize, strictness: Strictness, seed: u32 }

pub type Puzzle {
  pub readonly plain: Plain,
  pub readonly strictness: Strictness,
  pub readonly bodies: List<Body>,
  pub readonly start: List<Pose>,
  pub readonly solution: List<Pose>,
}
  claim @start.size == @bodies.size and @solution.size == @bodies.size
  claim @plain.holds_all(@start) and @plain.holds_all(@solution)
  claim rule_on(@bodies, @solution, @strictness).is_win

fn rule_on(bodies: [Body], poses: [Pose], strictness: Strictness) -> Verdict {
  verdict.judge(survey.look(bodies, poses), strictness)
}

pub fn Puzzle.judge(self, poses: [Pose]) -> Verdict {
  // Deals, shuffles and hints all answer to this herd's own lion.
  claim result == verdict.judge(survey.look(@bodies, poses), @strictness)

  rule_on(@bodies, poses, @strictness)
}

pub fn Puzzle.start_board(self) -> Board {
  Board.of(@plain, @start) else panic("a puzzle starts on its plain")
}

// A small herd has a small plain, so its zebras are drawn larger.
table plain_for(size: HerdSize) -> Plain {
  2     => Plain { width: 660, height: 440 }
  3..=4 => Plain { width: 840, height: 560 }
  5..=6 => Plain { width: 930, height: 620 }
  else  => Plain { width: 1080, height: 720 }
}

pub fn deal(recipe: Recipe) -> Puzzle {
  claim result.bodies.size == recipe.size and result.strictness == recipe.strictness

  var rng = random.new(recipe.seed)
  (plain, strictness) = (plain_for(recipe.size), recipe.strictness)
  plain_bodies = List.filled_by(recipe.size, _ => Body(edit rng))
  for _ in 0..100 {
    solution = layout.huddle(plain_bodies, plain, edit rng) else continue
    bodies = weave(plain_bodies, solution)
    start = layout.scatter(recipe.size, plain, edit rng)
    is_placed = [start, solution].all(poses => poses.size == bodies.size and plain.holds_all(poses))
    if is_placed and rule_on(bodies, solution, strictness).is_win {
      return Puzzle { plain, strictness, bodies, start, solution }
    }
  }

  panic("no huddle was found for this herd")
}

// Cuts every coat from one pattern that's spread over the whole huddle.
fn weave(bodies: [Body], poses: [Pose]) -> List<Body> {
  frames = poses.map(pose => pose.frame())
  List.filled_by(bodies.size, zebra => {
    stripes = Field.of(place => {
      if bodies[zebra].depth.at(place) < -body.fringe { return 0.0 }
      shared_stripes(frames[zebra].to_plain(place), bodies, frames)
    })

    Body { ..bodies[zebra], stripes }
  })
}

// Where bodies overlap, the thickest one's stripes win, so a head or a leg takes on a flank's.
fn shared_stripes(place: Point, bodies: [Body], frames: [Frame]) -> F64 {
  var shade = 0.0, total = 0.0
  for zebra, frame in frames {
    on_body = frame.to_body(place)
    weight = body.influence(bodies[zebra].depth.at(on_body))
    shade += weight * bodies[zebra].stripes.at(on_body)
    total += weight
  }

  shade / total
}
