// A drag that's under way: what's held, and what the pointer asks of it.
import ../point { Point, point }
import ../puzzle/group { Group }
import ../puzzle/turn { Turn }
import ../rules/board { Board }
import ../rules/pose { Pose }
import ./move_kind { MoveKind }

// `offset` goes from the pointer to the middle of the zebra, or of its knob.
pub type Hold = body(offset: Point) | knob(offset: Point)

// `turn` has the group that's being dragged, and is what any tilt in this drag is worked out from.
pub data Grip { pointer: Int, hold: Hold, before: Board, turn: Turn }

// Keeps the turn up with a move that has left this board. It goes along with a slide, and begins
// afresh after a flip.
pub fn Grip.follow(edit self, kind: MoveKind, board: Board) {
  pose = board.poses[@turn.group.zebra]
  match kind {
    :tilt(_) => {}
    :slide => @turn = Turn { ..@turn, x: pose.x, y: pose.y }
    :jump => @turn = Turn(Group { ..@turn.group, board })
  }
}

// The slide that the pointer asks of a zebra in this pose, if it holds the body.
pub fn Grip.wanted_slide(self, place: Point, pose: Pose) -> (Int, Int)? {
  :body(offset) = @hold else return none
  way = place - pose.center() + offset
  (way.x.round().to_int_clamped(), way.y.round().to_int_clamped())
}

// The tilt that the pointer asks for, if it holds the knob. It's measured from the turn's own
// middle, so a group that slides in from an edge doesn't change it.
pub fn Grip.wanted_tilt(self, place: Point) -> Int? {
  :knob(offset) = @hold else return none
  stalk = place - point(F64(@turn.x), F64(@turn.y)) + offset
  stalk.x.atan2(-stalk.y).to_degrees().round().to_int_clamped()
}
