// Traces the edges of the places where a field is positive, by marching squares.
import ../point { Point }
import ./field { Field, side }

// A closed line. Its last point joins its first.
pub type Loop = List<Point>

// A step from one node of the grid to the next, with the positive node first.
data Crossing { column: Int, row: Int, dx: Int, dy: Int }

fn Crossing.place(self, source: Field) -> Point {
  (inner, outer) = (source.node(@column, @row), source.node(@column + @dx, @row + @dy))
  beyond = field.node_place(@column + @dx, @row + @dy)
  field.node_place(@column, @row).mix(beyond, inner / (inner - outer))
}

// Follows the edge through one square, keeping the positive nodes on the same hand.
fn Crossing.next(self, source: Field) -> Crossing {
  (ahead_x, ahead_y) = (-@dy, @dx)
  (column, row) = (@column + ahead_x, @row + ahead_y)
  if source.node(column, row) <= 0.0 { return Crossing { ..self, dx: ahead_x, dy: ahead_y } }
  if source.node(column + @dx, row + @dy) <= 0.0 { return Crossing { ..self, column, row } }
  Crossing { column: column + @dx, row: row + @dy, dx: -ahead_x, dy: -ahead_y }
}

pub fn trace(source: Field) -> List<Loop> {
  var loops = List<Loop>()

  // Every loop has a crossing that points right, so those are the ones to look for and mark.
  var is_traced = List.filled(side * side, false)
  for row in 0..side {
    for column in 0..side - 1 {
      if source.node(column, row) <= 0.0 or source.node(column + 1, row) > 0.0 { continue }
      if is_traced[row * side + column] { continue }
      loops.push(trace_from(Crossing { column, row, dx: 1, dy: 0 }, source, edit is_traced))
    }
  }

  loops
}

fn trace_from(start: Crossing, source: Field, edit is_traced: List<Bool>) -> Loop {
  var points = List<Point>(), crossing = start
  loop {
    if crossing.dx == 1 { is_traced[crossing.row * side + crossing.column] = true }
    points.push(crossing.place(source))
    crossing = crossing.next(source)
    if crossing == start { return points }
  }
}

// The same loop, with a point after every `spacing` units along it.
pub fn evenly_spaced(points: [Point], spacing: F64) -> Loop {
  var spaced = List<Point>(), until_next = 0.0
  for i, start in points {
    end = points[(i + 1) % points.size]
    length = (end - start).length()
    while until_next < length {
      spaced.push(start.mix(end, until_next / length))
      until_next += spacing
    }

    until_next -= length
  }

  spaced
}
