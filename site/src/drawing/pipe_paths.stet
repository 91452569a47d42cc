// The SVG paths and transforms that the pipes are drawn with.
import ../rules/layout { end_of, start_of }
import ../rules/plumbing { Length, Pipe }

// A transform that puts a pipe's start at the origin, with the pipe running along the x axis.
pub fn placement(pipe: Pipe) -> Text {
  (from, to) = (start_of(pipe), end_of(pipe))
  "translate({from.x} {from.y}) rotate({F64(to.y - from.y).atan2(F64(to.x - from.x)).to_degrees()})"
}

// The distance between the ends of a pipe, which is either level or upright.
pub fn span_of(pipe: Pipe) -> F64 {
  (from, to) = (start_of(pipe), end_of(pipe))
  F64((to.x - from.x).abs() + (to.y - from.y).abs())
}

const loop_height = 19.0

// The path of a pipe that has to fit its length into this span. It has one loop for each tick after
// the first.
pub fn winding(span: F64, length: Length) -> Text {
  loops = length - 1
  if loops == 0 { return "M 0 0 H {span}" }
  pitch = min((span - 44.0) / F64(loops), 24.0).floor()
  radius = pitch / 2.0
  var path = "M 0 0 H {(span - pitch * F64(loops)) / 2.0}"
  for turn in 0..loops {
    (side, sweep) = if turn % 2 == 0 { (-1.0, 1) } else { (1.0, 0) }
    path += " V {side * (loop_height - radius)} a {radius} {radius} 0 0 {sweep} {pitch} 0"
  }

  "{path} V 0 H {span}"
}

expect winding(100.0, 1) == "M 0 0 H 100"
expect winding(100.0, 3) == "M 0 0 H 26 V -7 a 12 12 0 0 1 24 0 V 7 a 12 12 0 0 0 24 0 V 0 H 100"
