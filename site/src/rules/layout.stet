// Where the pipes run in the picture. The scenery in public/bathroom.svg is drawn to fit.
import ./plumbing { Length, Pipe, Tap }

pub const width = 1200.0
pub const height = 610.0

pub data Point { x: Int, y: Int }

// Where a pipe meets its fitting.
pub table end_of(pipe: Pipe) -> Point {
  :rising_main => Point { x: 980, y: 44 }
  :ceiling     => Point { x: 70, y: 44 }
  :boiler_feed => Point { x: 70, y: 164 }
  :radiator    => Point { x: 70, y: 490 }
  :hot_run     => Point { x: 240, y: 185 }
  :basin       => Point { x: 240, y: 335 }
  :hot_link    => Point { x: 372, y: 185 }
  :bath        => Point { x: 372, y: 365 }
  :hot_arm     => Point { x: 505, y: 185 }
  :hot_shower  => Point { x: 505, y: 325 }
  :cold_drop   => Point { x: 980, y: 185 }
  :cold_link   => Point { x: 842, y: 185 }
  :cold_arm    => Point { x: 705, y: 185 }
  :cold_shower => Point { x: 705, y: 325 }
  :bucket_drop => Point { x: 842, y: 310 }
  :bucket      => Point { x: 842, y: 445 }
  :bidet_arm   => Point { x: 980, y: 310 }
  :bidet       => Point { x: 980, y: 490 }
  :cistern_arm => Point { x: 1118, y: 185 }
  :cistern     => Point { x: 1118, y: 320 }
}

pub fn start_of(pipe: Pipe) -> Point {
  match pipe {
    // These two leave from the boiler's side and its bottom.
    :hot_run => Point { x: 112, y: 185 }
    :radiator => Point { x: 70, y: 310 }
    else => end_of(pipe.feeder() else return Point { x: 1200, y: 44 })
  }
}

// How far a tap's water falls before something catches it. The shower's taps have no spouts.
pub table spout_drop(tap: Tap) -> Int? {
  :basin                      => 82
  :bath                       => 94
  :bucket                     => 72
  :cistern                    => 49
  :hot_shower or :cold_shower => none
}

// A transform that puts a pipe's start at the origin, with the pipe running along the x axis.
pub fn placement(pipe: Pipe) -> Text {
  (from, to) = (start_of(pipe), end_of(pipe))
  "translate({from.x} {from.y}) rotate({F64(to.y - from.y).atan2(F64(to.x - from.x)).to_degrees()})"
}

// Every pipe is either level or upright.
pub fn span(pipe: Pipe) -> F64 {
  (from, to) = (start_of(pipe), end_of(pipe))
  F64((to.x - from.x).abs() + (to.y - from.y).abs())
}

claim every pipe: Pipe {
  start_of(pipe).x == end_of(pipe).x or start_of(pipe).y == end_of(pipe).y
}

const loop_height = 19.0

// The path of a pipe that has to fit its length into this span. It has one loop for each tick after
// the first.
pub fn winding(span: F64, length: Length) -> Text {
  loops = length - 1
  if loops == 0 { return "M 0 0 H {span}" }
  pitch = min((span - 44.0) / F64(loops), 24.0).floor()
  radius = pitch / 2.0
  var path = "M 0 0 H {(span - pitch * F64(loops)) / 2.0}"
  for turn in 0..loops {
    (side, sweep) = if turn % 2 == 0 { (-1.0, 1) } else { (1.0, 0) }
    path += " V {side * (loop_height - radius)} a {radius} {radius} 0 0 {sweep} {pitch} 0"
  }

  "{path} V 0 H {span}"
}

expect winding(100.0, 1) == "M 0 0 H 100"
expect winding(100.0, 3) == "M 0 0 H 26 V -7 a 12 12 0 0 1 24 0 V 7 a 12 12 0 0 0 24 0 V 0 H 100"
