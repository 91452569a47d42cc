// Where the pipes run in the picture. The scenery in public/bathroom.svg is drawn to fit.
import ./plumbing { Pipe, Tap }

pub const width = 1200.0
pub const height = 610.0

pub data Point { x: Int, y: Int }

// Where a pipe meets its fitting.
pub table end_of(pipe: Pipe) -> Point {
  :rising_main => Point { x: 980, y: 44 }
  :ceiling     => Point { x: 70, y: 44 }
  :boiler_feed => Point { x: 70, y: 164 }
  :radiator    => Point { x: 70, y: 490 }
  :hot_run     => Point { x: 240, y: 185 }
  :basin       => Point { x: 240, y: 335 }
  :hot_link    => Point { x: 372, y: 185 }
  :bath        => Point { x: 372, y: 365 }
  :hot_arm     => Point { x: 505, y: 185 }
  :hot_shower  => Point { x: 505, y: 325 }
  :cold_drop   => Point { x: 980, y: 185 }
  :cold_link   => Point { x: 842, y: 185 }
  :cold_arm    => Point { x: 705, y: 185 }
  :cold_shower => Point { x: 705, y: 325 }
  :bucket_drop => Point { x: 842, y: 310 }
  :bucket      => Point { x: 842, y: 445 }
  :bidet_arm   => Point { x: 980, y: 310 }
  :bidet       => Point { x: 980, y: 490 }
  :cistern_arm => Point { x: 1118, y: 185 }
  :cistern     => Point { x: 1118, y: 320 }
}

pub fn start_of(pipe: Pipe) -> Point {
  match pipe {
    // These two leave from the boiler's side and its bottom.
    :hot_run => Point { x: 112, y: 185 }
    :radiator => Point { x: 70, y: 310 }
    else => end_of(pipe.feeder() else return Point { x: 1200, y: 44 })
  }
}

// How far a tap's water falls before something catches it. The shower's taps have no spouts.
pub table spout_drop(tap: Tap) -> Int? {
  :basin                      => 82
  :bath                       => 94
  :bucket                     => 72
  :cistern                    => 49
  :hot_shower or :cold_shower => none
}

// Every pipe is either level or upright.
claim every pipe: Pipe {
  start_of(pipe).x == end_of(pipe).x or start_of(pipe).y == end_of(pipe).y
}
