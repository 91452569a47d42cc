// The bathroom's taps and pipes. The pipes form a tree, whose root is the rising main.

// A flow is in hundredths of a liter a minute. It's a whole number, so that flows add up exactly.
pub type Flow = Int where it >= 0

// `bore` is the flow that each percent of opening would give at the street's pressure. A tap sings
// at flows from `low` to `high`.
pub table Tap | label: Str    | pipe: Pipe   | is_hot: Bool | bore: Int | low: Int | high: Int {
  basin       | "Basin"       | :basin       | true         | 10        | 180      | 420
  bath        | "Bath"        | :bath        | true         | 20        | 300      | 660
  hot_shower  | "Hot shower"  | :hot_shower  | true         | 13        | 240      | 510
  cold_shower | "Cold shower" | :cold_shower | false        | 13        | 240      | 510
  bucket      | "Bucket"      | :bucket      | false        | 12        | 200      | 470
  cistern     | "Cistern"     | :cistern     | false        | 18        | 280      | 640
}

// What a pipe runs into, at the end that's further from the street.
pub type Fitting = tee(Pipe, Pipe) | bend(Pipe) | tap(Tap) | dead_end

// `scale` is how furred up a pipe is. The worst are the two that feed the hot side and the cold
// side, so a tap steals most from the taps on its own side.
pub table Pipe | label: Str          | end: Fitting                   | scale: Int {
  rising_main  | "Rising main"       | :tee(:ceiling, :cold_drop)     | 6
  ceiling      | "Ceiling run"       | :bend(:boiler_feed)            | 4
  boiler_feed  | "Boiler feed"       | :tee(:radiator, :hot_run)      | 24
  radiator     | "Old radiator pipe" | :dead_end                      | 3
  hot_run      | "Hot run"           | :tee(:basin, :hot_link)        | 4
  basin        | "Basin pipe"        | :tap(:basin)                   | 3
  hot_link     | "Hot link"          | :tee(:bath, :hot_arm)          | 3
  bath         | "Bath pipe"         | :tap(:bath)                    | 3
  hot_arm      | "Hot shower arm"    | :bend(:hot_shower)             | 3
  hot_shower   | "Hot shower pipe"   | :tap(:hot_shower)              | 3
  cold_drop    | "Cold drop"         | :tee(:cold_link, :cistern_arm) | 38
  cold_link    | "Cold link"         | :tee(:cold_arm, :bucket_drop)  | 3
  cold_arm     | "Cold shower arm"   | :bend(:cold_shower)            | 3
  cold_shower  | "Cold shower pipe"  | :tap(:cold_shower)             | 3
  bucket_drop  | "Bucket drop"       | :tee(:bucket, :bidet_arm)      | 3
  bucket       | "Bucket pipe"       | :tap(:bucket)                  | 3
  bidet_arm    | "Old bidet arm"     | :bend(:bidet)                  | 3
  bidet        | "Old bidet pipe"    | :dead_end                      | 3
  cistern_arm  | "Cistern arm"       | :bend(:cistern)                | 3
  cistern      | "Cistern pipe"      | :tap(:cistern)                 | 3
}

pub const tap_count = 6
pub const pipe_count = 20

claim Tap.all.size == tap_count and Pipe.all.size == pipe_count
claim every tap: Tap { tap.pipe.end == :tap(tap) }

pub fn Pipe.feeds(self, other: Pipe) -> Bool {
  match @end {
    :tee(left, right) => other == left or other == right
    :bend(next) => other == next
    :tap(_) | :dead_end => false
  }
}

pub fn Pipe.feeder(self) -> Pipe? {
  claim every other: Pipe { (result == other) == other.feeds(self) }

  Pipe.all.first_where(other => other.feeds(self))
}

// Every pipe but the main has exactly one feeder, which is listed before it.
claim every pipe: Pipe {
  Pipe.all.count(other => other.feeds(pipe)) == if pipe == :rising_main { 0 } else { 1 }
}

claim every pipe: Pipe {
  every other: Pipe {
    if pipe.feeds(other) { Int(pipe) < Int(other) }
  }
}

pub const longest = 8

// A pipe is measured by the number of ticks that a knock takes to cross it.
pub type Length = Int where 1 <= it <= longest

// How far a tap is open, in percent.
pub type Opening = Int where 0 <= it <= 100

// `passes` is the percentage of a knock that's left when it has crossed the pipe. A loose pipe is
// out of its clips, and has no cushion. Links and saved tunes rely on this order.
pub table Cushion | label: Str | passes: Int {
  bare            | "Bare"     | 99
  sock            | "Sock"     | 60
  towel           | "Towel"    | 15
  loose           | "Loose"    | 99
}

// What the player has done to the pipes, in the order of `Pipe.all`.
pub data Pipework {
  lengths: [Length; pipe_count] = [2, 4, 2, 3, 2, 3, 2, 2, 1, 2, 2, 2, 2, 1, 2, 2, 2, 4, 2, 2],
  cushions: [Cushion; pipe_count] = [Cushion.bare; pipe_count],
}

pub fn Pipework.length(self, pipe: Pipe) -> Length { @lengths[Int(pipe)] }
pub fn Pipework.cushion(self, pipe: Pipe) -> Cushion { @cushions[Int(pipe)] }

// How far each tap is open, in the order of `Tap.all`.
pub type Openings = [Opening; tap_count]

// The shower starts as a dribble, which is too little to sing.
pub const resting_openings: Openings = [0, 0, 18, 18, 0, 0]
