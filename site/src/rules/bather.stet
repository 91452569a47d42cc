// The person under the shower, who gets used to any temperature but yelps when it swings.
import ./plumbing { Flow }

// Temperatures are in tenths of a degree Celsius.
const cold_water = 50
const hot_water = 720

pub type Temperature = Int where cold_water <= it <= hot_water

// The shower's temperature, or none if it isn't running.
pub fn mixed(hot: Flow, cold: Flow) -> Temperature? {
  claim (result is none) == (hot == 0 and cold == 0)

  if hot + cold == 0 { return none }
  cold_water + (hot_water - cold_water) * hot / (hot + cold)
}

pub table Mood | label: Str {
  dry          | "Left dripping"
  freezing     | "Freezing"
  chilly       | "Chilly"
  content      | "Just right"
  sweating     | "Too warm"
  scalded      | "Scalding"
}

pub fn mood_in(water: Temperature?) -> Mood {
  match water else return :dry {
    ..=319 => :freezing
    320..=359 => :chilly
    360..=410 => :content
    411..=449 => :sweating
    else => :scalded
  }
}

pub table Cry | words: Str {
  oi          | "Oi!"
  eek         | "EEEK!"
  ooh         | "Ooh!"
  aah         | "Aaah…"
  ow          | "Ow!"
  yeow        | "YEEOW!"
}

// Only a return to comfort is a relief.
table cry_for(before: Mood, after: Mood) -> Cry {
  _        | :dry      => :oi
  _        | :freezing => :eek
  _        | :chilly   => :ooh
  :content | :content  => :ooh
  _        | :content  => :aah
  _        | :sweating => :ow
  _        | :scalded  => :yeow
}

// `degree` is a note of the bathroom's scale. A bigger shock gets a higher one.
pub data Yelp { cry: Cry, degree: Int }

const least_swing = 20
const ticks_for_breath = 4

pub type Bather { used_to: Temperature?, breathless_for: Int = 0 }

pub fn Bather.new(water: Temperature?) -> Bather { Bather { used_to: water } }

// Lets one tick pass under this water.
pub fn Bather.feel(edit self, water: Temperature?) -> Yelp? {
  // Steady water never gets a yelp.
  claim if water == old @used_to { result is none }
  claim if result is not none { @used_to == water }

  if @breathless_for > 0 {
    @breathless_for -= 1
    return none
  }

  shock = swing(@used_to, water)
  if shock < least_swing { return none }
  cry = cry_for(mood_in(@used_to), mood_in(water))
  @used_to = water
  @breathless_for = ticks_for_breath - 1
  Yelp { cry, degree: 5 + min(shock / 25, 5) }
}

// Water that starts or stops is as much of a shock as five degrees.
fn swing(before: Temperature?, after: Temperature?) -> Int {
  match (before, after) {
    (some(from), some(to)) => (to - from).abs()
    (none, none) => 0
    else => 50
  }
}

expect mixed(200, 200) == 385 and mixed(300, 100) == 552 and mixed(0, 1) == 50

expect [319, 320, 359, 360, 410, 411, 449, 450].map(it => mood_in(it))
  == [:freezing, :chilly, :chilly, :content, :content, :sweating, :sweating, :scalded]

fn cries(waters: [Temperature?]) -> List<Text> {
  var bather = Bather(385)
  waters.map(water => bather.feel(water)?.cry.words else "")
}

test "a slow drift gets a yelp once it adds up" {
  expect cries([380, 372, 366, 365, 365]) == ["", "", "", "Ooh!", ""]
}

test "the bather catches a breath between yelps" {
  expect cries([500, 200, 200, 200, 200, 200]) == ["YEEOW!", "", "", "", "EEEK!", ""]
}

test "the bather complains once when the water stops" {
  expect cries([none, none, none, none, none, 385]) == ["Oi!", "", "", "", "", "Aaah…"]
}
