// The page's beats reach the audio thread a few milliseconds early or late, as its frames do. This
// holds each back a little, so that they're heard as evenly as they were meant. Times are in ms.
import ../rules/bather { Yelp }
import ../rules/bathroom { Beat }

const usual_wait = 35.0
const longest_wait = 120.0

// `offset` turns a time on the page's clock into one on the audio's.
pub type Timetable { now: F64 = 0.0, offset: F64 = 0.0, waiting: List<(F64, Beat)> = [] }

pub fn Timetable.new() -> Timetable { Timetable {} }

pub fn Timetable.add(edit self, page_time: F64, beat: Beat) {
  wait = page_time + @offset - @now

  // If the audio's clock has stopped, the beats that it missed mustn't all sound when it goes on.
  if wait > longest_wait { @waiting.clear() }
  if wait < 0.0 or wait > longest_wait {
    @offset = @now + usual_wait - page_time
  } else if wait > 1.5 * usual_wait {
    // After a late frame, the lag is made up too slowly to hear.
    @offset -= 2.0
  }

  @waiting.push((page_time + @offset, beat))
}

// Lets time pass, and returns the beat that has fallen due, if there's one.
pub fn Timetable.advance(edit self, ms: F64) -> Beat? {
  @now += ms
  if (try @waiting.first()).0 > @now { return none }
  @waiting.remove(0).1
}

test "beats that come unevenly are heard evenly" {
  var timetable = Timetable(), heard = List<Int>()
  for now in 0..600 {
    if [3, 141, 250, 390].find(now) is some(i) { timetable.add(9000.0 + 125.0 * F64(i), Beat {}) }
    if timetable.advance(1.0) is not none { heard.push(now + 1) }
  }

  expect heard == [38, 163, 288, 413]
}

test "beats don't pile up while the audio is stopped" {
  var timetable = Timetable()
  for i in 0..100 { timetable.add(125.0 * F64(i), Beat {}) }
  expect List.filled_by(500, _ => timetable.advance(1.0)).count(it => it is not none) == 1
}

test "of the beats that a stalled page sends all at once, only the latest is heard" {
  var timetable = Timetable()
  latest = Beat { yelp: Yelp { cry: :oi, degree: 7 } }
  timetable.add(9000.0, Beat {})
  timetable.add(9125.0, latest)
  expect List.filled_by(500, _ => timetable.advance(1.0)).filter_map(it => it) == [latest]
}
