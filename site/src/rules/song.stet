// When a tap sings, and at what pitch. A pitch is a MIDI note number, so 69 is the A at 440 Hz and
// each 1 is a semitone.
import math { pi, tau }
import ./flow { Flows }
import ./plumbing { Flow, Opening, Openings, Pipework, Tap }

// The whole bathroom is tuned to A minor pentatonic, so that there are no wrong notes.
const scale = [0, 3, 5, 7, 10]
const lowest_a = 45

// The pitch that's this many notes of the scale above the lowest A.
pub fn scale_pitch(degree: Int) -> F64 {
  F64(lowest_a + 12 * degree.floor_div(5) + scale[degree.floor_mod(5)])
}

pub const notes_per_tap = 6
pub const middle_note = 3

table lowest_degree(tap: Tap) -> Int {
  :bath        => 0
  :cistern     => 3
  :bucket      => 6
  :hot_shower  => 8
  :cold_shower => 10
  :basin       => 13
}

pub fn pitch_of_note(tap: Tap, note: Int) -> F64 { scale_pitch(lowest_degree(tap) + note) }

// Where a pitch that a tap sings lies among its notes, so that 1.5 is halfway from note 1 to 2.
pub fn place_among_notes(tap: Tap, pitch: F64) -> F64 {
  var below = -1
  while pitch_of_note(tap, below + 1) <= pitch { below += 1 }
  (low, high) = (pitch_of_note(tap, below), pitch_of_note(tap, below + 1))
  F64(below) + (pitch - low) / (high - low)
}

expect [60.0, 61.0, 67.0, 72.0].map(pitch => place_among_notes(:bucket, pitch))
  == [0.0, 0.5, 3.0, 5.0]

// `loudness` is at most 1.
pub data Song { pitch: F64, loudness: F64 }

pub fn song(tap: Tap, flow: Flow) -> Song? {
  // A tap sings while its flow lies within its singing range, and only then.
  claim (result is not none) == (tap.low <= flow <= tap.high)

  if flow < tap.low or flow > tap.high { return none }
  share = F64(flow - tap.low) / F64(tap.high - tap.low)
  Song { pitch: pitch_at(tap, share), loudness: 0.55 + 0.45 * (pi * share).sin() }
}

// Nobody hears a tap that's been shut, whatever the others are doing.
pub proof fn a_shut_tap_is_silent(pipework: Pipework, openings: Openings, tap: Tap) {
  claim if openings[Int(tap)] == 0 { song(tap, Flows(pipework, openings).out_of(tap)) is none }
}

// The range is shared equally among the tap's notes. The pitch lingers on each and slides to the
// next, so it's easy to play in tune, and yet any change of flow bends it.
fn pitch_at(tap: Tap, share: F64) -> F64 {
  position = F64(lowest_degree(tap)) + share * F64(notes_per_tap) - 0.5
  below = position.floor().to_int() else panic("a share is finite")
  slide = linger(linger(position - F64(below)))
  scale_pitch(below) + slide * (scale_pitch(below + 1) - scale_pitch(below))
}

// Maps 0 to 1 onto itself, moving slowly at both ends.
fn linger(share: F64) -> F64 { share - 0.75 * (tau * share).sin() / tau }

// The opening at which a tap sings one of its notes, counted from 0, while the others stay as they
// are. If they leave it too little water for that, it's wide open.
pub fn opening_for_note(pipework: Pipework, openings: Openings, tap: Tap, note: Int) -> Opening {
  require 0 <= note < notes_per_tap

  wanted = tap.low + (tap.high - tap.low) * (2 * note + 1) / (2 * notes_per_tap)
  var trial = openings, previous_flow = 0
  for opening in 1..=100 {
    trial[Int(tap)] = opening
    flow = Flows(pipework, trial).out_of(tap)
    if flow >= wanted {
      return if flow - wanted <= wanted - previous_flow { opening } else { opening - 1 }
    }

    previous_flow = flow
  }

  100
}

const note_names: [Str] = ["C", "C♯", "D", "E♭", "E", "F", "F♯", "G", "A♭", "A", "B♭", "B"]

// The nearest note, such as "A4".
pub fn note_name(pitch: F64) -> Text {
  note = pitch.round().to_int() else panic("a pitch is finite")
  "{note_names[note.floor_mod(12)]}{note.floor_div(12) - 1}"
}

// What a tap is doing. A note is its pitch to the nearest semitone.
pub type Sound = shut | dribbling | note(F64) | gushing

pub fn sound(tap: Tap, opening: Opening, flow: Flow) -> Sound {
  match song(tap, flow) {
    some(sung) => :note(sung.pitch.round())
    none if opening == 0 => :shut
    none if flow < tap.low => :dribbling
    none => :gushing
  }
}

pub fn Sound.word(self) -> Text {
  match self {
    :shut => "shut"
    :dribbling => "dribbling"
    :note(pitch) => note_name(pitch)
    :gushing => "gushing"
  }
}

pub fn hertz(pitch: F64) -> F64 { 440.0 * ((pitch - 69.0) / 12.0).exp2() }
