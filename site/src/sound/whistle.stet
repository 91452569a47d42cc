// The sound of one tap: its note while it sings, and the hiss of its water.
import math { tau }
import ../rules/plumbing { Flow, Tap }
import ../rules/song { hertz, song }
import ./parts { BandPass, Noise, Stereo }

// The big valves groan like reeds, and the small ones are nearly pure. `flutter` is in hertz.
data Timbre { reediness: F64, level: F64, flutter: F64, pan: F64 }

table timbre_of(tap: Tap) -> Timbre {
  :basin       => Timbre { reediness: 0.25, level: 0.07, flutter: 6.3, pan: 0.1 }
  :bath        => Timbre { reediness: 2.4, level: 0.15, flutter: 4.1, pan: 0.3 }
  :hot_shower  => Timbre { reediness: 0.8, level: 0.11, flutter: 5.2, pan: 0.42 }
  :cold_shower => Timbre { reediness: 0.45, level: 0.1, flutter: 5.7, pan: 0.58 }
  :bucket      => Timbre { reediness: 1.1, level: 0.12, flutter: 4.8, pan: 0.72 }
  :cistern     => Timbre { reediness: 1.7, level: 0.13, flutter: 4.4, pan: 0.9 }
}

const glide_seconds = 0.035
const fade_seconds = 0.008

pub type Whistle {
  tap: Tap,
  flow: Flow = 0,
  pitch: F64 = 60.0,
  level: F64 = 0.0,
  hiss: F64 = 0.0,
  phase: F64 = 0.0,
  flutter_phase: F64 = 0.0,
  breath: BandPass = BandPass(),
  splash: BandPass = BandPass(),
}

pub fn Whistle.new(tap: Tap) -> Whistle { Whistle { tap } }

pub fn Whistle.set_flow(edit self, flow: Flow) { @flow = flow }

pub fn Whistle.play(edit self, edit out: [Stereo], edit noise: Noise, rate: F64) {
  @play_water(edit out, edit noise, rate)
  sung = song(@tap, @flow)
  if sung is some(note) { @glide_to(note.pitch, F64(out.size) / rate) }
  @play_note(edit out, sung?.loudness else 0.0, edit noise, rate)
}

fn Whistle.glide_to(edit self, pitch: F64, seconds: F64) {
  // A note that starts from silence scoops up from a little below.
  if @level < 0.01 { @pitch = pitch - 1.0 }
  @pitch += (pitch - @pitch) * min(seconds / glide_seconds, 1.0)
  @flutter_phase = (@flutter_phase + seconds * timbre_of(@tap).flutter).floor_mod(1.0)
}

fn Whistle.play_note(edit self, edit out: [Stereo], loudness: F64, edit noise: Noise, rate: F64) {
  if loudness == 0.0 and @level < 0.0001 { return }
  timbre = timbre_of(@tap)
  frequency = hertz(@pitch + 0.09 * (tau * @flutter_phase).sin())
  @breath.tune(2.0 * frequency, 14.0, rate)
  for edit frame in out {
    @level += (loudness - @level) / (fade_seconds * rate)
    @phase += frequency / rate
    if @phase >= 1.0 { @phase -= 1.0 }
    angle = tau * @phase
    tone = 0.5 * (angle.sin() + (angle + timbre.reediness * @level * angle.sin()).sin())
    frame.add((tone + 1.2 * @breath.next(noise.next())) * @level * timbre.level, timbre.pan)
  }
}

fn Whistle.play_water(edit self, edit out: [Stereo], edit noise: Noise, rate: F64) {
  if @flow == 0 and @hiss < 0.000_001 { return }
  (wanted, pan) = (F64(@flow) / 24_000.0, timbre_of(@tap).pan)
  @splash.tune(1500.0 + 2.0 * F64(@flow), 0.9, rate)
  for edit frame in out {
    @hiss += (wanted - @hiss) / (fade_seconds * rate)
    frame.add(@splash.next(noise.next()) * @hiss, pan)
  }
}
