// The bather's voice, which is a buzz that three filters shape into vowels.
import math { tau }
import ../rules/bather { Cry, Yelp }
import ../rules/song { hertz, scale_pitch }
import ./parts { BandPass, Noise, Stereo }

// A vowel is told by the mouth's three lowest resonances, in hertz.
table Vowel | first: F64 | second: F64 | third: F64 {
  ee        | 330.0      | 2350.0      | 3050.0
  ah        | 780.0      | 1220.0      | 2650.0
  aw        | 560.0      | 880.0       | 2500.0
  oo        | 340.0      | 780.0       | 2350.0
}

// A cry moves through three vowels and three pitches, which are semitones from its own note.
data Shape { vowels: [Vowel; 3], bends: [F64; 3], seconds: F64, level: F64 }

table shape_of(cry: Cry) -> Shape {
  :oi   => Shape { vowels: [:aw, :aw, :ee], bends: [-4.0, 0.0, -2.0], seconds: 0.3, level: 0.7 }
  :eek  => Shape { vowels: [:ee, :ee, :ee], bends: [0.0, 12.0, 13.0], seconds: 0.36, level: 0.7 }
  :ooh  => Shape { vowels: [:oo, :oo, :oo], bends: [-3.0, 5.0, 0.0], seconds: 0.3, level: 0.55 }
  :aah  => Shape { vowels: [:ah, :ah, :aw], bends: [0.0, -5.0, -12.0], seconds: 0.55, level: 0.5 }
  :ow   => Shape { vowels: [:ah, :ah, :oo], bends: [-2.0, 0.0, -5.0], seconds: 0.28, level: 0.7 }
  :yeow => Shape { vowels: [:ee, :ah, :oo], bends: [-3.0, 7.0, -2.0], seconds: 0.48, level: 0.9 }
}

pub type Voice {
  shape: Shape,
  pitch: F64,
  age: F64 = 0.0,
  phase: F64 = 0.0,
  mouth: [BandPass; 3] = [BandPass(); 3],
}

pub fn Voice.new(yelp: Yelp) -> Voice {
  Voice { shape: shape_of(yelp.cry), pitch: scale_pitch(yelp.degree) }
}

pub fn Voice.is_over(self) -> Bool { @age >= @shape.seconds }

pub fn Voice.play(edit self, edit out: [Stereo], edit noise: Noise, rate: F64) {
  progress = min(@age / @shape.seconds, 1.0)
  @mouth[0].tune(along(@shape.vowels.map(it => it.first), progress), 4.0, rate)
  @mouth[1].tune(along(@shape.vowels.map(it => it.second), progress), 7.0, rate)
  @mouth[2].tune(along(@shape.vowels.map(it => it.third), progress), 9.0, rate)
  quaver = 0.35 * (tau * 9.0 * @age).sin()
  stride = hertz(@pitch + along(@shape.bends, progress) + quaver) / rate

  for edit frame in out {
    @age += 1.0 / rate
    @phase += stride
    if @phase >= 1.0 { @phase -= 1.0 }
    buzz = sawtooth(@phase, stride) + 0.15 * noise.next()
    vowel = @mouth[0].next(buzz) + @mouth[1].next(buzz) + 0.6 * @mouth[2].next(buzz)
    swell = min(@age / 0.02, (@shape.seconds - @age) / 0.1).clamp(0.0, 1.0)
    frame.add(0.55 * vowel * swell * @shape.level, 0.5)
  }
}

// Moves from the first of three values to the second in a third of the time, and then to the last.
fn along(values: [F64], progress: F64) -> F64 {
  if progress < 1.0 / 3.0 { return values[0] + (values[1] - values[0]) * progress * 3.0 }
  values[1] + (values[2] - values[1]) * (1.5 * progress - 0.5).powi(2)
}

// The drop is rounded over two samples, since a sharp one would add tones that aren't in tune.
fn sawtooth(phase: F64, stride: F64) -> F64 {
  ramp = 2.0 * phase - 1.0
  if phase < stride { return ramp + (1.0 - phase / stride).powi(2) }
  if phase > 1.0 - stride { return ramp - (1.0 - (1.0 - phase) / stride).powi(2) }
  ramp
}
