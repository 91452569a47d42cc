// The small parts that the sounds are built from. A `rate` is in samples a second.
import math { pi, tau }

pub data Stereo { left: F64 = 0.0, right: F64 = 0.0 }

// Mixes in a sample. `pan` runs from 0 at the left to 1 at the right.
pub fn Stereo.add(edit self, sample: F64, pan: F64) {
  @left += sample * (1.0 - 0.7 * pan)
  @right += sample * (0.3 + 0.7 * pan)
}

const boost = 1.7

// What a sample of the mix is at the speaker. A quiet one is just boosted, and any is kept between
// -1 and 1.
pub fn limited(sample: F64) -> F64 {
  boosted = boost * sample
  boosted / (1.0 + boosted * boosted).sqrt()
}

pub fn unlimited(heard: F64) -> F64 { heard / (1.0 - heard * heard).sqrt() / boost }

expect unlimited(limited(0.8)).is_near(0.8, 1e-9)

// White noise from -1 to 1, by a generator that's cheap enough to run for every sample.
pub type Noise { state: u32 = 1 }

pub fn Noise.new() -> Noise { Noise {} }

pub fn Noise.next(edit self) -> F64 {
  @state = @state *% 1_664_525 +% 1_013_904_223
  F64(@state) / 2_147_483_648.0 - 1.0
}

// A state-variable filter, which stays stable however fast it's retuned. It passes its own
// frequency unchanged.
pub type BandPass { gain: F64 = 0.0, damping: F64 = 1.0, band: F64 = 0.0, low: F64 = 0.0 }

pub fn BandPass.new() -> BandPass { BandPass {} }

pub fn BandPass.tune(edit self, hertz: F64, sharpness: F64, rate: F64) {
  @gain = (pi * min(hertz / rate, 0.45)).tan()
  @damping = 1.0 / sharpness
}

pub fn BandPass.next(edit self, input: F64) -> F64 {
  band = (@band + @gain * (input - @low)) / (1.0 + @gain * (@gain + @damping))
  @band = 2.0 * band - @band
  @low += 2.0 * @gain * band
  band * @damping
}

// A sine wave that dies away, as each overtone of struck metal does.
pub type Ring { turn: F64, decay: F64, now: F64, before: F64 }

// It falls to a third or so in `seconds`.
pub fn Ring.new(hertz: F64, seconds: F64, level: F64, rate: F64) -> Ring {
  angle = tau * min(hertz / rate, 0.45)
  kept = (-1.0 / (seconds * rate)).exp()
  Ring { turn: 2.0 * kept * angle.cos(), decay: kept * kept, now: level * angle.sin(), before: 0.0 }
}

pub fn Ring.next(edit self) -> F64 {
  sample = @now
  @now = @turn * sample - @decay * @before
  @before = sample
  sample
}
