// The sound of one bang: a few overtones of struck metal, a thump and a click.
import ../rules/bathroom { Bang, Struck }
import ../rules/lane { heft }
import ../rules/layout
import ../rules/plumbing { Cushion, Length, longest }
import ../rules/song { hertz, scale_pitch }
import ./parts { Noise, Ring, Stereo }

// `degree` is the note that a pipe one tick long gives, and each further tick is a note lower. It
// rings for about `seconds`.
data Metal { degree: Int, seconds: F64, overtones: [F64; 3], thump: F64 }

table metal_of(struck: Struck) -> Metal {
  :snapped_tap => Metal { degree: 6, seconds: 0.07, overtones: [2.32, 4.25, 9.38], thump: 1.3 }
  :shut_tap    => Metal { degree: 11, seconds: 0.045, overtones: [2.57, 4.1, 6.9], thump: 0.6 }
  :bend        => Metal { degree: 14, seconds: 0.16, overtones: [2.76, 5.4, 8.93], thump: 0.35 }
  :dead_end    => Metal { degree: 8, seconds: 0.09, overtones: [2.0, 3.93, 6.2], thump: 1.4 }
  :boiler      => Metal { degree: 6, seconds: 0.4, overtones: [1.5, 2.44, 4.02], thump: 0.5 }
}

// No echo may peak above its snap, even if that was in a cushion that has since been pulled off. So
// a cushioned snap gets back some of what its dullness costs it, and the fittings that a strong
// pulse can reach are turned down. The dead ends and the boiler are beyond a tee, and get little.
table loudness_of(struck: Struck, cushion: Cushion) -> F64 {
  :snapped_tap         | :bare or :loose => 1.0
  :snapped_tap         | _               => 1.3
  :bend                | _               => 0.59
  :shut_tap            | _               => 0.8
  :dead_end or :boiler | _               => 1.0
}

// A cushion dulls a bang and cuts it short, as well as weakening it.
table brightness_in(cushion: Cushion) -> F64 {
  :bare or :loose => 1.0
  :sock           => 0.5
  :towel          => 0.25
}

pub type Clang { rings: List<Ring>, click: F64, pan: F64, samples_left: Int }

fn level_of(bang: Bang) -> F64 {
  0.34 * loudness_of(bang.struck, bang.cushion) * heft(bang.strength)
}

fn pan_of(bang: Bang) -> F64 { F64(layout.end_of(bang.fitting).x) / layout.width }

pub fn Clang.new(bang: Bang, gain: F64, rate: F64) -> Clang {
  (metal, brightness) = (metal_of(bang.struck), brightness_in(bang.cushion))
  (level, pan) = (gain * level_of(bang), pan_of(bang))
  seconds = metal.seconds * brightness
  lowest = hertz(scale_pitch(metal.degree + 1 - bang.length))
  var rings: List<Ring> = [
    Ring(lowest, seconds, level, rate),
    Ring(82.0, 0.035, level * metal.thump, rate),
  ]
  for i, ratio in metal.overtones {
    share = (0.7 * brightness).powi(i + 1)
    rings.push(Ring(lowest * ratio, seconds / ratio.sqrt(), level * share, rate))
  }

  samples_left = (8.0 * max(seconds, 0.035) * rate).to_int_clamped()
  Clang { rings, click: level * brightness * brightness, pan, samples_left }
}

pub fn Clang.is_over(self) -> Bool { @samples_left <= 0 }

fn click_kept_at(rate: F64) -> F64 { 1.0 - 300.0 / rate }

pub fn Clang.play(edit self, edit out: [Stereo], edit noise: Noise, rate: F64) {
  click_kept = click_kept_at(rate)
  for edit frame in out {
    var sample = @click * noise.next()
    @click *= click_kept
    for edit ring in @rings { sample += ring.next() }
    frame.add(sample, @pan)
  }

  if @click < 0.000_001 { @click = 0.0 }
  @samples_left -= out.size
}

// A bang's click is noise, so its peak differs a little each time.
pub data Peak { least: F64, most: F64 }

// A bang's peak in the louder side of the mix, at a gain of 1.
pub fn peak_of(bang: Bang) -> Peak {
  var sides = Stereo {}
  sides.add(level_of(bang), pan_of(bang))
  level = max(sides.left, sides.right)
  unit = unit_peaks[Int(bang.struck)][Int(bang.cushion)][bang.length - 1]
  Peak { least: level * unit.least, most: level * unit.most }
}

// These are measured as the page is built, since the audio thread has no time for that.
const unit_peaks: List<List<List<Peak>>> = Struck.all.map(struck => {
  Cushion.all.map(cushion => List.filled_by(longest, i => unit_peak(struck, cushion, i + 1)))
})

// The peak at a level of 1. It comes in the first 16 ms, before the room's first echo.
fn unit_peak(struck: Struck, cushion: Cushion, length: Length) -> Peak {
  bang = Bang { struck, cushion, length, fitting: :rising_main, strength: 1 }
  rate = 48_000.0
  var clang = Clang(bang, 1.0 / level_of(bang), rate), rings_alone = 0.0, most = 0.0
  for _ in 0..16 * 48 {
    var sample = 0.0
    for edit ring in clang.rings { sample += ring.next() }
    rings_alone = max(rings_alone, sample.abs())
    most = max(most, sample.abs() + clang.click)
    clang.click *= click_kept_at(rate)
  }

  // The click nearly always adds to the rings. No snap in 100,000 was under either of these shares.
  Peak { least: max(0.96 * rings_alone, 0.78 * most), most }
}

test "a snap peaks within its range, whatever its click" {
  set_time_limit(120s)
  (cushion, length, rate) = (each(Cushion.all), each(1..=8), each(44_100.0, 48_000.0))
  bang = Bang { struck: :snapped_tap, fitting: :cistern, strength: 30_000, length, cushion }
  range = peak_of(bang)
  var noise = Noise()
  for _ in 0..200 {
    var frames = List.filled(800, Stereo {}), clang = Clang(bang, 1.0, rate)
    clang.play(edit frames, edit noise, rate)
    peak = frames.map(frame => frame.right.abs()).max() else panic("there are frames")
    expect range.least <= peak <= 1.001 * range.most
  }
}
