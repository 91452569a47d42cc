import math { tau }
import ../rules/bather { Cry, Yelp }
import ../rules/bathroom { Bang, Bathroom, Struck }
import ../rules/flow { Flows }
import ../rules/plumbing { Cushion, Length, Opening, Openings, Pipe, Pipework, resting_openings }

const rate = 24_000.0

fn synth_with(openings: Openings) -> Synth {
  var synth = Synth(rate)
  synth.follow(Cue { flows: Flows(Pipework {}, openings).at_taps(), volume: 1.0 })
  _ = listen(edit synth, 0.3)
  synth
}

// What the left ear hears next.
fn listen(edit synth: Synth, seconds: F64) -> List<F64> {
  var heard = List<F64>(), block = List.filled(240, F32(0.0))
  while F64(heard.size) < seconds * rate {
    synth.fill(edit block)
    for i in 0..block.size by 2 { heard.push(F64(block[i])) }
  }

  heard
}

fn peak(samples: [F64]) -> F64 { samples.map(it => it.abs()).max() else 0.0 }

// How much of one frequency is in the samples.
fn level_at(samples: [F64], hertz: F64) -> F64 {
  var sine = 0.0, cosine = 0.0
  for i, sample in samples {
    sine += sample * (tau * hertz * F64(i) / rate).sin()
    cosine += sample * (tau * hertz * F64(i) / rate).cos()
  }

  2.0 * sine.hypot(cosine) / F64(samples.size)
}

// The loudest of the semitones from A2 to A6, as a MIDI note.
fn loudest_note(samples: [F64]) -> Int {
  notes = List.filled_by(49, i => 45 + i)
  notes.max_by(note => level_at(samples, 440.0 * 2.0.pow(F64(note - 69) / 12.0))) else 0
}

test "a bathroom with every tap shut is silent" {
  var synth = synth_with([0; 6])
  expect peak(listen(edit synth, 0.2)) < 1e-9
}

test "a tap is heard at the note that its card shows, and lower once another steals from it" {
  var synth = synth_with([0, 0, 0, 0, 0, 50])
  expect loudest_note(listen(edit synth, 0.15)) == 62

  // The bucket gushes, which leaves the cistern with G3.
  synth.follow(Cue { flows: Flows(Pipework {}, [0, 0, 0, 0, 100, 50]).at_taps(), volume: 1.0 })
  _ = listen(edit synth, 0.5)
  expect loudest_note(listen(edit synth, 0.15)) == 55
}

test "a tap only hisses on either side of its range" {
  // These flows are 2.75, 2.87, 6.37 and 6.43, and the notes at the ends are near 160 and 340 Hz.
  for (opening, hertz, is_singing) in [
    (19, 160.0, false), (20, 160.0, true), (64, 348.0, true), (65, 348.0, false),
  ] {
    var synth = synth_with([0, 0, 0, 0, 0, opening])
    heard = listen(edit synth, 0.05)
    expect peak(heard) > 0.001 and (level_at(heard, hertz) > 0.005) == is_singing
  }
}

test "a volume of 0 is silence" {
  var synth = synth_with([30; 6])
  expect peak(listen(edit synth, 0.1)) > 0.05
  synth.follow(Cue { flows: Flows(Pipework {}, [30; 6]).at_taps(), volume: 0.0 })
  _ = listen(edit synth, 0.4)
  expect peak(listen(edit synth, 0.1)) == 0.0
}

fn sound_of(beat: Beat, seconds: F64) -> List<F64> {
  var synth = synth_with([0; 6])
  synth.follow(Cue {
    flows: Flows(Pipework {}, [0; 6]).at_taps(),
    volume: 1.0,
    beats: [(0.0, beat)],
  })

  listen(edit synth, seconds)
}

const at_bend = Bang {
  struck: :bend,
  fitting: :hot_arm,
  strength: 40_000,
  length: 2,
  cushion: :bare,
}

test "a longer pipe clangs lower" {
  expect loudest_note(sound_of(Beat { bangs: [at_bend] }, 0.2)) == 76
  expect loudest_note(sound_of(Beat { bangs: [Bang { ..at_bend, length: 7 }] }, 0.2)) == 64
}

test "a weaker or a cushioned knock is quieter" {
  changes = [at_bend, Bang { ..at_bend, strength: 10_000 }, Bang { ..at_bend, cushion: :towel }]
  peaks = changes.map(bang => peak(sound_of(Beat { bangs: [bang] }, 0.1)))
  expect 0.0 < peaks[1] < 0.7 * peaks[0] and 0.0 < peaks[2] < 0.7 * peaks[0]
}

test "every cry is heard, and then ends" (cry: Cry) {
  heard = sound_of(Beat { yelp: Yelp { cry, degree: 7 } }, 1.5)
  expect peak(heard) > 0.1 and peak(heard[heard.size - 1000..]) < 0.001
}

test "the worst din doesn't clip" {
  heard = sound_of(Beat { bangs: List.filled(60, Bang { ..at_bend, strength: 9_000_000 }) }, 0.2)
  expect peak(heard) > 0.9 and heard.all(sample => -1.0 <= sample <= 1.0)
}

test "the room rings on only briefly, once the taps have stopped" {
  var synth = synth_with([30; 6])
  sung = peak(listen(edit synth, 0.1))
  synth.follow(Cue { flows: [0, 0, 0, 0, 0, 0], volume: 1.0 })
  _ = listen(edit synth, 0.5)
  expect peak(listen(edit synth, 0.1)) < 0.005 * sung
}

// The lowest semitone that stands out. A reedy note's octave can be louder than the note itself.
fn lowest_note(samples: [F64]) -> Int? {
  levels = List.filled_by(49, i => level_at(samples, 110.0 * 2.0.pow(F64(i) / 12.0)))
  loudest = try levels.max()
  45 + try levels.find_where(level => level > 0.5 * loudest)
}

test "each tap's flow reaches its own whistle" {
  // A flow at 7/12 of a tap's range is the middle of its fourth note.
  for (tap, note) in [
    (Tap.basin, 84),
    (:bath, 52),
    (:hot_shower, 72),
    (:cold_shower, 76),
    (:bucket, 67),
    (:cistern, 60),
  ] {
    var synth = synth_with([0; 6]), flows = List<Flow>.filled(6, 0)
    flows[Int(tap)] = tap.low + (tap.high - tap.low) * 7 / 12
    synth.follow(Cue { flows, volume: 1.0 })
    _ = listen(edit synth, 0.2)
    expect lowest_note(listen(edit synth, 0.15)) == note
  }
}

test "every beat of a cue is heard at its own time, and a bang on its own side" {
  var synth = synth_with([0; 6])
  (left, right) = (Bang { ..at_bend, fitting: :ceiling }, Bang { ..at_bend, fitting: :cistern_arm })
  beats = [(0.0, Beat { bangs: [right] }), (80.0, Beat { bangs: [left] })]
  synth.follow(Cue { flows: [0, 0, 0, 0, 0, 0], volume: 1.0, beats })

  // The timetable holds each back by 35 ms, and this is the left ear.
  expect peak(listen(edit synth, 0.03)) < 1e-9
  first = peak(listen(edit synth, 0.08))
  expect first > 0.1 and peak(listen(edit synth, 0.02)) > 1.5 * first
}

// The peak of a bang that's heard alone, at full volume, in whichever speaker is louder. Its click
// is noise, of which `noise_skipped` picks another stretch.
fn peak_alone(bang: Bang, sample_rate: F64 = 48_000.0, noise_skipped: u8 = 0) -> F64 {
  var synth = Synth(sample_rate)
  var block = List.filled(2 * (0.06 * sample_rate).to_int_clamped(0), F32(0.0))
  (synth.wanted_volume, synth.volume) = (1.0, 1.0)
  for _ in 0..noise_skipped { _ = synth.noise.next() }
  synth.strike(Beat { bangs: [bang] })
  synth.fill(edit block)
  peak(block.map(sample => F64(sample)))
}

test "an elbow's clang is no louder than its snap, and is still easy to hear" {
  (tap, delay) = each((Tap.hot_shower, 2), (Tap.cistern, 2), (Tap.cold_shower, 1))
  var room = Bathroom(Pipework {}, resting_openings)
  room.turn(tap, 50)
  _ = room.tick()
  room.turn(tap, 0)
  heard = List.filled_by(delay + 1, _ => room.tick().bangs)
  (snap, clang) = (heard[0][0], heard[delay][0])
  expect snap.struck == :snapped_tap and clang.struck == :bend
  expect 0.6 * peak_alone(snap) < peak_alone(clang) <= peak_alone(snap)
}

// Snaps a tap, and refits the pipes as its pulse sets off. It returns the snap's bang, and then the
// strongest of each sound that comes of it.
fn bangs_from(tap: Tap, openings: Openings, pipework: Pipework, refitted: Pipework) -> List<Bang> {
  var room = Bathroom(pipework, openings), strongest = Map<Bang, Int>()
  room.turn(tap, 0)
  loop {
    for bang in room.tick().bangs {
      edit strength = strongest.get_or_insert(Bang { ..bang, strength: 0 }, 0)
      strength = max(strength, bang.strength)
    }

    if room.knocks.is_quiet() {
      return strongest.map((bang, strength) => Bang { ..bang, strength })
    }

    room.pipework = refitted
  }
}

test "no bang is louder than the snap that it came from, whatever the taps and the pipes" (
  tap: Tap,
  openings: Openings,
  pipework: Pipework,
  refitted: Pipework?,
  is_cd_rate: Bool,
  noise_skipped: u8,
) {
  sample_rate = if is_cd_rate { 44_100.0 } else { 48_000.0 }
  bangs = bangs_from(tap, openings, pipework, refitted else pipework)
  snap = peak_alone(bangs.first() else return, sample_rate)
  for echo in bangs[1..] { expect peak_alone(echo, sample_rate, noise_skipped) <= snap }
}

// The echoes are at their strongest here, since bare pipes of one length keep the pulses in step.
test "no bang is louder than a cushioned snap, even if the cushion is pulled off behind it" {
  (tap, length, cushion) = (each(Tap.all), each(1, 2, 5, 8), each(Cushion.all))
  var openings: Openings = [0; 6], bare = Pipework { lengths: [length; 20] }
  openings[Int(tap)] = 100
  var cushioned = copy bare
  cushioned.cushions[Int(tap.pipe)] = cushion
  bangs = bangs_from(tap, openings, cushioned, bare)
  expect bangs.size > 3
  snap = peak_alone(bangs[0])
  for echo in bangs[1..] { expect peak_alone(echo) <= snap }
}

test "a middling knock at any fitting is well above a tap's hiss" {
  bang = Bang { ..at_bend, struck: each(Struck.all), strength: 10_000, length: each(1..=8) }
  expect peak_alone(bang) > 0.15
}

test "a cushioned snap is quieter than a bare one" {
  bare = Bang { ..at_bend, struck: :snapped_tap, length: each(1..=8) }
  expect peak_alone(Bang { ..bare, cushion: each(Cushion.sock, Cushion.towel) }) < peak_alone(bare)
}

test "a snap on a loose pipe sounds just as on a bare one" {
  bare = Bang { ..at_bend, struck: :snapped_tap, length: each(1..=8) }
  expect sound_of(Beat { bangs: [Bang { ..bare, cushion: :loose }] }, 0.1)
    == sound_of(Beat { bangs: [bare] }, 0.1)
}

// Snaps a tap on a fresh page, and makes a pipe loose after some ticks. It returns each tick's
// bangs, from the snap's on.
fn loosened_after(ticks: Int, pipe: Pipe, tap: Tap, opening: Opening) -> List<List<Bang>> {
  var room = Bathroom(Pipework {}, resting_openings)
  room.turn(tap, opening)
  room.turn(tap, 0)
  List.filled_by(12, tick => {
    if tick == ticks { room.pipework.cushions[Int(pipe)] = :loose }
    room.tick().bangs
  })
}

fn expect_bang(bangs: [Bang], struck: Struck, strength: Int, wanted_peak: F64) {
  bang = bangs.first_where(it => it.struck == struck and it.strength == strength)
    else panic("there's no such bang")
  expect (peak_alone(bang) - wanted_peak).abs() < 0.06 * wanted_peak
}

test "a loose radiator pipe doubles its own thunk and bong, and not the hot run's" {
  (ticks, thunk, bong) = each((0, 0.44, 0.42), (12, 0.22, 0.21))
  heard = loosened_after(ticks, :radiator, :basin, 41)
  expect heard[0][0].strength == 29_500
  expect_bang(heard[8], :dead_end, 1513, thunk)
  expect_bang(heard[11], :boiler, 1452, bong)
  expect_bang(heard[11], :boiler, 3117, 0.29)
}

test "a loose bidet arm doubles its elbow's clang, and not the thunk beyond" {
  (ticks, clang) = each((0, 0.52), (12, 0.26))
  heard = loosened_after(ticks, :bidet_arm, :bucket, 48)
  expect_bang(heard[4], :bend, 8046, clang)
  expect (peak_alone(heard[8].filter(it => it.struck == :dead_end)[0]) - 0.40).abs() < 0.01
}

test "a pipe that's made loose while a knock is on its way doubles that" {
  (ticks, thunk) = each((10, 0.39), (12, 0.19))
  expect_bang(loosened_after(ticks, :bidet, :cold_shower, 40)[11], :dead_end, 1501, thunk)
}

test "a loose pipe bangs at the same pitch" {
  loose = loosened_after(0, :bidet_arm, :bucket, 48)[4].filter(it => it.struck == :bend)[0]
  expect loose.cushion == :loose and loudest_note(sound_of(Beat { bangs: [loose] }, 0.2)) == 76
}

// Each echo lies between its bare peak and its snap's, whatever their clicks. How near it comes to
// double, or to its snap, is judged on one stretch of noise.
fn expect_doubled_under(
  snap: Bang,
  echoes: [Bang],
  sample_rate: F64 = 48_000.0,
  noise_skipped: (u8, u8) = (0, 0),
) {
  (ceiling, usual_ceiling) = (peak_alone(snap, sample_rate, noise_skipped.0), peak_alone(snap))
  for loose in echoes {
    bare = Bang { ..loose, cushion: :bare }
    peaks = [bare, loose].map(bang => peak_alone(bang, sample_rate, noise_skipped.1))
    expect peaks[0] <= peaks[1] <= ceiling
    twice = 2.0 * peak_alone(bare)
    expect min(0.95 * twice, 0.72 * usual_ceiling) < peak_alone(loose) < 1.06 * twice
  }
}

test "a loose pipe doubles a bang, or else takes it to just under its snap" (
  tap: Tap,
  openings: Openings,
  pipework: Pipework,
  lengths: [Length; 20],
  is_cd_rate: Bool,
  noise_skipped: (u8, u8),
) {
  set_time_limit(120s)
  sample_rate = if is_cd_rate { 44_100.0 } else { 48_000.0 }
  bangs = bangs_from(tap, openings, pipework, Pipework { lengths, cushions: [Cushion.loose; 20] })
  expect_doubled_under(bangs.first() else return, bangs[1..], sample_rate, noise_skipped)
}

test "so it does with the pulses in step, and a cushion pulled off behind the snap" {
  set_time_limit(120s)
  (tap, length, cushion) = (each(Tap.all), each(1, 2, 5, 8), each(Cushion.all))
  var openings: Openings = [0; 6]
  openings[Int(tap)] = 100
  loose = Pipework { lengths: [length; 20], cushions: [Cushion.loose; 20] }
  bangs = bangs_from(tap, openings, Pipework { ..loose, cushions: [cushion; 20] }, loose)
  expect_doubled_under(bangs[0], bangs[1..])
}

test "the elbow next to a snap is louder on a loose pipe, though it can't be doubled" {
  heard = loosened_after(0, :cistern, :cistern, 50)
  (snap, clang) = (peak_alone(heard[0][0]), heard[2][0])
  bare = peak_alone(Bang { ..clang, cushion: :bare })
  expect 1.1 * bare < peak_alone(clang) <= snap < 2.0 * bare
}

test "snaps that meet in step on a loose pipe may bang louder than either, but not than both" {
  var room = Bathroom(Pipework { cushions: [Cushion.loose; 20] }, [0; 6])
  heard = List.filled_by(7, tick => {
    room.turn(:cistern, if tick % 4 == 0 { 30 } else { 0 })
    room.turn(:cistern, 0)
    room.tick().bangs
  })

  snap = peak_alone(heard[0][0])
  clang = heard[6].map(bang => peak_alone(bang)).max() else panic("the elbow clangs")
  expect snap < clang < 1.2 * snap
}

test "a faint snap's loose clang stays under it, between two hard snaps" {
  var room = Bathroom(Pipework { cushions: [Cushion.loose; 20] }, [0; 6])
  openings: [Opening] = [100, 7, 100, 0]
  heard = openings.map(opening => {
    room.turn(:cistern, opening)
    room.turn(:cistern, 0)
    room.tick().bangs
  })

  for at in 0..2 { expect_doubled_under(heard[at][0], heard[at + 2][..1]) }
}
