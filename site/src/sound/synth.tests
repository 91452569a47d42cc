import math { tau }
import ../rules/plumbing { Openings, Pipework }

const rate = 24_000.0

fn synth_with(openings: Openings) -> Synth {
  var synth = Synth(rate)
  synth.set_volume(1.0)
  synth.set_flows(Flows(Pipework {}, openings))
  _ = listen(edit synth, 0.3)
  synth
}

// What the left ear hears next.
fn listen(edit synth: Synth, seconds: F64) -> List<F64> {
  var heard = List<F64>(), block = List.filled(240, F32(0.0))
  while F64(heard.size) < seconds * rate {
    synth.fill(edit block)
    for i in 0..block.size by 2 { heard.push(F64(block[i])) }
  }

  heard
}

fn peak(samples: [F64]) -> F64 { samples.map(it => it.abs()).max() else 0.0 }

// How much of one frequency is in the samples.
fn level_at(samples: [F64], hertz: F64) -> F64 {
  var sine = 0.0, cosine = 0.0
  for i, sample in samples {
    sine += sample * (tau * hertz * F64(i) / rate).sin()
    cosine += sample * (tau * hertz * F64(i) / rate).cos()
  }

  2.0 * sine.hypot(cosine) / F64(samples.size)
}

// The loudest of the semitones from A2 to A6, as a MIDI note.
fn loudest_note(samples: [F64]) -> Int {
  notes = List.filled_by(49, i => 45 + i)
  notes.max_by(note => level_at(samples, 440.0 * 2.0.pow(F64(note - 69) / 12.0))) else 0
}

test "a bathroom with every tap shut is silent" {
  var synth = synth_with([0; 6])
  expect peak(listen(edit synth, 0.2)) < 1e-9
}

test "a tap is heard at the note that its card shows, and lower once another steals from it" {
  var synth = synth_with([0, 0, 0, 0, 0, 50])
  expect loudest_note(listen(edit synth, 0.15)) == 62

  // The bucket gushes, which leaves the cistern with G3.
  synth.set_flows(Flows(Pipework {}, [0, 0, 0, 0, 100, 50]))
  _ = listen(edit synth, 0.5)
  expect loudest_note(listen(edit synth, 0.15)) == 55
}

test "a tap only hisses on either side of its range" {
  // These flows are 2.75, 2.87, 6.37 and 6.43, and the notes at the ends are near 160 and 340 Hz.
  for (opening, hertz, is_singing) in [
    (19, 160.0, false), (20, 160.0, true), (64, 348.0, true), (65, 348.0, false),
  ] {
    var synth = synth_with([0, 0, 0, 0, 0, opening])
    heard = listen(edit synth, 0.05)
    expect peak(heard) > 0.001 and (level_at(heard, hertz) > 0.005) == is_singing
  }
}

test "a volume of 0 is silence" {
  var synth = synth_with([30; 6])
  expect peak(listen(edit synth, 0.1)) > 0.05
  synth.set_volume(0.0)
  _ = listen(edit synth, 0.4)
  expect peak(listen(edit synth, 0.1)) == 0.0
}
