// The loudest that a tap's note gets in the next few milliseconds, apart from its water's hiss.
fn note_peak(edit whistle: Whistle, ms: Int, rate: F64) -> F64 {
  var peak = 0.0
  for _ in 0..ms {
    silence = List.filled((rate / 1000.0).to_int_clamped(low: 1), Stereo {})
    var both = copy silence, hiss = copy silence, water = copy whistle
    var noise = Noise(), same_noise = Noise()
    whistle.play(edit both, edit noise, rate)
    water.play_water(edit hiss, edit same_noise, rate)
    for i, frame in both { peak = max(peak, (frame.left - hiss[i].left).abs()) }
  }

  peak
}

test "a tap's note is heard at both ends of its range, and not just beyond them" {
  for tap in Tap.all {
    for flow in [0, tap.low - 1, tap.low, tap.high, tap.high + 1, 100 * tap.bore] {
      var whistle = Whistle(tap)
      whistle.set_flow(flow)
      peak = note_peak(edit whistle, 50, 24_000.0)
      expect if tap.low <= flow <= tap.high { peak > 0.01 } else { peak == 0.0 }
    }
  }
}

test "a note that leaves its range fades without a click, and is gone in a few hundredths" {
  (tap, rate) = (each(Tap.all), each(24_000.0, 48_000.0))
  for flow in [0, tap.low - 1, tap.high + 1] {
    var whistle = Whistle(tap)
    whistle.set_flow((tap.low + tap.high) / 2)
    sung = note_peak(edit whistle, 80, rate)
    whistle.set_flow(flow)
    expect note_peak(edit whistle, 4, rate) > 0.3 * sung

    // It's under a hundredth of its level after 40 ms, and has stopped after 80 ms.
    _ = note_peak(edit whistle, 36, rate)
    expect note_peak(edit whistle, 40, rate) < 0.01 * sung
    expect note_peak(edit whistle, 20, rate) == 0.0
  }
}
