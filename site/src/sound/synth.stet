// Makes all the page's sound, a sample at a time. It runs on the browser's audio thread.
import ../rules/flow { Flows }
import ../rules/plumbing { Tap }
import ./parts { Noise, Stereo }
import ./reverb { Reverb }
import ./whistle { Whistle }

pub type Synth {
  rate: F64,
  whistles: List<Whistle>,
  reverb: Reverb,
  noise: Noise = Noise(),
  frames: List<Stereo> = [],
  wanted_volume: F64 = 0.0,
  volume: F64 = 0.0,
}

pub fn Synth.new(rate: F64) -> Synth {
  Synth { rate, whistles: Tap.all.map(tap => Whistle(tap)), reverb: Reverb(rate) }
}

// `volume` is from 0 to 1.
pub fn Synth.set_volume(edit self, volume: F64) { @wanted_volume = volume }

pub fn Synth.set_flows(edit self, flows: Flows) {
  for tap in Tap.all { @whistles[Int(tap)].set_flow(flows.out_of(tap)) }
}

// Fills a block with samples, for the left ear and the right in turn.
pub fn Synth.fill(edit self, edit block: [F32]) {
  @frames.clear()
  @frames.grow_by(block.size / 2, Stereo {})
  for edit whistle in @whistles { whistle.play(edit @frames, edit @noise, @rate) }
  @reverb.apply(edit @frames)

  for i, frame in @frames {
    @volume += (@wanted_volume - @volume) * 50.0 / @rate
    block[2 * i] = F32(limited(frame.left) * @volume)
    block[2 * i + 1] = F32(limited(frame.right) * @volume)
  }

  if @volume < 0.000_001 { @volume = 0.0 }
}

// Leaves a quiet sample nearly as it is, and keeps any sample between -1 and 1.
fn limited(sample: F64) -> F64 { sample / (1.0 + sample * sample).sqrt() }
