// The ring of a small tiled room, made by four echoes that feed one another.
import ./parts { Stereo }

const echo_seconds = [0.0171, 0.0239, 0.0313, 0.0419]
const feedback = 0.74
const wetness = 0.12

type Echo { samples: List<F64>, at: Int = 0, dulled: F64 = 0.0 }

fn Echo.heard(edit self) -> F64 {
  @dulled += 0.55 * (@samples[@at] - @dulled)
  @dulled
}

fn Echo.feed(edit self, sample: F64) {
  // The tiny offset keeps a fading echo out of the subnormal numbers, which are very slow.
  @samples[@at] = sample + 1e-20
  @at = if @at + 1 == @samples.size { 0 } else { @at + 1 }
}

pub type Reverb { echoes: List<Echo> }

pub fn Reverb.new(rate: F64) -> Reverb {
  sizes = echo_seconds.map(seconds => (seconds * rate).to_int_clamped(low: 1))
  Reverb { echoes: sizes.map(size => Echo { samples: List.filled(size, 0.0) }) }
}

pub fn Reverb.apply(edit self, edit frames: [Stereo]) {
  share = feedback / 2.0
  for edit frame in frames {
    (a, b) = (@echoes[0].heard(), @echoes[1].heard())
    (c, d) = (@echoes[2].heard(), @echoes[3].heard())
    @echoes[0].feed(frame.left + share * (a + b + c + d))
    @echoes[1].feed(frame.right + share * (a - b + c - d))
    @echoes[2].feed(frame.right + share * (a + b - c - d))
    @echoes[3].feed(frame.left + share * (a - b - c + d))
    frame.left += wetness * (a + c)
    frame.right += wetness * (b + d)
  }
}
