// Makes all the page's sound, a sample at a time. It runs on the browser's audio thread.
import ../rules/bathroom { Beat }
import ../rules/plumbing { Flow, Tap }
import ./clang { Clang }
import ./loose { gain_of }
import ./parts { Noise, Stereo, limited }
import ./reverb { Reverb }
import ./timetable { Timetable }
import ./voice { Voice }
import ./whistle { Whistle }

// What the page tells the synth. `flows` has each tap's, and `volume` is from 0 to 1. `beats` has
// those that are new, each with its time on the page's clock.
pub data Cue { flows: List<Flow>, volume: F64, beats: List<(F64, Beat)> = [] }

// Past this many, the oldest bang makes way for a new one.
const most_clangs = 24

pub type Synth {
  rate: F64,
  whistles: List<Whistle>,
  reverb: Reverb,
  clangs: List<Clang> = [],
  voices: List<Voice> = [],
  timetable: Timetable = Timetable(),
  noise: Noise = Noise(),
  frames: List<Stereo> = [],
  wanted_volume: F64 = 0.0,
  volume: F64 = 0.0,
}

pub fn Synth.new(rate: F64) -> Synth {
  Synth { rate, whistles: Tap.all.map(tap => Whistle(tap)), reverb: Reverb(rate) }
}

pub fn Synth.follow(edit self, cue: Cue) {
  @wanted_volume = cue.volume
  for tap in Tap.all { @whistles[Int(tap)].set_flow(cue.flows[Int(tap)]) }
  for (time, beat) in cue.beats { @timetable.add(time, beat) }
}

fn Synth.strike(edit self, beat: Beat) {
  if beat.yelp is some(yelp) { @voices.push(Voice(yelp)) }
  for bang in beat.bangs {
    if @clangs.size == most_clangs { _ = @clangs.remove(0) }
    @clangs.push(Clang(bang, gain_of(bang), @rate))
  }
}

fn Synth.mix(edit self, frame_count: Size) {
  @frames.clear()
  @frames.grow_by(frame_count, Stereo {})
  for edit whistle in @whistles { whistle.play(edit @frames, edit @noise, @rate) }
  for edit clang in @clangs { clang.play(edit @frames, edit @noise, @rate) }
  for edit voice in @voices { voice.play(edit @frames, edit @noise, @rate) }
  @clangs.retain(clang => not clang.is_over())
  @voices.retain(voice => not voice.is_over())
  @reverb.apply(edit @frames)
}

// Fills a block with samples, for the left ear and the right in turn.
pub fn Synth.fill(edit self, edit block: [F32]) {
  frame_count = block.size / 2
  if @timetable.advance(1000.0 * F64(frame_count) / @rate) is some(beat) { @strike(beat) }
  @mix(frame_count)
  for i, frame in @frames {
    @volume += (@wanted_volume - @volume) * 50.0 / @rate
    block[2 * i] = F32(limited(frame.left) * @volume)
    block[2 * i + 1] = F32(limited(frame.right) * @volume)
  }

  if @volume < 0.000_001 { @volume = 0.0 }
}
