// The ghost's panel, and the ghost itself in the picture.
import icons { Icon }
import ../rules/ghost { Mode, bar, lap }
import ../rules/layout
import ../state/haunting
import ../state/player
import ./slider { Slider }

live is_record_on = haunting.ghost.is_record_on()

pub view GhostPanel() {
  <section class="panel" aria-label="The ghost">
    <h2>"The ghost"</h2>
    <div class="buttons">
      <RecordButton/>
      <PlayButton/>
    </div>
    <p class="hint story" role="status">
      {story(haunting.ghost.mode, haunting.ghost.moves.is_empty())}
    </p>
    <label class="setting">
      "Tempo"
      <Slider
        min="60"
        max="180"
        aria-label="Tempo"
        level={player.tempo}
        on.set={player.set_tempo(value)}
      />
      <span>"{player.tempo} bpm"</span>
    </label>
  </section>
}

table story(mode: Mode, has_no_parts: Bool) -> Str {
  :resting      | true  => "Record four bars, and the ghost will keep turning the taps as you did."
  :resting      | false => "The ghost is resting. It remembers its tune."
  :playing      | _     => "The ghost has the taps. Play along, or record another part."
  :waiting      | _     => "The ghost is watching. The four bars start when you turn a tap."
  :recording(_) | _     => "Recording. Each tap that you turn gets a new part."
}

view RecordButton() {
  live label = match haunting.ghost.mode {
    :waiting => "Cancel"
    :recording(recording) =>
      "Finish (bar {(haunting.ghost.step - recording.start).floor_mod(lap) / bar + 1})"
    else => "Record"
  }

  <button
    class="record"
    class.live={@is_record_on}
    on.click={if @is_record_on { player.finish_recording() } else { player.record() }}
  >
    <span class="lamp"></span>
    {@label}
  </button>
}

view PlayButton() {
  live is_resting = haunting.ghost.mode == :resting

  <button
    disabled={@is_resting and haunting.ghost.moves.is_empty()}
    on.click={if @is_resting { haunting.play() } else { player.stop() }}
  >
    <Icon name={if @is_resting { icons.play } else { icons.square }}/>
    if @is_resting { "Play" } else { "Stop" }
  </button>
}

// It waits under the ceiling until it has a tap to turn.
pub view Apparition() {
  live at = haunting.haunted_tap.map(tap => layout.end_of(tap.pipe))
    else layout.Point { x: 460, y: 160 }

  if haunting.ghost.mode != :resting {
    <g class="apparition" style.translate="{@at.x}px {@at.y}px">
      <g class="hover">
        <path
          class="sheet"
          d="M -78 -12 Q -72 -30 -72 -56 a 24 24 0 0 1 48 0 Q -22 -40 -10 -24 Q -16 -18 -26 -28 L -28 -10 l -9 -7 l -8 9 l -8 -8 l -9 8 l -7 -8 Z"
        />
        <path class="holes" d="M -52 -60 v 5 M -38 -60 v 5 M -45 -44 v 2"/>
      </g>
    </g>
  }
}
