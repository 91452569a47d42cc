// The tunes to choose from.
import ../player
import ../rules/songbook { pieces }
import ../rules/tune { Tune }

pub view TunesPanel() {
  <section class="panel" aria-label="Tunes">
    <h2>"Hear a tune"</h2>
    <div class="pieces">
      for piece in pieces { <TuneButton title={piece.title} tune={piece.tune}/> }
    </div>
  </section>
}

view TuneButton(title: Str, tune: Tune) {
  live is_playing = player.ghost.mode != :resting and player.tune.is_same_piece(tune)

  <button
    aria-pressed={@is_playing}
    on.click={if @is_playing { player.stop_ghost() } else { player.perform(tune) }}
  >
    {title}
  </button>
}
