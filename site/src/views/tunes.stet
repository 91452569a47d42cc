// The tunes to choose from.
import icons { Icon }
import ../rules/shelf { Kept }
import ../rules/songbook { pieces }
import ../rules/tune { Tune }
import ../saving
import ../state/haunting
import ../state/player

pub view TunesPanel() {
  <section class="panel" aria-label="Tunes">
    <h2>"Hear a tune"</h2>
    <div class="pieces">
      for piece in pieces {
        <TuneButton title={piece.title} tune={piece.tune} on.choose={saving.switch_to(piece.tune)}/>
      }
    </div>
    if not saving.kept.is_empty() {
      <div class="kept" role="group" aria-label="Your tunes" tabindex="-1">
        for kept in saving.kept { <KeptTune kept={kept}/> }
      </div>
    }
    <div class="tools">
      <button class="ghost small" on.click={saving.switch_to(Tune {})}>
        <Icon name={icons.eraser}/>"Start afresh"
      </button>
      <button class="ghost small" on.click={saving.copy_link()}>
        <Icon name={icons.link}/>"Copy link"
      </button>
    </div>
  </section>
}

view KeptTune(kept: Kept) {
  tune = kept.tune() else return

  <div class="kept-tune">
    <TuneButton
      title="No. {kept.number}"
      tune={tune}
      on.choose={saving.switch_to_kept(kept.number, tune)}
    />
    <button
      class="ghost remove"
      aria-label="Remove No. {kept.number}"
      title="Remove"
      on.click={saving.ask_to_remove(kept)}
    >
      <Icon name={icons.x}/>
    </button>
  </div>
}

view TuneButton(title: Str, tune: Tune, on.choose) {
  live is_playing = haunting.ghost.mode != :resting and player.tune.is_same_piece(tune)

  fn toggle() {
    if @is_playing { return player.stop() }
    on.choose()
    haunting.play()
  }

  <button aria-pressed={@is_playing} on.click={toggle()}>{title}</button>
}
