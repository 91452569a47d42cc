import widgets/dialog
import widgets/toasts
import ./commands
import ./rules/shelf { Shelf }
import ./sound/output { Output, WebAudio }
import ./state/keys
import ./state/player
import ./views/ghost { GhostPanel }
import ./views/roll { PaperRoll }
import ./views/scene { Scene }
import ./views/tap_cards { TapCards }
import ./views/toolbox { Toolbox }
import ./views/tunes { TunesPanel }
import ./views/volume { VolumeControl }

with Output = WebAudio {}

// Nothing on the page removes a kept tune without asking.
claim before Shelf.remove(_, _) { dialog.confirm returned true }

view Page() {
  // A browser doesn't count a touch as a press until the finger lifts.
  <main
    class="page"
    on.pointerdown={if not event.touch { Output.wake() }}
    on.pointerup={Output.wake()}
    on.keydown={
      Output.wake()
      keys.press(event)
      commands.press(event)
    }
    on.keyup={keys.release(event)}
  >
    <header>
      <h1>"The Singing Shower Pipes"</h1>
      <p>
        "Ease a tap open until its needle is in the gold, and it sings. Snap it shut, and the pipes knock."
      </p>
      <button class="small hush" title="Quiet every tap (Esc)" on.click={player.hush()}>
        "Hush"
      </button>
      <VolumeControl/>
    </header>
    <div class="instrument">
      <Scene/>
      <TapCards/>
      <PaperRoll/>
    </div>
    <div class="panels">
      <TunesPanel/>
      <GhostPanel/>
      <Toolbox/>
      <Tips/>
    </div>
    <dialog.ConfirmDialog/>
    <toasts.ToastList/>
  </main>
}

view Tips() {
  <ul class="tips hint" aria-label="Tips">
    <li>"Drag a wheel to turn it, or just click it."</li>
    <li class="for-keyboard">"Hold a tap's key to sing. Let go to snap."</li>
    <li>"Each tap steals from the rest, so open two and hear them bend."</li>
    <li>"Choose a tap above the roll, and write its part for the ghost."</li>
  </ul>
}
