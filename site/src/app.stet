import ./sound/output { Output, WebAudio }
import ./views/scene { Scene }
import ./views/tap_cards { TapCards }
import ./views/volume { VolumeControl }

with Output = WebAudio {}

view Page() {
  // A browser doesn't count a touch as a press until the finger lifts.
  <main
    class="page"
    on.pointerdown={if not event.touch { Output.wake() }}
    on.pointerup={Output.wake()}
    on.keydown={Output.wake()}
  >
    <header>
      <h1>"The Singing Shower Pipes"</h1>
      <VolumeControl/>
    </header>
    <Scene/>
    <TapCards/>
  </main>
}
