import ./speaker
import ./views/scene { Scene }
import ./views/tap_cards { TapCards }
import ./views/volume { VolumeControl }

view Page() {
  // A browser doesn't count a touch as a press until the finger lifts.
  <main
    class="page"
    on.pointerdown={if not event.touch { speaker.wake() }}
    on.pointerup={speaker.wake()}
    on.keydown={speaker.wake()}
  >
    <header>
      <h1>"The Singing Shower Pipes"</h1>
      <VolumeControl/>
    </header>
    <Scene/>
    <TapCards/>
  </main>
}
