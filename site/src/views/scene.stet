// The picture of the bathroom. Everything that it does can also be done with the controls.
import ../rules/plumbing { Tap }
import ./bather { Bather, Outcry, Thermometer }
import ./ghost { Apparition }
import ./knocks { Flashes }
import ../rules/layout
import ./pipes { Pipes }
import ./valves { Valve }

pub view Scene() {
  <div class="scene">
    <svg viewBox="0 0 {layout.width} {layout.height}" role="img" aria-label="The bathroom">
      <Bather/>
      <Pipes/>
      for tap in Tap.all { <Valve tap={tap}/> }
      <Apparition/>
      <Flashes/>
      <Outcry/>
    </svg>
    <Thermometer/>
  </div>
}
