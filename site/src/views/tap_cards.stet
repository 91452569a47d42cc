// The row of controls, with a card for each tap.
import ../rules/plumbing { Flow, Tap }
import ../rules/song { sound }
import ../state/keys
import ../state/room
import ../state/taps
import ./figures { liters }
import ./pointers { Pointers }
import ./slider { Slider }

pub view TapCards() {
  <section class="cards" aria-label="Taps">
    for tap in Tap.all { <TapCard tap={tap}/> }
  </section>
}

view TapCard(tap: Tap) {
  live opening = room.bathroom.openings[Int(tap)]
  live flow = room.flows.out_of(tap)
  live song = room.songs[Int(tap)]
  live state = sound(tap, @opening, @flow).word()

  <div
    class="tap-card tap-{tap.name}"
    class.singing={@song is not none}
    role="group"
    aria-label="{tap.label} tap"
  >
    <h2>{tap.label}</h2>
    <Dial tap={tap} flow={@flow}/>
    <p class="reading">
      <strong class="state">{@state}</strong>
      <span class="rate">"{liters(@flow)} L/min"</span>
    </p>
    <Slider
      class="slider"
      min="0"
      max="100"
      aria-label={tap.label}
      aria-valuetext="{@opening}% open, {@state}"
      level={@opening}
      on.set={taps.turn(tap, value)}
    />
    <SnapButton tap={tap}/>
    <p class="keys" title="Hold a key to sing, and let go to snap">
      for letter in keys.letters_for(tap) { <kbd>"{letter}"</kbd> }
    </p>
  </div>
}

// A browser sends no click for a finger unless it's alone, so a finger snaps as it lifts.
view SnapButton(tap: Tap) {
  var fingers = Pointers()

  // Not every browser's click says that it came from a finger. One from a key has no count.
  var was_touched = false

  // With an on.pointermove, the mouse would click even if it was let go somewhere else.
  <button
    class="small"
    aria-label="Snap {tap.label} shut"
    on.pointerdown={
      @was_touched = event.touch
      if event.touch { @fingers.land(event) }
    }
    on.pointerup={if @fingers.lift_as_press(event) { taps.snap(tap) }}
    on.pointercancel={@fingers.cancel(event)}
    on.click={if not @was_touched or event.click_count == 0 { taps.snap(tap) }}
  >
    "Snap"
  </button>
}

// A flow meter, with the singing range in gold. The range takes the middle half of every dial.
view Dial(tap: Tap, flow: Flow) {
  <svg class="dial" viewBox="-36 -36 72 42" aria-hidden="true">
    <path class="face" d="M -34 4 V 0 A 34 34 0 0 1 34 0 V 4 Z"/>
    <path class="range" d="M -17.68 -17.68 A 25 25 0 0 1 17.68 -17.68"/>
    <path class="marks" d="M -30 0 A 30 30 0 0 1 30 0" pathLength="12"/>
    <path class="needle" d="M -2 0 L 0 -31 L 2 0 Z" style.rotate="{needle_degrees(tap, flow)}deg"/>
    <circle r="3.5"/>
  </svg>
}

fn needle_degrees(tap: Tap, flow: Flow) -> F64 {
  if flow < tap.low { return -90.0 + 45.0 * F64(flow) / F64(tap.low) }
  min(-45.0 + 90.0 * F64(flow - tap.low) / F64(tap.high - tap.low), 90.0)
}

expect [0, 90, 180, 300, 420, 900].map(flow => needle_degrees(:basin, flow))
  == [-90.0, -67.5, -45.0, 0.0, 45.0, 90.0]
