// The taps in the picture, which can be dragged and clicked.
import ../rules/layout
import ../rules/plumbing { Opening, Tap }
import ../state/room
import ../state/taps
import ./pointers { Pointers, wobble_slop }

const pixels_per_percent = 2.5

pub view Valve(tap: Tap) {
  var pointers = Pointers(slop: wobble_slop)
  var opening_when_grabbed: Opening = 0

  live at = layout.end_of(tap.pipe)
  live opening = room.bathroom.openings[Int(tap)]
  live is_singing = room.songs[Int(tap)] is not none

  fn take_hold(event: PointerEvent) {
    if not @pointers.can_grab(event) { return }
    @pointers.land(event)
    @opening_when_grabbed = @opening
  }

  // Up and right both open the tap.
  fn turn(event: PointerEvent) {
    drag = @pointers.follow(event) else return
    if drag.way == :nowhere { return }
    turned = F64(@opening_when_grabbed) + (drag.right + drag.up) / pixels_per_percent
    taps.turn(tap, turned.round().to_int_clamped(0, 100))
  }

  fn let_go(event: PointerEvent) {
    if @pointers.lift(event)?.way != :nowhere { return }
    if @opening > 0 { taps.snap(tap) } else { taps.find_note(tap) }
  }

  <g
    class="valve tap-{tap.name}"
    class.singing={@is_singing}
    transform="translate({@at.x} {@at.y})"
  >
    if layout.spout_drop(tap) is some(drop) { <Spout tap={tap} drop={drop}/> }
    if @is_singing { <Notes/> }
    <g
      class="handle"
      on.pointerdown={take_hold(event)}
      on.pointermove={turn(event)}
      on.pointerup={let_go(event)}
      on.pointercancel={@pointers.cancel_all()}
      // This is for a browser that ignores `touch-action` inside an <svg>.
      on.touchmove={event.prevent_default()}
    >
      <circle class="reach" r="46"/>
      <circle class="collar" r="17"/>
      <g class="wheel" style.rotate="{@opening * 3}deg">
        <path class="spokes" d="M -23 0 H 23 M 0 -23 V 23"/>
        <circle class="rim-outline" r="24"/>
        <circle class="rim" r="24"/>
        <circle class="knob" cy="-24" r="6"/>
      </g>
      <circle class="cap" r="10"/>
      <text y="4.5">
        if tap.is_hot { "H" } else { "C" }
      </text>
    </g>
  </g>
}

view Spout(tap: Tap, drop: Int) {
  live flow = room.flows.out_of(tap)

  if @flow > 0 {
    <path class="stream" d="M 0 38 V {drop}" stroke-width={F64(@flow).sqrt() / 2.0}/>
    <path class="glint" d="M 0 38 V {drop}"/>
  }
  <path class="spout" d="M -7 10 V 34 L -10 41 H 10 L 7 34 V 10 Z"/>
}

view Notes() {
  <g class="notes">
    for _ in 0..3 {
      <path d="M 0 0 a 6 5 0 1 1 -3 -4.3 V -24 q 12 4 10 15 q -2 -7 -7 -8 Z"/>
    }
  </g>
}
