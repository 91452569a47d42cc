// The taps in the picture, which can be dragged and clicked.
import ../rules/layout
import ../rules/plumbing { Opening, Tap }
import ../state/room
import ../state/taps
import ./fingers { is_stopping_page }

// A press that strays no further than this many pixels is a click.
const click_slop = 8.0
const pixels_per_percent = 2.5

// A pointer that's holding a tap, with where it went down and how far open the tap was.
data Grip { pointer: Int, x: F64, y: F64, opening: Opening, has_moved: Bool = false }

pub view Valve(tap: Tap) {
  var grip: Grip? = none

  live at = layout.end_of(tap.pipe)
  live opening = room.bathroom.openings[Int(tap)]
  live is_singing = room.songs[Int(tap)] is not none

  fn take_hold(event: PointerEvent) {
    if event.button != 0 or @grip is not none or is_stopping_page(event) { return }
    @grip = Grip { pointer: event.id, x: event.client_x, y: event.client_y, opening: @opening }
  }

  // Up and right both open the tap.
  fn drag(event: PointerEvent) {
    held = @grip else return
    if held.pointer != event.id { return }
    (right, up) = (event.client_x - held.x, held.y - event.client_y)
    if not held.has_moved and right.hypot(up) <= click_slop { return }
    turned = (F64(held.opening) + (right + up) / pixels_per_percent).round().to_int_clamped(0, 100)
    @grip = Grip { ..held, has_moved: true }
    taps.turn(tap, turned)
  }

  fn let_go(event: PointerEvent) {
    held = @grip else return
    if held.pointer != event.id { return }
    if not held.has_moved {
      if @opening > 0 { taps.snap(tap) } else { taps.find_note(tap) }
    }

    @grip = none
  }

  <g
    class="valve tap-{tap.name}"
    class.singing={@is_singing}
    transform="translate({@at.x} {@at.y})"
  >
    if layout.spout_drop(tap) is some(drop) { <Spout tap={tap} drop={drop}/> }
    if @is_singing { <Notes/> }
    <g
      class="handle"
      on.pointerdown={take_hold(event)}
      on.pointermove={drag(event)}
      on.pointerup={let_go(event)}
      on.pointercancel={@grip = none}
      // This is for a browser that ignores `touch-action` inside an <svg>.
      on.touchmove={event.prevent_default()}
    >
      <circle class="reach" r="46"/>
      <circle class="collar" r="17"/>
      <g class="wheel" style.rotate="{@opening * 3}deg">
        <path class="spokes" d="M -23 0 H 23 M 0 -23 V 23"/>
        <circle class="rim-outline" r="24"/>
        <circle class="rim" r="24"/>
        <circle class="knob" cy="-24" r="6"/>
      </g>
      <circle class="cap" r="10"/>
      <text y="4.5">
        if tap.is_hot { "H" } else { "C" }
      </text>
    </g>
  </g>
}

view Spout(tap: Tap, drop: Int) {
  live flow = room.flows.out_of(tap)

  if @flow > 0 {
    <path class="stream" d="M 0 38 V {drop}" stroke-width={F64(@flow).sqrt() / 2.0}/>
    <path class="glint" d="M 0 38 V {drop}"/>
  }
  <path class="spout" d="M -7 10 V 34 L -10 41 H 10 L 7 34 V 10 Z"/>
}

view Notes() {
  <g class="notes">
    for _ in 0..3 {
      <path d="M 0 0 a 6 5 0 1 1 -3 -4.3 V -24 q 12 4 10 15 q -2 -7 -7 -8 Z"/>
    }
  </g>
}
