// Every slider on the page is one of these. The browser's own jumps to a finger as soon as that
// lands, even if it's there to scroll.
import ./pointers { Pointers }

pub view Slider(level: Int, on.set: Int, ...input) {
  var fingers = Pointers()

  // The browser moves the slider for the whole of a touch, even once it has canceled the pointer.
  var is_touched = false

  // Where the touch would have put it.
  var held_back: Int? = none

  fn catch_up() {
    if @held_back.take() is some(wanted) { on.set(wanted) }
  }

  fn end_touch() { (@is_touched, @held_back) = (false, none) }

  <input
    type="range"
    style.touch-action="pan-y"
    value={level}
    on.input={
      if @is_touched and not @fingers.are_sliding() { @held_back = value } else { on.set(value) }
    }
    on.touchstart={@is_touched = true}
    on.touchend={end_touch()}
    on.touchcancel={end_touch()}
    on.pointerdown={if event.touch or event.pen { @fingers.land(event) }}
    on.pointermove={
      _ = @fingers.follow(event)
      if @fingers.are_sliding() { catch_up() }
    }
    on.pointerup={if @fingers.lift_as_press(event) { catch_up() }}
    on.pointercancel={@fingers.cancel(event)}
    ...
  />
}
