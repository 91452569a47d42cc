// Telling a finger that works a control from one that scrolls the page. Which it is can't be known
// as it lands, so a control waits until the finger has lifted or gone sideways.

// By the time that a finger has moved this many pixels, the browser has decided whether to scroll.
const slop = 16.0

// A finger that has gone up or down may be scrolling. One that has gone sideways isn't.
type Way = nowhere | up_or_down | sideways

data Finger { x: F64, y: F64, way: Way = :nowhere }

// The fingers that are on one control, by their pointers.
pub type Fingers { down: Map<Int, Finger> }

pub fn Fingers.new() -> Fingers { Fingers { down: Map() } }

pub fn Fingers.land(edit self, event: PointerEvent) {
  if is_stopping_page(event) { return }
  @down[event.id] = Finger { x: event.client_x, y: event.client_y }
}

pub fn Fingers.follow(edit self, event: PointerEvent) {
  if edit @down.get(event.id) is some(finger) and finger.way != :sideways {
    (across, along) = ((event.client_x - finger.x).abs(), (event.client_y - finger.y).abs())
    if across.hypot(along) > slop {
      // The browser may scroll for a slant that's within a pixel of even.
      finger.way = if across > along + 1.0 { :sideways } else { :up_or_down }
    }
  }
}

// Returns whether it was a press, which goes nowhere.
pub fn Fingers.lift(edit self, event: PointerEvent) -> Bool {
  @follow(event)
  @down.swap_remove(event.id)?.way == :nowhere
}

pub fn Fingers.cancel(edit self, event: PointerEvent) { _ = @down.swap_remove(event.id) }

pub fn Fingers.are_sliding(self) -> Bool { @down.any((_, finger) => finger.way == :sideways) }

// A flicked page glides on, and a finger that lands on it then is only there to stop it.
pub fn is_stopping_page(event: PointerEvent) -> Bool {
  event.touch and @was_swiped and Clock.monotonic() - (@last_scroll else return false) < glide_gap
}

// A page that hasn't moved for this long is still, even if the browser hasn't said so.
const glide_gap = 200ms

var was_swiped = false
var last_scroll: MonotonicTime? = none

// The browser cancels a pointer when it takes that over to scroll.
task watch_swipes {
  loop {
    await Window.wait_for(["pointercancel"])
    (@was_swiped, @last_scroll) = (true, none)
    await Window.wait_for(["scrollend", "pointerup"])
    @was_swiped = false
  }
}

task watch_scrolling {
  run while @was_swiped

  loop {
    await Window.wait_for(["scroll"])
    @last_scroll = Clock.monotonic()
  }
}
