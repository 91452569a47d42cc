// How every control follows the mouse, pens and fingers that are down on it.
import ./gliding { is_stopping_page }

// A slop is how many pixels a pointer may stray, and still count as not having moved.
//
// Where a finger may be there to scroll, a control has to wait for the browser, which has decided
// by the time that the finger has gone this far.
const scroll_slop = 16.0

// A wheel never scrolls the page, so it needs to allow only for an unsteady click, and can start to
// turn sooner.
pub const wobble_slop = 8.0

// A finger that has gone up or down may be scrolling. One that has gone sideways isn't.
pub type Way = nowhere | up_or_down | sideways

// Where a pointer landed, and how far it is from there now.
pub data Drag { x: F64, y: F64, right: F64 = 0.0, up: F64 = 0.0, way: Way = :nowhere }

// The pointers that are down on one control, by their ids.
pub type Pointers { slop: F64, down: Map<Int, Drag> }

pub fn Pointers.new(slop: F64 = scroll_slop) -> Pointers { Pointers { slop, down: Map() } }

pub fn Pointers.is_empty(self) -> Bool { @down.is_empty() }
pub fn Pointers.has(self, event: PointerEvent) -> Bool { @down.has(event.id) }
pub fn Pointers.are_sliding(self) -> Bool { @down.any((_, drag) => drag.way == :sideways) }

// Whether a pointer may land on a control that's dragged by one at a time, with its main button.
pub fn Pointers.can_grab(self, event: PointerEvent) -> Bool {
  event.button == 0 and @is_empty() and not is_stopping_page(event)
}

pub fn Pointers.land(edit self, event: PointerEvent) {
  if is_stopping_page(event) { return }
  @down[event.id] = Drag { x: event.client_x, y: event.client_y }
}

// This and `lift` return the pointer's drag, or none if it isn't one of these.
pub fn Pointers.follow(edit self, event: PointerEvent) -> Drag? {
  edit drag = @down.get(event.id) else return none
  (drag.right, drag.up) = (event.client_x - drag.x, drag.y - event.client_y)
  if drag.way != :sideways and drag.right.hypot(drag.up) > @slop {
    // The browser may scroll for a slant that's within a pixel of even.
    drag.way = if drag.right.abs() > drag.up.abs() + 1.0 { :sideways } else { :up_or_down }
  }

  drag
}

pub fn Pointers.lift(edit self, event: PointerEvent) -> Drag? { @down.swap_remove(event.id) }

// Lifts a pointer, and returns whether it went nowhere. Where it lifts counts too, since a control
// may not have followed its moves.
pub fn Pointers.lift_as_press(edit self, event: PointerEvent) -> Bool {
  _ = @follow(event)
  @lift(event)?.way == :nowhere
}

pub fn Pointers.cancel(edit self, event: PointerEvent) { _ = @lift(event) }
pub fn Pointers.cancel_all(edit self) { @down.clear() }
