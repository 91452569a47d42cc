// A flicked page glides on, and a finger that lands on it then is only there to stop it.

// A page that hasn't moved for this long is still, even if the browser hasn't said so.
const glide_gap = 200ms

var was_swiped = false
var last_scroll: MonotonicTime? = none

pub fn is_stopping_page(event: PointerEvent) -> Bool {
  event.touch and @was_swiped and Clock.monotonic() - (@last_scroll else return false) < glide_gap
}

// The browser cancels a pointer when it takes that over to scroll.
task watch_swipes {
  loop {
    await Window.wait_for(["pointercancel"])
    (@was_swiped, @last_scroll) = (true, none)
    await Window.wait_for(["scrollend", "pointerup"])
    @was_swiped = false
  }
}

// Only a swipe makes the page glide. If any other scroll counted, a press just after it would be
// lost. And the simulated browser has no scroll events, so listening all the time would move every
// page test to Chromium, where they take several times as long.
task watch_scrolling {
  run while @was_swiped

  loop {
    await Window.wait_for(["scroll"])
    @last_scroll = Clock.monotonic()
  }
}
