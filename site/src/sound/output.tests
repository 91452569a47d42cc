import test_tabs { css, open_tab, wait }

// These use the browser's real sound.
with test_tabs

test "the sound starts at the first press" {
  set_time_limit(120s)
  tab = open_tab("/")
  tab.click("Rising Damp")
  wait(1s)
  expect tab.is_visible("Mute") and tab.count(css(".volume .warning")) == 0
}

test "the page survives being played at random" {
  set_time_limit(120s)
  tab = open_tab("/")
  tab.run_random_steps(40)
}
