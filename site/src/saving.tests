import json
import test_tabs { BrowserTab, css, open_tab, wait }
import ./helpers { compose, copied_fragment, keep_lengths, kept_titles, open_slowly, settings }
import ./rules/plumbing { Pipe }

// These use the real sound. The page mutes itself as it unloads, when a fake can't be reached.
with test_tabs

test "a tune outlasts a reload, and waits to be played" {
  set_time_limit(120s)
  tab = open_tab("/")
  compose(tab)
  tab.reload()
  wait(300ms)
  expect settings(tab) == ["7", "90", "40", "0"]
  tab.click("Play")
  wait(300ms)
  expect settings(tab) == ["7", "90", "40", "33"]
}

test "two tabs that put tunes aside keep both" {
  set_time_limit(120s)
  (first, second) = (open_tab("/"), open_tab("/"))
  first.type("Length", "7")
  second.type("Length", "1")
  first.click("Start afresh")
  second.click("Start afresh")
  wait(400ms)
  first.click("No. 2")
  second.click("No. 1")
  expect first.value("Length") == "1" and second.value("Length") == "7"
}

test "a nudge in an older tab doesn't erase what was recorded in another" {
  set_time_limit(120s)
  (first, second) = (open_tab("/"), open_tab("/"))
  compose(first)
  first.close()
  second.type("Tempo", "121")
  wait(400ms)
  expect second.is_visible("The tune from another tab is kept as No. 1.")

  second.reload()
  expect settings(second) == ["4", "121", "0", "0"]
  second.click("No. 1")
  wait(300ms)
  expect settings(second) == ["7", "90", "40", "33"]
}

// The length of the bidet's pipe in each tune that's in the browser's storage.
fn saved_lengths(tab: BrowserTab) -> List<Int> {
  shelf = json.try_decode<Shelf>(tab.stored(:local, "shower-pipes") else "") else Shelf {}
  codes = [shelf.current] + shelf.kept.map(it => it.code)
  codes.filter_map(code => decode(code)).map(tune => Int(tune.pipework.length(:bidet)))
}

type Replacing = by_button | by_link | by_saving

test "with no room to save, the page says so, and drops nothing that's kept" {
  set_time_limit(120s)
  tab = open_tab("/")
  tab.set_frame_rate(4)
  keep_lengths(tab, [1, 2])
  replacing = each(Replacing.by_button, Replacing.by_link, Replacing.by_saving)
  plumber = if replacing == :by_saving { open_tab("/") } else { tab }
  plumber.type("Length", "7")
  wait(400ms)
  tab.set_storage_full(true)
  match replacing {
    :by_button => tab.click("Start afresh")
    :by_link => tab.visit("/#tune={encode_for_link(Tune {})}")
    :by_saving => tab.type("Tempo", "90")
  }

  wait(400ms)
  expect not tab.texts(css(".toast")).any(it => it.contains("is kept as No. 3"))
  expect tab.has_text(css(".toast[data-kind=error]"), "There's no room")
  expect saved_lengths(tab) == [7, 1, 2]

  // It's saved as soon as there's room.
  tab.set_storage_full(false)
  tab.click("Remove No. 1")
  tab.click("Remove")
  tab.reload()
  expect kept_titles(tab) == ["No. 2", "No. 3"] and saved_lengths(tab)[1..] == [2, 7]
}

test "a tab that couldn't save doesn't later erase what another has kept" {
  set_time_limit(120s)
  (first, second) = (open_tab("/"), open_tab("/"))
  first.set_storage_full(true)
  keep_lengths(first, [1])
  first.set_storage_full(false)
  keep_lengths(second, [2])
  keep_lengths(first, [3])
  expect saved_lengths(first) == [2]
  expect first.has_text(css("body"), "Your changes couldn't be saved on this device.")
}

test "a kept tune outlasts a save that another tab makes at the same moment" {
  set_time_limit(120s)
  tab = open_tab("/")
  keep_lengths(tab, [1])
  var theirs = json.decode<Shelf>(tab.stored(:local, "shower-pipes") else "")
  keep_lengths(tab, [2])

  // The browser has no lock, so the other tab changes the shelf as it was before No. 2.
  var tune = Tune {}
  tune.pipework.lengths[Int(Pipe.bidet)] = 7
  is_kept_too = each(false, true)
  _ = if is_kept_too { theirs.put_aside(tune) } else { theirs.save(tune, Tune {}) }
  tab.store(:local, "shower-pipes", json.encode(theirs))
  wait(100ms)
  tab.reload()
  expect saved_lengths(tab) == if is_kept_too { [1, 7, 2] } else { [7, 1, 2] }
  expect kept_titles(tab).last() == if is_kept_too { "No. 3" } else { "No. 2" }
}

type Deed = plumb | change_tempo | open_tap | follow_link
type TabNumber = Int where 0 <= it < 3

test "whatever several tabs do, each tune that's left in one is saved" (
  deeds: [(TabNumber, Deed); 6],
) {
  set_time_limit(120s)
  tabs = [open_tab("/"), open_tab("/"), open_tab("/")]
  for tab in tabs { tab.set_frame_rate(4) }

  // Each tune is told by its own length of pipe.
  var own: [Int?; 3] = [none; 3], replaced = List<Int>()
  for turn, (at, deed) in deeds {
    length = [1, 2, 3, 5, 6, 7][turn]
    match deed {
      :plumb => {
        tabs[at].type("Length", "{length}")
        own[at] = length
      }
      :change_tempo => tabs[at].type("Tempo", "{100 + turn}")
      :open_tap => tabs[at].type("Bath", "{20 + turn}")
      :follow_link => {
        tabs[at].visit("/#tune={encode_for_link(Tune {})}")
        if own[at].take() is some(left) { replaced.push(left) }
      }
    }

    wait(400ms)
    saved = saved_lengths(tabs[0])
    for wanted in replaced + own.filter_map(it => it) { expect saved.has(wanted) }
  }
}

type Change = by_hand | by_link
type Leaving = reload | close | hide

test "a change is saved however soon the page is left" {
  set_time_limit(120s)
  change = each(Change.by_hand, Change.by_link)
  leaving = each(Leaving.reload, Leaving.close, Leaving.hide)
  (tab, idle) = (open_tab("/"), open_tab("/"))
  match change {
    :by_hand => tab.type("Length", "7")
    :by_link => {
      var sent = Tune {}
      sent.pipework.lengths[Int(Pipe.bidet)] = 7
      tab.visit("/#tune={encode_for_link(sent)}")
    }
  }

  wait(each(0ms, 150ms, 299ms, 301ms))
  match leaving {
    :reload => tab.reload()
    :close => tab.close()
    // A phone may end a hidden page without telling it.
    :hide => tab.hide()
  }

  // A tab in which nothing was changed has nothing to save as it goes.
  idle.reload()
  expect idle.value("Length") == "7" and idle.count(css(".kept button")) == 0
}

test "the page still plays if what's saved can't be read" {
  set_time_limit(120s)
  tab = open_tab("/")
  tab.store(:local, "shower-pipes", `{"current":"?","kept":[{"number":1,"code":"?"}]}`)
  tab.reload()
  expect settings(tab) == ["4", "120", "0", "0"] and tab.count(css(".kept button")) == 0
}

test "a shelf that an earlier version saved still opens, and its numbers go on" {
  set_time_limit(120s)
  tab = open_tab("/")
  code = "AXgAABISAAABAwECAQIBAQABAQEBAAEBAQYBAQ"
  tab.store(:local, "shower-pipes", `{"current":"","kept":[{"number":9,"code":"` + code + `"}]}`)
  tab.reload()
  tab.type("Length", "1")
  tab.click("No. 9")
  expect settings(tab) == ["7", "120", "0", "0"] and kept_titles(tab) == ["No. 9", "No. 10"]
}

// The radiator pipe's choice in the panel, and how many loose and cushioned pipes are drawn for it.
fn radiator(tab: BrowserTab) -> (Text, Int, Int) {
  tab.type("Pipe", "Old radiator pipe")
  (
    tab.texts(css(".setting [aria-pressed=true]")).join(" "),
    tab.count(css(".pipe-radiator .loose")),
    tab.count(css(".pipe-radiator .cushion")),
  )
}

test "a loose pipe is saved, linked and kept, until it's given a cushion" {
  set_time_limit(120s)
  tab = open_slowly()
  expect radiator(tab) == ("Bare", 0, 0)
  tab.click("Loose")
  tab.reload()
  expect radiator(tab) == ("Loose", 1, 0) and tab.count(css(".loose")) == 1

  tab.click("Copy link")
  expect radiator(open_tab("/#{copied_fragment(tab)}", browser: "friend")) == ("Loose", 1, 0)

  for (button, shown) in [
    ("Rising Damp", ("Bare", 0, 0)), ("No. 1", ("Loose", 1, 0)), ("Sock", ("Sock", 0, 1)),
  ] {
    tab.click(button)
    expect radiator(tab) == shown
  }
}
