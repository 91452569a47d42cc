// Keeps the player's tunes in the browser, and passes them on by link.
import browser
import router
import storage
import widgets/dialog
import widgets/toasts
import ./rules/shelf { Kept, Shelf }
import ./rules/tune { Tune }
import ./rules/tune_code { TooLong, decode, decode_from_link, encode_for_link }
import ./state/player

live stored = storage.slot("shower-pipes", Shelf {})

pub live kept = @stored.value.kept

var has_restored = false

// The tune as this tab last read or saved it.
var last_saved = Tune {}

// The kept tune that the player's own came from, or has become.
var kept_copy: Kept? = none

fn update_kept_copy() {
  @kept_copy = @stored.value.kept_copy_of(player.tune, @kept_copy)
}

task follow_shelf {
  run while @has_restored
  restart on @kept

  update_kept_copy()
}

// The browser has no lock on its storage, so a tab that saves within a few milliseconds of this one
// may write over a tune that has just been kept.
task put_back_lost_tunes {
  loop {
    seen = copy @kept
    await until @kept != seen

    // If nothing's saved at all, the player has cleared the site's data.
    if @stored.found is some(shelf) and not shelf.lost(seen).is_empty() {
      @stored.change(it => it.put_back(seen))
    }
  }
}

task restore_and_save {
  if decode(@stored.value.current) is some(tune) { player.load(tune) }
  @kept_copy = @stored.value.kept_copy
  @last_saved = player.tune
  @has_restored = true

  loop {
    await until player.tune != @last_saved

    // A drag is saved a few times a second, and not at every move.
    await sleep(300ms)
    save()
  }
}

// A page that's hidden or closed may never get to the end of that pause.
task save_on_leaving {
  run while @has_restored

  loop {
    await Window.wait_for(["visibilitychange", "pagehide"])
    save()
  }
}

fn save() {
  tune = player.tune
  if tune == @last_saved { return }
  update_kept_copy()
  (earlier, its_copy) = (replace(edit @last_saved, tune), @kept_copy)
  if @stored.change(it => it.save(tune, earlier, kept_copy: its_copy)) is some(number) {
    report_kept("The tune from another tab", number)
  }
}

// What can't be saved stays in the slot's value, and is saved with the next change that fits.
fn report_kept(which: Str, number: Int) {
  if not @stored.has_failed { return toasts.show("{which} is kept as No. {number}.") }
  toasts.show(
    "{which} is No. {number} for now. There's no room to save it, so remove another before you leave.",
    kind: :error,
    duration: 15s,
  )
}

// Whatever replaces the player's own tune comes through here, so that it isn't lost.
pub fn switch_to(tune: Tune) {
  (replaced, its_copy) = (player.tune, @kept_copy.take())
  if @stored.change(it => it.put_aside(replaced, kept_copy: its_copy, staying: [tune]))
      is some(number) {
    report_kept("The tune that you had", number)
  }

  player.load(tune)
  update_kept_copy()
}

pub fn switch_to_kept(number: Int, tune: Tune) {
  switch_to(tune)

  // The tune that was left may have been this one, at a new tempo.
  if @kept.first_where(it => it.number == number)?.tempo is some(tempo) { player.set_tempo(tempo) }
}

pub action ask_to_remove(unwanted: Kept) {
  skip if running

  is_agreed = await dialog.confirm(
    "Remove No. {unwanted.number}?",
    detail: "It can't be brought back.",
    accept: "Remove",
    decline: "Keep it",
    is_destructive: true,
  )
  if is_agreed { @stored.change(it => it.remove(unwanted)) }
}

task open_links {
  run while @has_restored
  restart on router.fragment()

  code = router.fragment().strip_prefix("tune=") else return
  open_link(code)

  // Otherwise a reload would bring the link's tune back over any changes.
  router.replace("#")
}

fn open_link(code: Str) {
  found = decode_from_link(code) catch TooLong(_) { return refuse_link("too long") }
  tune = found else return refuse_link("damaged")
  switch_to(tune)
  toasts.show(
    if tune.moves.is_empty() {
      "Someone has sent you their bathroom."
    } else {
      "Someone has sent you a tune. Press Play."
    }
  )
}

fn refuse_link(fault: Str) {
  toasts.show("That link is {fault}, so its tune couldn't be opened.", kind: :error)
}

pub action copy_link() {
  skip if running

  code = encode_for_link(player.tune)
  link = "{window.location.origin}{window.location.pathname}#tune={code}"
  if await Clipboard.write(link) {
    toasts.show("A link to this tune has been copied.", kind: :success)
  } else {
    toasts.show("This browser wouldn't copy the link.", kind: :error)
  }
}
