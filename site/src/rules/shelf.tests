import ./ghost { Move }
import ./plumbing { Openings }

fn tune_with_main(length: Int) -> Tune {
  var tune = Tune {}
  tune.pipework.lengths[0] = length
  tune
}

test "only the player's own tunes are kept, and each just once" {
  var shelf = Shelf {}
  tunes = [
    Tune { tempo: 90 },
    pieces[1].tune,
    tune_with_main(5),
    tune_with_main(5),
    tune_with_main(6),
  ]
  expect tunes.map(tune => shelf.put_aside(tune)) == [none, none, some(1), none, some(2)]
}

test "no tune makes way for another, and each keeps its number" {
  var shelf = Shelf {}
  for length in [1, 3, 4, 5, 6, 7, 8] { _ = shelf.put_aside(tune_with_main(length)) }
  expect shelf.kept.map(it => it.number) == [1, 2, 3, 4, 5, 6, 7]
  expect decode(shelf.kept[1].code) == tune_with_main(3)
}

test "saving puts aside another tab's piece, and not an earlier state of the same work" {
  var shelf = Shelf {}
  (first, second, other) = (tune_with_main(5), tune_with_main(6), tune_with_main(7))
  expect shelf.save(first, Tune {}) is none and shelf.save(second, first) is none
  expect shelf.save(Tune { ..second, tempo: 90 }, Tune {}) is none
  expect shelf.save(other, Tune {}) == 1 and decode(shelf.current) == other
  expect shelf.kept.map(it => decode(it.code)) == [some(Tune { ..second, tempo: 90 })]
}

test "a removed tune's number isn't used again, even when the shelf is left empty" {
  var shelf = Shelf {}
  for length in [5, 6] { _ = shelf.put_aside(tune_with_main(length)) }
  for unwanted in shelf.kept.reversed() { shelf.remove(unwanted) }
  expect shelf.kept.is_empty() and shelf.put_aside(tune_with_main(5)) == 3
}

// These are few, so that the same tune often comes up again.
table Taps | openings: Openings      | singing: Int {
  at_rest  | [0, 0, 18, 18, 0, 0]    | 0
  one_note | [30, 0, 18, 18, 0, 0]   | 1
  gushing  | [30, 0, 18, 18, 0, 100] | 1
  chord    | [30, 0, 18, 18, 0, 44]  | 2
  bent     | [30, 0, 18, 18, 0, 45]  | 2
  wider    | [40, 30, 18, 18, 0, 44] | 3
}

type Recording = nothing | own | built_in
data Setting { taps: Taps, has_own_pipes: Bool, recording: Recording, is_slow: Bool }

fn tune_for(setting: Setting) -> Tune {
  var tune = if setting.recording == :built_in { pieces[1].tune } else { Tune {} }
  if setting.recording == :own { tune.moves = [Move { step: 3, tap: :bucket, opening: 30 }] }
  if setting.has_own_pipes { tune.pipework.lengths[0] = 3 }
  if setting.is_slow { tune.tempo = 70 }
  Tune { ..tune, openings: setting.taps.openings }
}

fn chord_in(setting: Setting) -> Taps? {
  if setting.recording == :nothing and setting.taps.singing >= 2 { setting.taps } else { none }
}

test "the shelf has all that's new in each tune that's left, and nothing else" (
  left: List<Setting>,
) {
  var shelf = Shelf {}, model = List<Setting>()
  for setting in left {
    _ = shelf.put_aside(tune_for(setting))

    var is_known =
      not setting.has_own_pipes and setting.recording != :own and chord_in(setting) is none
    for edit kept in model {
      if (kept.has_own_pipes, kept.recording) != (setting.has_own_pipes, setting.recording) {
        continue
      }

      if chord_in(kept) == chord_in(setting) { kept.is_slow = setting.is_slow }
      if chord_in(kept) == chord_in(setting) or chord_in(setting) is none { is_known = true }
    }

    if not is_known { model.push(setting) }
    expect shelf.kept.map(it => it.tune()) == model.map(it => some(tune_for(it)))
  }
}

test "a shelf is read and written with the names that earlier versions saved" {
  saved = `{"current":"","source":{"number":3,"code":"c"},"kept":[],"removed":[3]}`
  shelf = json.decode<Shelf>(saved)
  expect shelf.kept_copy == Kept { number: 3, code: "c" } and json.encode(shelf) == saved
}
