fn tune_with_main(length: Int) -> Tune {
  var tune = Tune {}
  tune.pipework.lengths[0] = length
  tune
}

test "only the player's own tunes are kept, and each just once" {
  var shelf = Shelf {}
  tunes = [
    Tune { tempo: 90 },
    pieces[1].tune,
    tune_with_main(5),
    tune_with_main(5),
    tune_with_main(6),
  ]
  expect tunes.map(tune => shelf.put_aside(tune)) == [none, none, some(1), none, some(2)]
}

test "no tune makes way for another, and each keeps its number" {
  var shelf = Shelf {}
  for length in [1, 3, 4, 5, 6, 7, 8] { _ = shelf.put_aside(tune_with_main(length)) }
  expect shelf.kept.map(it => it.number) == [1, 2, 3, 4, 5, 6, 7]
  expect decode(shelf.kept[1].code) == tune_with_main(3)
}

test "saving puts aside another tab's piece, and not an earlier state of the same work" {
  var shelf = Shelf {}
  (first, second, other) = (tune_with_main(5), tune_with_main(6), tune_with_main(7))
  expect shelf.save(first, Tune {}) is none and shelf.save(second, first) is none
  expect shelf.save(Tune { ..second, tempo: 90 }, Tune {}) is none
  expect shelf.save(other, Tune {}) == 1 and decode(shelf.current) == other
  expect shelf.kept.map(it => decode(it.code)) == [some(Tune { ..second, tempo: 90 })]
}

test "a removed tune's number isn't used again, even when the shelf is left empty" {
  var shelf = Shelf {}
  for length in [5, 6] { _ = shelf.put_aside(tune_with_main(length)) }
  for unwanted in shelf.kept.reversed() { shelf.remove(unwanted) }
  expect shelf.kept.is_empty() and shelf.put_aside(tune_with_main(5)) == 3
}
