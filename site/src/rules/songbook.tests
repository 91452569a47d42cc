import ./helpers { perform }

test "every piece sings, knocks and makes the bather yelp" {
  for piece in pieces {
    heard = perform(piece.tune, 2)[lap..]
    expect heard.any(it => Tap.all.any(tap => it.tick.sound(tap) is :note(_)))
    expect heard.any(it => it.beat.bangs.size > 0)
    expect heard.any(it => it.beat.yelp is not none)
  }
}

test "a melody stays in tune while the bass comes and goes" {
  heard = perform(rising_damp(), 2)[lap..]
  melody = List.filled_by(16, i => heard[2 * i].tick.sound(:bucket).word())
  expect melody.join(" ") == "A4 A4 A4 G4 A4 A4 C5 C5 G4 G4 G4 E4 G4 G4 A4 A4"
}
