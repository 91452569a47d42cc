// The player's own tunes: the one that's being played, and all those that were put aside.
import json { Json }
import ./songbook { pieces }
import ./tune { Tune }
import ./tune_code { decode, encode }

pub data Kept is Json { key number: Int, code: Text }
pub data Shelf is Json { current: Text = "", kept: List<Kept> = [] }

// Keeps a tune that's about to be replaced, and returns its number. It gives none for one that can
// be had again anyway.
pub fn Shelf.put_aside(edit self, tune: Tune) -> Int? {
  claim keeps_all(@kept, old @kept)

  known = [Tune {}] + pieces.map(piece => piece.tune) + @kept.filter_map(it => decode(it.code))
  if known.any(other => other.is_same_piece(tune)) { return none }

  number = (@kept.last()?.number else 0) + 1
  @kept.push(Kept { number, code: encode(tune) })
  number
}

// Saves a tab's tune over `earlier`, which is the one that it last read or saved. All tabs share
// the shelf, so if another has saved a piece of its own since, that's put aside, and this returns
// its number.
pub fn Shelf.save(edit self, tune: Tune, earlier: Tune) -> Int? {
  claim keeps_all(@kept, old @kept)

  found = try decode(replace(edit @current, encode(tune)))
  if found.is_same_piece(earlier) or found.is_same_piece(tune) { return none }
  @put_aside(found)
}

// Whether every tune is still there, in its place and under its number.
spec fn keeps_all(later: [Kept], earlier: [Kept]) -> Bool {
  later.size >= earlier.size
    and every i, it in earlier { later[i].number == it.number and later[i].code == it.code }
}
