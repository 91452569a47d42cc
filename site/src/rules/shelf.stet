// The player's own tunes: the one that's being played, and all those that were put aside.
import json { Json }
import ./ghost { Tempo }
import ./songbook { pieces }
import ./tune { Tune }
import ./tune_code { decode, encode }

// The code never changes. `tempo` overrides its own, once the tune has been left at another.
pub data Kept is Json { key number: Int, code: Text, tempo: Tempo? = none }

pub fn Kept.tune(self) -> Tune? {
  tune = try decode(@code)
  Tune { ..tune, tempo: @tempo else tune.tempo }
}

fn Kept.is_piece(self, tune: Tune) -> Bool { @tune() is some(own) and own.is_same_piece(tune) }

pub data Shelf {
  current: Text = "",
  // The current tune's kept copy, as `kept_copy_of` gives it.
  kept_copy: Kept? = none,
  kept: List<Kept> = [],
  // The numbers of the tunes that the player has removed, which aren't used again.
  removed: List<Int> = [],
}

// Shelves have been saved with the field's first name.
Shelf is Json { kept_copy as "source" }

// A tune's kept copy is the kept tune that it's the same piece as, as that was when the two last
// had the same tempo. It shows whether it's the player or the shelf that has changed since. A tune
// that matches no kept one remembers its last kept copy, since Undo may take it back there.
pub fn Shelf.kept_copy_of(self, tune: Tune, earlier_copy: Kept?) -> Kept? {
  now = @kept.first_where(it => it.is_piece(tune))
  still_matches = earlier_copy?.is_piece(tune) == true and now?.tune()?.tempo != tune.tempo
  if still_matches or now is none { earlier_copy } else { now }
}

// Keeps a tune that's about to be replaced, and returns its number. It gives none for one that can
// be had again anyway, perhaps from one of the tunes that are `staying`. If it's kept already, that
// remembers its tempo.
pub fn Shelf.put_aside(
  edit self,
  tune: Tune,
  kept_copy: Kept? = none,
  staying: [Tune] = [],
) -> Int? {
  claim only_adds(self, old self)
  claim if result is some(number) { @kept.last()?.number == number }

  taken = if kept_copy?.is_piece(tune) == true { kept_copy } else { none }
  if @kept.find_where(it => it.is_piece(tune)) is some(at) {
    // A tempo that the player hasn't changed mustn't undo a newer one from another tab.
    if taken?.tune()?.tempo != tune.tempo { @kept[at].tempo = tune.tempo }
    return none
  }

  // A tune that's removed while it's playing stays removed.
  if taken is some(it) and @removed.has(it.number) { return none }

  known = [Tune {}] + pieces.map(piece => piece.tune) + @kept.filter_map(it => it.tune()) + staying
  if known.any(other => other.holds(tune)) { return none }

  number = @next_number()
  @kept.push(Kept { number, code: encode(tune) })
  number
}

// Saves a tab's tune over `earlier`, which is the one that it last read or saved. All tabs share
// the shelf, so if another has saved a piece of its own since, that's put aside, and this returns
// its number.
pub fn Shelf.save(edit self, tune: Tune, earlier: Tune, kept_copy: Kept? = none) -> Int? {
  claim only_adds(self, old self)

  found_copy = replace(edit @kept_copy, kept_copy)
  found = try decode(replace(edit @current, encode(tune)))
  if found == earlier { return none }
  @put_aside(found, kept_copy: found_copy, staying: [earlier, tune])
}

// Of some tunes that were seen on the shelf, those that have gone though nobody removed them.
pub fn Shelf.lost(self, seen: [Kept]) -> List<Kept> {
  seen.filter(it => not @has_code(it.code) and not @removed.has(it.number))
}

// Each has its own number again, unless another tune has taken that.
pub fn Shelf.put_back(edit self, seen: [Kept]) {
  claim only_adds(self, old self)
  claim every it in seen { @removed.has(it.number) or @has_code(it.code) }

  for it in @lost(seen) {
    number = if @has_used(it.number) { @next_number() } else { it.number }
    @kept.push(Kept { ..it, number })
  }
}

pub fn Shelf.remove(edit self, unwanted: Kept) {
  // Just that tune goes, and its number stays used.
  claim @kept == (old @kept).filter(it => it.number != unwanted.number or it.code != unwanted.code)
  claim every number: Int { @has_used(number) == (old self).has_used(number) }
  claim @current == old @current

  if not @kept.any(it => it.is_entry(unwanted)) { return }
  if decode(@current) is some(tune) and unwanted.is_piece(tune) { @kept_copy = unwanted }
  @kept.retain(it => not it.is_entry(unwanted))
  @removed.push(unwanted.number)
}

fn Kept.is_entry(self, other: Kept) -> Bool { @number == other.number and @code == other.code }

fn Shelf.next_number(self) -> Int {
  claim not @has_used(result)

  max(@kept.map(it => it.number).max() else 0, @removed.max() else 0) + 1
}

fn Shelf.has_code(self, code: Str) -> Bool { @kept.any(it => it.code == code) }

fn Shelf.has_used(self, number: Int) -> Bool {
  @kept.any(it => it.number == number) or @removed.has(number)
}

// Whether every tune is still there, in its place and under its number, and each new one has a
// number that has never been used.
spec fn only_adds(later: Shelf, earlier: Shelf) -> Bool {
  later.removed == earlier.removed
    and later.kept.size >= earlier.kept.size
    and every i, it in later.kept {
      if i < earlier.kept.size {
        it.number == earlier.kept[i].number and it.code == earlier.kept[i].code
      } else {
        not earlier.removed.has(it.number) and every j in 0..i { later.kept[j].number != it.number }
      }
    }
}
