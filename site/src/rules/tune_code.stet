// A tune as a short text, for a link or the browser's storage. It's base64 of these bytes: the
// format's version, the tempo, each tap's opening, each pipe, and then three for each move.
import codec
import ./ghost { Manner, Move, Step, Tempo }
import ./plumbing { Cushion, Opening, Tap, longest, pipe_count, tap_count }
import ./tune { Tune }

const version = 1
const openings_at = 2
const pipes_at = openings_at + tap_count
const moves_at = pipes_at + pipe_count

pub fn encode(tune: Tune) -> Text {
  var bytes: List<u8> = [version, u8(tune.tempo)]
  for opening in tune.openings { bytes.push(u8(opening)) }
  for i, length in tune.pipework.lengths {
    bytes.push(u8(length - 1 + longest * Int(tune.pipework.cushions[i])))
  }

  for move in tune.moves {
    who = Int(move.tap) + tap_count * Int(move.manner)
    bytes.extend([u8(move.step), u8(who), u8(move.opening)])
  }

  codec.base64_url(bytes)
}

// Anyone can write a link, so this gives none for a text that isn't a tune's code.
pub fn decode(code: Str) -> Tune? {
  bytes = try codec.from_base64_exact(code, codec.base64_url_safe)
  if bytes.size < moves_at or bytes[0] != version { return none }

  var tune = Tune { tempo: try Tempo.of(bytes[1]) }
  for i in 0..tap_count { tune.openings[i] = try Opening.of(bytes[openings_at + i]) }
  for i in 0..pipe_count {
    pipe = Int(bytes[pipes_at + i])
    tune.pipework.lengths[i] = pipe % longest + 1
    tune.pipework.cushions[i] = try Cushion.all.get(pipe / longest)
  }

  for three in bytes[moves_at..].chunks(3) { tune.moves.push(try decode_move(three)) }
  tune
}

fn decode_move(bytes: [u8]) -> Move? {
  [step, who, opening] = bytes else return none
  Move {
    step: try Step.of(step),
    tap: Tap.all[who % tap_count],
    opening: try Opening.of(opening),
    manner: try Manner.all.get(who / tap_count),
  }
}

// What follows "#tune=" in a link. A code that's cut short can be some shorter tune's, so its size
// goes before it, with a dot between them.
pub fn encode_for_link(tune: Tune) -> Text {
  code = encode(tune)
  "{code.size}.{code}"
}

// Many more moves than this would freeze the page. It isn't a limit on the tunes that are saved.
const most_moves_in_link = 20_000

pub data TooLong {}

pub fn decode_from_link(text: Str) -> Tune? {
  claim if succeeds and result is some(tune) { tune.moves.size <= 20_000 }

  tune = try decode(try code_in_link(text))
  if tune.moves.size > most_moves_in_link { fail TooLong {} }
  tune
}

// The first links had only a code.
fn code_in_link(text: Str) -> Str? {
  (size, some(code)) = text.cut('.') else return text
  if size.to_int() == code.size { code } else { none }
}

test "a link gives its whole tune, or nothing if it's cut anywhere" (tune: Tune) {
  text = encode_for_link(tune)
  expect decode_from_link(text) == tune
  for size in 0..text.size { expect decode_from_link(text[..size]) is none }
}

test "a tune reads back as it was" (tune: Tune) { expect decode(encode(tune)) == tune }

test "a damaged code is refused, or is some other tune's" (tune: Tune, at: u8, byte: u8, cut: u8) {
  var bytes = codec.from_base64_exact(encode(tune), codec.base64_url_safe) else panic("it's base64")
  bytes[at % bytes.size] = byte
  code = codec.base64_url(bytes[..bytes.size - cut % 4])
  if decode(code) is some(other) { expect encode(other) == code }
}

// Links that have been shared have to go on working.
expect decode_from_link("AXgAABISAAABAwECAQIBAQABAQEBAAEBAQMBAQUHHg")
  == Tune { moves: [Move { step: 5, tap: :bath, opening: 30, manner: :preset }] }

expect decode_from_link("42.AXgAABISAAABAwECAQIBAQABAQEBAAEBAQMBAQUHHg")
  == Tune { moves: [Move { step: 5, tap: :bath, opening: 30, manner: :preset }] }

expect decode("AXgAABISAAABAwECAQIBAQABAQEBAAEBAQMBAQQQMAgWAA")?.moves == [
  Move { step: 4, tap: :bucket, opening: 48, manner: :ease },
  Move { step: 8, tap: :bucket, opening: 0, manner: :knock },
]

expect decode("AXgAABISAAABCxEaAQIBAQABAQEBAAEBAQMBAQ") is some(tune)
  and tune.pipework.cushions[..4] == [:bare, :sock, :towel, :loose]

expect decode("") is none and decode("not a tune") is none

test "a link of the first kind has the limit too, and a saved tune doesn't" {
  code = encode(Tune { moves: List.filled(20_001, Move { step: 0, tap: :bath, opening: 9 }) })
  expect decode_from_link(code) fails TooLong {}
  expect decode(code)?.moves.size == 20_001
}
