import random
import ./musician { Part, Slip }
import ./program { Piece }

// Returns the seven cells around the middle of a player, this many rows below the face.
fn text_at(frame: Frame, instrument: Instrument, rows_down: Int) -> Text {
  (column, row) = face_cell(instrument)
  cells = frame.text().lines()[row + rows_down].pad_end(columns).char_list()
  var text = ""
  for cell in cells[column - 3..column + 4] {
    text.push_char(if cell == '·' { ' ' } else { cell })
  }

  copy text.trim()
}

// Returns what's drawn for a lone flutist, whose cue is bar 7, on each of these beats.
fn flute_on(beats: [Int], rows_down: Int, slips: [(Int, Slip)] = []) -> List<Text> {
  part = Part { instrument: :flute, cues: [7], slips: Map.of_pairs(copy slips) }
  var performance = Concert.new(12, [part]), seen = List<Text>()
  for beat in beats {
    while performance.beat < beat { performance.next_beat() }
    seen.push(text_at(draw(performance, none), :flute, rows_down))
  }

  seen
}

test "a bubble shows a slip as it happens, and then how far out the count is" {
  expect flute_on([4, 8, 10, 12], -1) == ["(2)", "(3)", "(3)", "(4)"]
  expect flute_on([4, 8, 10, 12], -1, [(3, :skip)]) == ["(2)", "(2,4)", "(4)+1", "(5)+1"]
  expect flute_on([4, 8, 10, 12], -1, [(3, :repeat)]) == ["(2)", "(2,2)", "(2)-1", "(3)-1"]
}

test "a player gives a beat's warning before ducking, and before coming back" {
  expect flute_on([2, 3, 4, 6, 7], 0) == ["(o_o)", "(._.)", "_,,,_", `_\|/_`, "(o_o)"]
}

test "a stand shows the cue, in capitals once it's near" {
  expect flute_on([8, 12, 24], 1) == ["[at  7]", "[AT  7]", "[ end ]"]
}

test "a solo doesn't look like the music that was written" {
  expect flute_on([24, 36], -1) == ["♪ ♫ ♪", ""]
  expect flute_on([20], -1, [(3, :skip)]) == ["♪!?♫!"]
}

test "the players marked in the gaze are the ones whom a glare reaches" (
  piece: Piece,
  seed: u32,
  beats: u8,
  aim: Aim,
) {
  var rng = random.new(seed)
  var performance = piece.perform(edit rng)
  while performance.beat < beats and performance.has_beats_left() { performance.next_beat() }
  while performance.aim != aim {
    performance.sweep(if performance.aim < aim { :right } else { :left })
  }

  frame = draw(performance, none)
  before = copy performance.musicians
  performance.express(:glare)
  for i, player in before {
    instrument = player.part.instrument
    is_marked = text_at(frame, instrument, 0) is ">(o_o)<" | ">(._.)<"
    expect is_marked == (performance.musicians[i].count != player.count)
  }
}

test "the beam that's drawn crosses just the faces that are in the gaze" {
  aim = Aim(each(0..=11))
  var frame = Frame.new((columns, rows))
  draw_gaze(edit frame, aim, palette.gaze)
  for instrument in Instrument.all {
    (column, row) = face_cell(instrument)
    edges = frame.text().lines()[row].char_list()
    is_between = edges.first_items(column).count(cell => cell == '·') == 1
    expect is_between == seating.is_in_gaze(instrument.line, aim)
  }
}

test "in a full orchestra, nobody's name is covered" {
  var rng = random.new(1)
  text = draw(Piece.symphony.perform(edit rng), none).text()
  expect Instrument.all.all(instrument => text.contains(instrument.title))
}

test "a count that's glared far below zero doesn't cover the next bubble" {
  var performance = Concert.new(12, [
    Part { instrument: :violin, cues: [7] },
    Part { instrument: :viola, cues: [7] },
  ])
  for _ in 0..300 { performance.express(:glare) }
  frame = draw(performance, none)
  expect text_at(frame, :viola, -1) == "(-299)" and text_at(frame, :violin, -1) == "(1)"
}
