// Helpers that the tests of several modules share.
import ./concert { Concert, Move }
import ./judging { Verdict }
import ./maestro
import ./musician { Part, Slip }
import ./seating { Aim, Instrument }

// Each slip comes with the true bar in which it's made.
pub fn part_for(instrument: Instrument, cues: [Int], slips: [(Int, Slip)] = []) -> Part {
  Part { instrument, cues: copy cues, slips: Map.of_pairs(copy slips) }
}

pub fn look_at(edit performance: Concert, aim: Aim) {
  while performance.aim != aim {
    performance.sweep(if performance.aim < aim { :right } else { :left })
  }
}

pub fn play_to_end(edit performance: Concert) {
  while performance.has_beats_left() { performance.next_beat() }
}

pub table is_fault(verdict: Verdict) -> Bool {
  :saved or :unaided               => false
  :early(_) or :late(_) or :missed => true
}

// `aim` is where the gaze was just before the key.
pub data Press { beat: Size, aim: Aim, move: Move }

// Returns each key that the maestro presses, up to and including this beat.
pub fn maestro_presses(take performance: Concert, last_beat: Size) -> List<Press> {
  var presses = List<Press>()
  loop {
    for moves_left in [3, 2, 1] {
      move = maestro.next_move(performance, moves_left) else continue
      presses.push(Press { beat: performance.beat, aim: performance.aim, move })
      performance.make_move(move)
    }

    if performance.beat == last_beat { return presses }
    performance.next_beat()
  }
}

// Returns the column and row of the middle of a player's face, going by where their name is drawn.
pub fn find_face(lines: [Str], instrument: Instrument) -> (Int, Int) {
  name_row = match instrument.row {
    :back => 5
    :middle => 10
    :front => 15
  }

  (before, some(_)) = lines[name_row].cut_text(instrument.title) else panic("a name is missing")
  (before.char_count() + instrument.title.size / 2, name_row - 2)
}

pub table Feature | rows_below_face: Int {
  bubble          | -1
  face            | 0
  stand           | 1
}

// Reads the eight cells around the middle of a player, without the edges of the gaze. That's all
// the room there is between neighbors in the front row.
pub fn text_in(lines: [Str], instrument: Instrument, feature: Feature) -> Text {
  (column, row) = find_face(lines, instrument)
  cells = lines[row + feature.rows_below_face].pad_end(80).char_list()
  var text = ""
  for cell in cells[column - 4..column + 4] {
    text.push_char(if cell == '·' { ' ' } else { cell })
  }

  copy text.trim()
}
