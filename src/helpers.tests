// Helpers that the tests of several modules share.
import ./concert { Concert }
import ./maestro { Key }
import ./musician { Part, Slip }
import ./seating { Aim, Instrument }

// Each slip comes with the true bar in which it's made.
pub fn part_for(instrument: Instrument, cues: [Int], slips: [(Int, Slip)] = []) -> Part {
  Part { instrument, cues: copy cues, slips: Map.of_pairs(copy slips) }
}

pub fn look_at(edit performance: Concert, aim: Aim) {
  while performance.aim != aim {
    performance.sweep(if performance.aim < aim { :right } else { :left })
  }
}

pub fn play_to_end(edit performance: Concert) {
  while performance.has_beats_left() { performance.next_beat() }
}

// `aim` is where the gaze was just before the key.
pub data Press { beat: Size, aim: Aim, key: Key }

// Returns each key that the maestro presses, up to and including this beat.
pub fn maestro_presses(take performance: Concert, last_beat: Size) -> List<Press> {
  var presses = List<Press>()
  loop {
    for keys_left in [3, 2, 1] {
      key = maestro.next_key(performance, keys_left) else continue
      presses.push(Press { beat: performance.beat, aim: performance.aim, key })
      key.press(edit performance)
    }

    if performance.beat == last_beat { return presses }
    performance.next_beat()
  }
}
