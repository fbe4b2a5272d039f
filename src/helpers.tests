// Helpers that the tests of several modules share.
import ./concert { Concert }
import ./musician { Part, Slip }
import ./seating { Aim, Instrument }

// Each slip comes with the true bar in which it's made.
pub fn part_for(instrument: Instrument, cues: [Int], slips: [(Int, Slip)] = []) -> Part {
  Part { instrument, cues: copy cues, slips: Map.of_pairs(copy slips) }
}

pub fn look_at(edit performance: Concert, aim: Aim) {
  while performance.aim != aim {
    performance.sweep(if performance.aim < aim { :right } else { :left })
  }
}

pub fn play_to_end(edit performance: Concert) {
  while performance.has_beats_left() { performance.next_beat() }
}
