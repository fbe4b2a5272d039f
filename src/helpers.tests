// Helpers that the tests of several modules share.
import ./musician { Part, Slip }
import ./seating { Instrument }

// Each slip comes with the true bar in which it's made.
pub fn part_for(instrument: Instrument, cues: [Int], slips: [(Int, Slip)] = []) -> Part {
  Part { instrument, cues: copy cues, slips: Map.of_pairs(copy slips) }
}
