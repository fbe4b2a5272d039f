// A helper for tests: a conductor who makes faces at random, all through a concert. Generated lists
// are too short to reach the later bars, so the steps come from a seed.
import random
import ./concert { Concert, Move }
import ./musician { Expression }
import ./seating { Direction }

pub type Step = beat | move(Move)

// The seed also decides how busy the conductor is, so that some concerts go nearly as written, and
// in others players end up many bars out. There's a `beat` between each two beats of the piece.
pub fn steps(seed: u64, bars: Int) -> List<Step> {
  var rng = random.new(seed), made = List<Step>()
  (eagerness, longest_run) = [(0.3, 3), (0.1, 14), (0.1, 1)][seed % 3]
  for beat in 0..4 * bars {
    if beat > 0 { made.push(:beat) }
    if rng.chance(0.3) {
      direction: Direction = if rng.chance(0.5) { :left } else { :right }
      for _ in 0..=rng.below(5) { made.push(:move(:sweep(direction))) }
    }

    while rng.chance(eagerness) {
      expression: Expression = if rng.chance(0.5) { :nod } else { :glare }
      for _ in 0..=rng.below(longest_run) { made.push(:move(:express(expression))) }
    }
  }

  made
}

pub fn follow(edit performance: Concert, step: Step) {
  match step {
    :beat => performance.next_beat()
    :move(move) => performance.make_move(move)
  }
}
