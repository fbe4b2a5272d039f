// A helper for tests: a conductor who makes faces at random, all through a concert. Generated lists
// are too short to reach the later bars, so the moves come from a seed.
import random
import ./concert { Concert }
import ./musician { Expression }
import ./seating { Direction }

pub type Move = beat | sweep(Direction) | express(Expression)

// The seed also decides how busy the conductor is, so that some concerts go nearly as written, and
// in others players end up many bars out. There's a `beat` between each two beats of the piece.
pub fn moves(seed: u64, bars: Int) -> List<Move> {
  var rng = random.new(seed), made = List<Move>()
  (eagerness, longest_run) = [(0.3, 3), (0.1, 14), (0.1, 1)][seed % 3]
  for beat in 0..4 * bars {
    if beat > 0 { made.push(:beat) }
    if rng.chance(0.3) {
      direction: Direction = if rng.chance(0.5) { :left } else { :right }
      for _ in 0..=rng.below(5) { made.push(:sweep(direction)) }
    }

    while rng.chance(eagerness) {
      expression: Expression = if rng.chance(0.5) { :nod } else { :glare }
      for _ in 0..=rng.below(longest_run) { made.push(:express(expression)) }
    }
  }

  made
}

pub fn make(edit performance: Concert, move: Move) {
  match move {
    :beat => performance.next_beat()
    :sweep(direction) => performance.sweep(direction)
    :express(expression) => performance.express(expression)
  }
}
