// The state of the interface. This module knows nothing about the screen or the clock.
import random { Rng }
import ./concert { Concert }
import ./judging
import ./musician { Expression }
import ./program { Piece }
import ./review { Review }
import ./stage { Gesture }

// A concert that's under way.
pub data Show { piece: Piece, concert: Concert, gesture: Gesture? = none, gestures_made: Int = 0 }

pub fn Show.express(edit self, expression: Expression) {
  watching = @concert.musicians.filter(player => @concert.has_eye_of(player))
  @gesture = Gesture { expression, reached: watching.map(player => player.part.instrument) }
  @gestures_made += 1
  @concert.express(expression)
}

pub type Scene = on_stage(Show) | reviewed(Piece, Review)

pub data App { rng: Rng, scene: Scene }

pub fn App.new(seed: u64) -> App {
  var rng = random.new(seed)
  show = Show { piece: :serenade, concert: Piece.serenade.perform(edit rng) }
  App { rng, scene: :on_stage(show) }
}

// The review follows the last beat.
pub fn App.next_beat(edit self) {
  :on_stage(show) = edit @scene else return
  if show.concert.has_beats_left() { return show.concert.next_beat() }
  @scene = :reviewed(show.piece, Review(judging.findings(show.concert.musicians)))
}
