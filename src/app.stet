// The state of the interface. This module knows nothing about the screen or the clock.
import random { Rng }
import ./concert { Concert }
import ./musician { Expression }
import ./program { Piece }
import ./stage { Gesture }

// A concert that's under way.
pub data Show { piece: Piece, concert: Concert, gesture: Gesture? = none, gestures_made: Int = 0 }

pub fn Show.express(edit self, expression: Expression) {
  watching = @concert.musicians.filter(player => @concert.has_eye_of(player))
  @gesture = Gesture { expression, reached: watching.map(player => player.part.instrument) }
  @gestures_made += 1
  @concert.express(expression)
}

pub data App { rng: Rng, show: Show }

pub fn App.new(seed: u64) -> App {
  var rng = random.new(seed)
  show = Show { piece: :serenade, concert: Piece.serenade.perform(edit rng) }
  App { rng, show }
}

pub fn App.next_beat(edit self) {
  if @show.concert.has_beats_left() { @show.concert.next_beat() }
}
