// The state of the interface. There are no ports here, so the view says when a beat has passed.
import random { Rng }
import ./concert { Concert }
import ./judging
import ./metronome { Metronome }
import ./musician { Expression }
import ./program { Piece }
import ./review { Review }
import ./seating { Instrument }
import ./stage { Gesture }

// A concert that's under way.
pub data Show {
  piece: Piece,
  concert: Concert,
  metronome: Metronome,
  gesture: Gesture? = none,
  gestures_made: Int = 0,
  is_paused: Bool = false,
}

pub fn Show.new(piece: Piece, take performance: Concert) -> Show {
  Show { piece, concert: performance, metronome: Metronome.new(piece.beat) }
}

pub fn Show.express(edit self, expression: Expression) {
  // Those who are shown reacting are the ones who were in reach.
  claim @gesture is some(made) and made.expression == expression
  claim every instrument: Instrument {
    (@gesture is some(made) and made.reached.has(instrument))
      == any player in old @concert.musicians {
        player.part.instrument == instrument and (old @concert).has_eye_of(player)
      }
  }

  watching = @concert.musicians.filter(player => @concert.has_eye_of(player))
  @gesture = Gesture { expression, reached: watching.map(player => player.part.instrument) }
  @gestures_made += 1
  @concert.express(expression)
}

pub type Scene = foyer | on_stage(Show) | reviewed(Piece, Review)

// `selected` is a position in `Piece.all`.
pub data App { rng: Rng, scene: Scene = :foyer, selected: Size = 0 }

pub fn App.new(seed: u64) -> App { App { rng: random.new(seed) } }

pub fn App.begin_concert(edit self) {
  piece = Piece.all[@selected]
  @scene = :on_stage(Show(piece, piece.perform(edit @rng)))
}

// The review follows the last beat.
pub fn App.next_beat(edit self) {
  :on_stage(show) = edit @scene else return
  if show.concert.has_beats_left() { return show.concert.next_beat() }
  @scene = :reviewed(show.piece, Review(judging.findings(show.concert.musicians)))
}
