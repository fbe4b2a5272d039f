// The state of the interface: which scene I'm in, and how one leads to the next.
import random { Rng }
import ./concert
import ./gala
import ./judging { Finding }
import ./musician { Musician }
import ./pieces { Piece }
import ./review { Review }
import ./show { Conductor, Show }

pub type Scene = foyer | on_stage(Show) | reviewed(Show, Review)

// `selected` is a position in `Piece.all`. Galas have a generator of their own, so that they leave
// a seed's run of ordinary concerts as it is.
pub data App {
  rng: Rng,
  gala_rng: Rng,
  scene: Scene = :foyer,
  selected: Size = 0,
  wants_gala: Bool = false,
}

pub fn App.new(seed: u64) -> App {
  App { rng: random.new(seed), gala_rng: random.stream(seed, 1) }
}

pub fn App.begin_concert(edit self) {
  piece = Piece.all[@selected]
  performance = if @wants_gala {
    gala.write_performance(piece, edit @gala_rng)
  } else {
    piece.write_performance(edit @rng)
  }

  @scene = :on_stage(Show(piece, performance, @wants_gala))
}

pub fn App.play_again(edit self, conductor: Conductor) {
  // **It's the same performance, and those that come next are the same too.**
  claim identical(self, App { ..old self, scene: @scene })
  claim old @scene is :reviewed(before, _)
    and @scene is :on_stage(after)
    and after.piece == before.piece
    and after.is_gala == before.is_gala
    and after.conductor == conductor
    and concert.restarts(before.concert, after.concert)

  :reviewed(given, _) = @scene else panic("only a concert that's been reviewed is played again")
  @scene = :on_stage(Show(given.piece, given.concert.from_the_top(), given.is_gala, conductor))
}

pub fn App.tick(edit self, now: Duration) {
  claim old @scene is :on_stage(before)
    and if show.is_beat_spent(before) {
      if @scene is :on_stage(after) {
        after.turns_taken == 0 and after.concert.beat == before.concert.beat + 1
      }
    } else {
      @scene is :on_stage(after) and show.ticks_within_beat(before, after)
    }

  :on_stage(current) = edit @scene else panic("the metronome only ticks on stage")
  is_beat_over = current.tick(now)
  if is_beat_over { @next_beat() }
}

// The review follows the last beat.
pub fn App.next_beat(edit self) {
  claim if old @scene is :on_stage(before) and before.concert.has_beats_left() {
    @scene is :on_stage(after) and after.concert.beat == before.concert.beat + 1
  }

  // **The critic reviews the concert that I gave, and leaves nobody out.**
  claim if old @scene is :on_stage(before) and not before.concert.has_beats_left() {
    @scene is :reviewed(given, notice)
      and identical(given, before)
      and accounts_for(notice, before.concert.musicians)
  }

  :on_stage(current) = edit @scene else return
  if current.concert.has_beats_left() { return current.concert.next_beat() }
  @scene = :reviewed(current, Review(judging.findings(current.concert.musicians)))
}

// Each written entrance is under its heading, and there's nothing else.
spec fn accounts_for(notice: Review, musicians: [Musician]) -> Bool {
  listed = notice.saved.size + notice.solos.size + notice.missed.size + notice.unaided.size
  listed == musicians.sum(player => player.part.cues.size) and every player in musicians {
    every i, cue in player.part.cues {
      entrance = player.entrances.get(i)
      finding = Finding { instrument: player.part.instrument, cue, entrance }
      match entrance {
        none => notice.missed.has(finding)
        some(made) if made.bar != cue => notice.solos.has(finding)
        some(made) if made.nudges != 0 => notice.saved.has(finding)
        some(_) => notice.unaided.has(finding)
      }
    }
  }
}
