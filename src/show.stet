// A concert as it's given: who conducts it, and how it keeps time through count-ins and pauses.
// There are no ports here, so the view says when the metronome ticks.
import ./concert { Concert, Move }
import ./count_in { CountIn }
import ./maestro { moves_per_beat }
import ./metronome { Metronome }
import ./musician { Expression }
import ./pieces { Piece }
import ./seating { Instrument }
import ./stage { Gesture }

pub type Conductor = me | maestro

// What a show is doing. The piece only moves while it's `playing`. A terminal that's too small has
// no phase of its own: it holds a count-in at 4, or leaves a pause as it is.
pub type Phase =
  // The count-in before the first beat.
  | opening(CountIn)
  | playing
  // A pause leads to `resuming` if the piece has begun, and otherwise back to `opening`.
  | paused(has_begun: Bool)
  // Any later count-in.
  | resuming(CountIn)

// Whether the opening count-in has run to its end.
fn Phase.has_begun(self) -> Bool {
  // The show's claims rely on this function and the next, so each is pinned.
  claim result == (self is not :opening(_) | :paused(false))

  match self {
    :opening(_) => false
    :paused(has_begun) => has_begun
    :playing | :resuming(_) => true
  }
}

pub fn Phase.count_in(self) -> CountIn? {
  claim if self is :opening(counting) | :resuming(counting) {
    result == some(counting)
  } else {
    result is none
  }

  match self {
    :opening(counting) | :resuming(counting) => counting
    :playing | :paused(_) => none
  }
}

// A concert that's under way, or under review.
pub data Show {
  piece: Piece,
  concert: Concert,
  is_gala: Bool,
  conductor: Conductor,
  metronome: Metronome,
  phase: Phase,
  // How many turns the maestro has had in this beat. Each is a chance to press one key.
  turns_taken: Size = 0,
  gesture: Gesture? = none,
  gestures_made: Int = 0,
}

// For the maestro, the metronome ticks for each turn as well as for the beat. So the keys are
// spread through the beat, and whatever holds the beat holds them too.
pub fn Show.new(
  piece: Piece,
  take performance: Concert,
  is_gala: Bool = false,
  conductor: Conductor = :me,
) -> Show {
  // **Every concert opens with a whole count-in, and has all of its first beat to come.**
  claim awaits_count_in(result) and result.phase is :opening(_)
  claim identical(result.concert, performance) and result.metronome.left == result.metronome.period

  period = if conductor is :maestro { piece.beat / (moves_per_beat + 1) } else { piece.beat }
  Show {
    piece,
    concert: performance,
    is_gala,
    conductor,
    metronome: Metronome.new(period),
    phase: :opening(CountIn(piece.beat)),
  }
}

// Nothing is ticking, and there are four whole beats to count, at the piece's tempo.
spec fn awaits_count_in(show: Show) -> Bool {
  show.metronome.since is none
    and show.phase.count_in() is some(counting)
    and counting.number == 4
    and counting.metronome.since is none
    and counting.metronome.period == show.piece.beat
    and counting.metronome.left == show.piece.beat
}

// The metronome that gives the next tick.
pub fn Show.timekeeper(self) -> edit Metronome {
  if edit @phase is :opening(counting) | :resuming(counting) {
    counting.metronome
  } else {
    @metronome
  }
}

// Begins a pause, or ends one.
pub fn Show.toggle_pause(edit self, now: Duration) {
  claim keeps_its_place(old self, self, now) and @metronome.since is none

  // **A whole count-in follows every pause.**
  claim if old @phase is :paused(_) { awaits_count_in(self) } else { @phase is :paused(_) }

  @metronome.set_running(false, now)
  @phase = if @phase is :paused(_) { @new_count_in() } else { :paused(@phase.has_begun()) }
}

// Time runs only while the stage can be seen. A pause outlasts whatever the terminal does.
pub fn Show.set_visible(edit self, is_visible: Bool, now: Duration) {
  claim keeps_its_place(old self, self, now)

  // **Being out of sight starts the count-in again from 4, and nothing else here does.**
  claim if old @phase is :paused(_) {
    identical(self, old self)
  } else if is_visible {
    @phase is not :paused(_) and @phase.count_in()?.number == (old @phase).count_in()?.number
  } else {
    awaits_count_in(self)
  }

  // **The piece's beat doesn't run during a count-in.**
  claim if old @metronome.since is none and @phase is not :playing { @metronome.since is none }

  if @phase is :paused(_) { return }
  if is_visible { return @timekeeper().set_running(true, now) }
  @metronome.set_running(false, now)
  @phase = @new_count_in()
}

// **Stopping and starting win no time in the piece's beat, and lose none.** Nor do they bring back
// the opening, or cut it short.
spec fn keeps_its_place(before: Show, after: Show, now: Duration) -> Bool {
  identical(after, Show { ..before, metronome: after.metronome, phase: after.phase })
    and after.metronome.time_left(now) == before.metronome.time_left(now)
    and after.phase.has_begun() == before.phase.has_begun()
}

fn Show.new_count_in(self) -> Phase {
  counting = CountIn(@piece.beat)
  if @phase.has_begun() { :resuming(counting) } else { :opening(counting) }
}

// Whether I'm being counted in to less than half of a beat. The maestro needs no warning of that.
pub fn Show.warns_of_short_beat(self) -> Bool {
  @phase is :resuming(_) and @conductor is :me and @metronome.left < @piece.beat / 2
}

// Counts in, or else gives the maestro a turn if one is due. If there's neither to do, it returns
// true, and the caller begins the next beat or the review.
pub fn Show.tick(edit self, now: Duration) -> Bool {
  require @phase is not :paused(_)

  claim result == is_beat_spent(old self)
  claim if result {
    @turns_taken == 0 and identical(@concert, old @concert)
  } else {
    ticks_within_beat(old self, self)
  }

  if @phase is :opening(_) | :resuming(_) {
    @count_down(now)
    return false
  }

  @metronome.tick(now)
  if @conductor is :maestro and @turns_taken < moves_per_beat {
    @give_maestro_a_turn()
    return false
  }

  @turns_taken = 0
  true
}

// **The maestro gets three turns in a beat, and no more.** No beat ends during a count-in.
pub spec fn is_beat_spent(show: Show) -> Bool {
  show.phase is :playing and (show.conductor is :me or show.turns_taken >= 3)
}

// **A count-in goes 4, 3, 2, 1, and leaves the concert just as it was.** Then the piece runs. Any
// other tick within a beat is one of the maestro's turns.
pub spec fn ticks_within_beat(before: Show, after: Show) -> Bool {
  if before.phase.count_in() is some(counting) {
    identical(after.concert, before.concert)
      and after.turns_taken == before.turns_taken
      and if counting.number > 1 {
        after.phase.count_in()?.number == some(counting.number - 1)
          and after.metronome == before.metronome
          and after.phase.has_begun() == before.phase.has_begun()
      } else {
        after.phase is :playing
          and after.metronome.since is not none
          and after.metronome.left <= before.metronome.left
      }
  } else {
    after.turns_taken == before.turns_taken + 1 and after.concert.beat == before.concert.beat
  }
}

// Passes a beat of the count-in. After the last, the piece's own metronome starts.
fn Show.count_down(edit self, now: Duration) {
  :opening(counting) | :resuming(counting) = edit @phase else panic("there's no count-in")
  if counting.number > 1 {
    counting.number -= 1
    counting.metronome.tick(now)
  } else {
    @metronome.take_over(counting.metronome, now)
    @phase = :playing
  }
}

fn Show.give_maestro_a_turn(edit self) {
  move = maestro.next_move(@concert, moves_per_beat - @turns_taken)
  @turns_taken += 1
  if move is some(chosen) { @make_move(chosen) }
}

// My moves and the maestro's both come here.
pub fn Show.make_move(edit self, move: Move) {
  // **While the piece waits, I can change nothing but the gaze.** So no face is kept for later.
  claim if old @phase is not :playing {
    identical(self, Show { ..old self, concert: @concert })
      and identical(@concert.musicians, old @concert.musicians)
      and @concert.beat == old @concert.beat
  }

  // **Pausing and being counted back in win me nothing at all.**
  claim if old @phase is :paused(_) | :resuming(_) { identical(self, old self) }

  // **At any other time, I can sweep.**
  claim if move is :sweep(direction) and old @phase is :opening(_) | :playing {
    @concert.aim == (old @concert.aim + if direction is :left { -1 } else { 1 }).clamp(0, 11)
  }

  match move {
    // If I could sweep while I'm counted back in, a pause would move my gaze in no time.
    :sweep(direction) => if @phase is :opening(_) | :playing { @concert.sweep(direction) }
    :express(expression) => if @phase is :playing { @express(expression) }
  }
}

pub fn Show.express(edit self, expression: Expression) {
  // Those who are shown reacting are the ones who were in reach.
  claim @gesture is some(made) and made.expression == expression
  claim every instrument: Instrument {
    (@gesture is some(made) and made.reached.has(instrument))
      == any player in old @concert.musicians {
        player.part.instrument == instrument and (old @concert).has_eye_of(player)
      }
  }

  // **The face that I'm shown making is the one that they take to heart, once.**
  claim @concert.beat == old @concert.beat
    and @concert.musicians.size == old @concert.musicians.size
  claim every i, before in old @concert.musicians {
    if (old @concert).has_eye_of(before) {
      musician.heeds(before, @concert.musicians[i], expression, @concert.bar(), @concert.beat)
    } else {
      identical(@concert.musicians[i], before)
    }
  }

  watching = @concert.musicians.filter(player => @concert.has_eye_of(player))
  @gesture = Gesture { expression, reached: watching.map(player => player.part.instrument) }
  @gestures_made += 1
  @concert.express(expression)
}
