// A piece as it's played: the true beat, the players, and what the conductor's face does to them.
// There's no clock here, so the caller says when a beat has passed.
import ./musician { Expression, Musician, Part, Slip }
import ./seating { Aim, Direction }

pub const beats_per_bar = 4

// Beats are counted from 0 through the whole piece, and bars from 1.
pub fn bar_of(beat: Size) -> Int { beat / beats_per_bar + 1 }

pub fn first_beat_of(bar: Int) -> Size { (bar - 1) * beats_per_bar }

pub type Concert {
  pub readonly last_bar: Int,
  pub readonly musicians: List<Musician>,
  pub readonly beat: Size = 0,
  pub readonly aim: Aim = seating.straight_ahead,
}
  // **I'm never left with more than one mistake for each silence.** This holds all through a
  // concert, whatever the conductor does.
  claim every player in @musicians { is_within_one_slip_per_rest(player, @beat / 4 + 1) }

// Apart from what the conductor did to it, a count is out by no more than the player's entrances so
// far, and one more if they've slipped since.
spec fn is_within_one_slip_per_rest(player: Musician, bar: Int) -> Bool {
  own_error = player.count - bar - player.nudges - player.entrances.sum(made => made.nudges)
  allowed = player.entrances.size + (if player.has_slipped { 1 } else { 0 })
  -allowed <= own_error <= allowed
}

pub fn Concert.new(last_bar: Int, parts: [Part]) -> Concert {
  // Everybody starts silent, on the true bar.
  claim result.beat == 0 and result.last_bar == last_bar and result.musicians.size == parts.size
  claim every i, player in result.musicians {
    identical(player.part, parts[i]) and musician.is_untouched(player)
  }

  Concert { last_bar, musicians: parts.map(part => Musician.new(part)) }
}

// Returns the same performance as it was before its first beat.
pub fn Concert.from_the_top(self) -> Concert {
  claim restarts(self, result)

  Concert.new(@last_bar, @musicians.map(player => player.part))
}

// All that was written is the same, and nothing that happened is left.
pub spec fn restarts(before: Concert, after: Concert) -> Bool {
  after.beat == 0
    and after.aim == 5
    and after.last_bar == before.last_bar
    and after.musicians.size == before.musicians.size
    and every i, player in after.musicians {
      identical(player.part, before.musicians[i].part) and musician.is_untouched(player)
    }
}

// The true bar.
pub fn Concert.bar(self) -> Int {
  claim 4 * (result - 1) <= @beat < 4 * result

  bar_of(@beat)
}

pub fn Concert.has_beats_left(self) -> Bool {
  // The last bar gets all four of its beats.
  claim result == (@beat + 1 < 4 * @last_bar)

  bar_of(@beat + 1) <= @last_bar
}

pub fn Concert.next_beat(edit self) {
  require @has_beats_left()

  claim @beat == old @beat + 1 and @aim == old @aim and @last_bar == old @last_bar
  claim @musicians.size == old @musicians.size

  // Counts only move by themselves at a barline.
  claim if @bar() == old @bar() { identical(@musicians, old @musicians) }
  claim if @bar() != old @bar() {
    every i in 0..@musicians.size {
      before = (old @musicians)[i]
      copied = passed_on_to(before, old @musicians, old @bar())
      musician.crosses_barline(before, @musicians[i], @bar(), copied)
    }
  }

  // **A copied skip never brings a player in on the spot.** A copycat who comes in was due to.
  claim every i, before in old @musicians {
    if before.part.temperament is some(:copycat(_)) and musician.came_in(before, @musicians[i]) {
      before.part.cues.get(before.entrances.size) is some(cue)
        and before.count == cue - 1
        and @musicians[i].count == cue
    }
  }

  @beat += 1
  if @beat % beats_per_bar != 0 { return }
  bar = bar_of(@beat)

  // Every copycat looks at their leader before anybody's count moves.
  copied = @musicians.map(player => slip_to_copy(player, @musicians, bar - 1))
  for i, edit player in @musicians { player.begin_bar(bar, copied[i]) }
}

// The slip that this player's leader passes on, at the end of this true bar.
fn slip_to_copy(player: Musician, musicians: [Musician], bar: Int) -> Slip? {
  claim result == passed_on_to(player, musicians, bar)

  instrument = try player.part.leader()
  leader = try musicians.first_where(other => other.part.instrument == instrument)
  leader.slip_for_copycats(bar)
}

// **A copycat copies the slip that their leader made a bar ago, unless it's been mended.** Nothing
// else about the leader's count is copied.
spec fn passed_on_to(player: Musician, musicians: [Musician], bar: Int) -> Slip? {
  if player.part.temperament is some(:copycat(instrument))
      and musicians.find_where(other => other.part.instrument == instrument) is some(seat)
      and musicians[seat].count != bar {
    musicians[seat].slip_this_bar
  } else {
    none
  }
}

pub fn Concert.sweep(edit self, direction: Direction) {
  // Looking at somebody does nothing to them.
  claim identical(self, Concert { ..old self, aim: @aim })
  claim @aim == if direction is :left { max(old @aim - 1, 0) } else { min(old @aim + 1, 11) }

  @aim = seating.swept(@aim, direction)
}

// Whether an expression made now would reach this player.
pub fn Concert.has_eye_of(self, player: Musician) -> Bool {
  claim result == is_reached(player, @aim, @beat)

  seating.is_in_gaze(player.part.instrument.line, @aim) and player.is_looking_up(@beat)
}

// The same in the words of the rule, for the claims.
spec fn is_reached(player: Musician, aim: Aim, beat: Size) -> Bool {
  aim <= player.part.instrument.line <= aim + 1
    and not player.part.is_ducking(beat)
    and not musician.is_hiding(player, beat)
    and player.bars_to_play == 0
    and player.entrances.size < player.part.cues.size
}

pub fn Concert.express(edit self, expression: Expression) {
  // The piece goes on regardless.
  claim identical(self, Concert { ..old self, musicians: @musicians })
  claim @musicians.size == old @musicians.size

  // **Everyone in the gaze who is looking up, by exactly one bar.**
  claim every i, before in old @musicians {
    if is_reached(before, @aim, @beat) {
      musician.heeds(before, @musicians[i], expression, @bar(), @beat)
    }
  }

  // **Nobody else.**
  claim every i, before in old @musicians {
    if not is_reached(before, @aim, @beat) { identical(@musicians[i], before) }
  }

  bar = @bar()
  for i in 0..@musicians.size {
    if @has_eye_of(@musicians[i]) { @musicians[i].heed(expression, bar, @beat) }
  }
}

// What one key does on the podium, whether it's mine or the maestro's.
pub type Move = sweep(Direction) | express(Expression)

pub fn Concert.make_move(edit self, move: Move) {
  match move {
    :sweep(direction) => @sweep(direction)
    :express(expression) => @express(expression)
  }
}
