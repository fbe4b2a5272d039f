// One player, who counts bars, ducks behind a stand, and comes in when the count says so.
import ./seating { Instrument }

// Every entrance is followed by this many bars of playing.
pub const phrase_bars = 3

// A mistake in counting, and how far the count moves at that barline.
pub table Slip | step: Int {
  skip         | 2
  repeat       | 0
}

pub table Expression | step: Int {
  nod                | 1
  glare              | -1
}

// The bars in which a player should come in. They're far enough apart that a skipped number can't
// pass two of them.
pub type Cues = List<Int>
  where every i in 0..it.size { it[i] >= 2 and (i == 0 or it[i] - 2 >= it[i - 1]) }

// All that's settled about a player before the concert begins.
pub data Part {
  instrument: Instrument,
  cues: Cues,
  // The key is the true bar at whose start the player miscounts, if they can slip then.
  slips: Map<Int, Slip> = Map(),
  // How far the player is through their row's rhythm of ducking, on the first beat.
  duck_offset: Size = 0,
}

pub fn Part.is_ducking(self, beat: Int) -> Bool {
  row = @instrument.row
  (beat + @duck_offset) % (row.beats_up + row.beats_down) >= row.beats_up
}

// `bar` is the true bar. `nudges` is nods minus glares since the entrance before.
pub data Entrance { bar: Int, nudges: Int }

pub type Musician {
  pub readonly part: Part,
  // The bar that the player believes it is.
  pub readonly count: Int = 1,
  // One for each cue that the count has reached, in the same order.
  pub readonly entrances: List<Entrance> = [],
  pub readonly nudges: Int = 0,
  pub readonly bars_to_play: Size = 0,
  // The slip that made the present count, if one did.
  pub readonly fresh_slip: Slip? = none,
  // Whether the player has slipped since their last entrance. Slips are written by the true bar, so
  // the silence of someone who is far out can take in two of them.
  pub readonly has_slipped: Bool = false,
}
  claim @entrances.size <= @part.cues.size
  // **Nobody sits past their cue.**
  claim if @entrances.size < @part.cues.size { @count < @part.cues[@entrances.size] }

pub fn Musician.new(take part: Part) -> Musician { Musician { part } }

pub fn Musician.next_cue(self) -> Int? { @part.cues.get(@entrances.size) }

pub fn Musician.is_playing(self) -> Bool { @bars_to_play > 0 }

// Whether the player is silent, and has an entrance to come.
pub fn Musician.is_counting(self) -> Bool { not @is_playing() and @next_cue() is not none }

// Those who are playing, or have finished, have no eyes for the conductor.
pub fn Musician.is_looking_up(self, beat: Int) -> Bool {
  @is_counting() and not @part.is_ducking(beat)
}

// **Entering by one's own count.** The player came in if their count reached the cue, and not
// otherwise. The entrance has the true bar, and earlier ones are as they were.
pub spec fn enters_by_count(before: Musician, after: Musician, bar: Int) -> Bool {
  if before.part.cues.get(before.entrances.size) is some(cue) and after.count >= cue {
    after.entrances.size == before.entrances.size + 1
      and after.entrances[..before.entrances.size] == before.entrances
      and after.entrances[before.entrances.size].bar == bar
      and after.bars_to_play > 0
  } else {
    after.entrances == before.entrances and after.bars_to_play <= before.bars_to_play
  }
}

// The conductor's nudges add up until the next entrance, which takes them all.
spec fn tallies_nudges(before: Musician, after: Musician, added: Int) -> Bool {
  if after.entrances.size > before.entrances.size {
    after.entrances[before.entrances.size].nudges == before.nudges + added and after.nudges == 0
  } else {
    after.nudges == before.nudges + added
  }
}

// Crosses the barline into this true bar. Only a player who is counting can slip, and only once in
// each silence.
pub fn Musician.begin_bar(edit self, bar: Int) {
  claim enters_by_count(old self, self, bar)
  claim identical(@part, old @part)
  claim if not @part.slips.has(bar) { @count == old @count + 1 }
  claim tallies_nudges(old self, self, 0)

  if @bars_to_play > 0 { @bars_to_play -= 1 }
  @fresh_slip = if @is_counting() and not @has_slipped { @part.slips.get(bar) } else { none }
  if @fresh_slip is not none { @has_slipped = true }
  @move_count(@fresh_slip?.step else 1, bar)
}

// Takes an expression to heart, during this true bar.
pub fn Musician.heed(edit self, expression: Expression, bar: Int) {
  claim enters_by_count(old self, self, bar)
  claim identical(@part, old @part)
  claim @count == old @count + if expression is :nod { 1 } else { -1 }
  claim tallies_nudges(old self, self, @count - old @count)

  @fresh_slip = none
  @nudges += expression.step
  @move_count(expression.step, bar)
}

fn Musician.move_count(edit self, step: Int, bar: Int) {
  require step <= 2

  @count += step
  if @part.cues.get(@entrances.size) is some(cue) and @count >= cue {
    @entrances.push(Entrance { bar, nudges: @nudges })
    @nudges = 0
    @has_slipped = false
    @bars_to_play = phrase_bars
  }
}
