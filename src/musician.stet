// One player, who counts bars, ducks behind a stand, and comes in when the count says so.
import ./seating { Instrument }

// A player plays for this many bars, counting the one in which they come in.
pub const phrase_bars = 3

// A shy player hides for this many beats after the one in which they saw a glare.
const hiding_beats = 4

// A mistake in counting, and how far the count moves at that barline.
pub table Slip | step: Int {
  skip         | 2
  repeat       | 0
}

pub table Expression | step: Int {
  nod                | 1
  glare              | -1
}

// The bars in which a player should come in. They're far enough apart that a skipped number can't
// pass two of them.
pub type Cues = List<Int>
  where every i in 0..it.size { it[i] >= 2 and (i == 0 or it[i] - 2 >= it[i - 1]) }

// Only some players in a gala have one.
pub type Temperament = keen | shy | copycat(leader: Instrument)

// All that's settled about a player before the concert begins.
pub data Part {
  instrument: Instrument,
  cues: Cues,
  // The key is the true bar at whose start the player miscounts, if they can slip then.
  slips: Map<Int, Slip> = Map(),
  // How far the player is through their row's rhythm of ducking, on the first beat.
  duck_offset: Size = 0,
  temperament: Temperament? = none,
}

pub fn Part.is_keen(self) -> Bool { @temperament is some(:keen) }

// Whom the player copies, if they're a copycat.
pub fn Part.leader(self) -> Instrument? {
  if @temperament is some(:copycat(leader)) { leader } else { none }
}

pub fn Part.is_ducking(self, beat: Int) -> Bool {
  // **Keen players never duck.**
  claim if @temperament is some(:keen) { not result }

  // The concert's claims rely on this function, so it's pinned to the three rhythms.
  claim if @temperament is not some(:keen) {
    result == match @instrument.row {
      :front => (beat + @duck_offset) % 6 >= 3
      :middle => (beat + @duck_offset) % 7 >= 4
      :back => (beat + @duck_offset) % 9 >= 5
    }
  }

  if @is_keen() { return false }
  row = @instrument.row
  (beat + @duck_offset) % (row.beats_up + row.beats_down) >= row.beats_up
}

// `bar` is the true bar. `nudges` is nods minus glares since the entrance before.
pub data Entrance { bar: Int, nudges: Int }

pub type Musician {
  pub readonly part: Part,
  // The bar that the player believes it is.
  pub readonly count: Int = 1,
  // One for each cue that the count has reached, in the same order.
  pub readonly entrances: List<Entrance> = [],
  pub readonly nudges: Int = 0,
  pub readonly bars_to_play: Size = 0,
  // The slip made at the latest barline. The bubble and copycats each have their own view of it.
  pub readonly slip_this_bar: Slip? = none,
  // Whether a nod or a glare has moved the count since that barline.
  pub readonly has_heeded_this_bar: Bool = false,
  // Whether the player has slipped since their last entrance. Slips are written by the true bar, so
  // the silence of someone who is far out can take in two of them.
  pub readonly has_slipped: Bool = false,
  // The latest beat on which a glare scared the player.
  pub readonly scared_on: Size? = none,
}
  // **Only the shy ever hide.**
  claim if @scared_on is not none { @part.temperament is some(:shy) }
  claim @entrances.size <= @part.cues.size
  // **Nobody sits past their cue.**
  claim if @entrances.size < @part.cues.size { @count < @part.cues[@entrances.size] }

pub fn Musician.new(take part: Part) -> Musician { Musician { part } }

// How a player is before the first beat has passed.
pub spec fn is_untouched(player: Musician) -> Bool {
  player.count == 1
    and player.entrances.is_empty()
    and player.nudges == 0
    and player.bars_to_play == 0
    and player.slip_for_bubble() is none
    and player.slip_this_bar is none
    and not player.has_heeded_this_bar
    and not player.has_slipped
    and player.scared_on is none
}

pub fn Musician.next_cue(self) -> Int? { @part.cues.get(@entrances.size) }

pub fn Musician.is_playing(self) -> Bool { @bars_to_play > 0 }

// Whether the player is silent, and has an entrance to come.
pub fn Musician.is_counting(self) -> Bool { not @is_playing() and @next_cue() is not none }

// A bubble can only show a slip while the count is still the one that the slip made.
pub fn Musician.slip_for_bubble(self) -> Slip? {
  if @has_heeded_this_bar { none } else { @slip_this_bar }
}

// The slip that's passed on at the end of this true bar. Faces only stop it by mending the count.
pub fn Musician.slip_for_copycats(self, bar: Int) -> Slip? {
  if @count == bar { none } else { @slip_this_bar }
}

// Whether the player is down on this beat, by their row's rhythm or because they're hiding.
pub fn Musician.is_behind_stand(self, beat: Int) -> Bool {
  claim result == (@part.is_ducking(beat) or is_hiding(self, beat))

  @part.is_ducking(beat) or (@scared_on is some(scare) and scare < beat <= scare + hiding_beats)
}

// **A scare lasts for the four beats after its own.**
pub spec fn is_hiding(player: Musician, beat: Int) -> Bool {
  player.scared_on is some(scare) and 1 <= beat - scare <= 4
}

// Those who are playing, or have finished, have no eyes for the conductor.
pub fn Musician.is_looking_up(self, beat: Int) -> Bool {
  @is_counting() and not @is_behind_stand(beat)
}

// **Entering by one's own count.** The player came in if their count reached the cue, and not
// otherwise. The entrance has the true bar, and earlier ones are as they were.
spec fn enters_by_count(before: Musician, after: Musician, bar: Int) -> Bool {
  if before.part.cues.get(before.entrances.size) is some(cue) and after.count >= cue {
    after.entrances.size == before.entrances.size + 1
      and after.entrances[..before.entrances.size] == before.entrances
      and after.entrances[before.entrances.size].bar == bar
  } else {
    after.entrances == before.entrances
  }
}

pub spec fn came_in(before: Musician, after: Musician) -> Bool {
  after.entrances.size > before.entrances.size
}

// The conductor's nudges add up until the next entrance, which takes them all.
spec fn tallies_nudges(before: Musician, after: Musician, added: Int) -> Bool {
  if came_in(before, after) {
    after.entrances[before.entrances.size].nudges == before.nudges + added and after.nudges == 0
  } else {
    after.nudges == before.nudges + added
  }
}

// **What a barline does to a player.** The count moves by one, or by two for a skip and not at all
// for a repeat. A slip needs a player who is silent in the new bar, has an entrance to come, and
// hasn't miscounted since the last one. A copycat's only slip is `copied`, unless that's a skip to
// their cue or past it. Everyone else's are written in their part.
pub spec fn crosses_barline(before: Musician, after: Musician, bar: Int, copied: Slip?) -> Bool {
  can_slip = before.bars_to_play <= 1
    and before.entrances.size < before.part.cues.size
    and not before.has_slipped
  due = if before.part.temperament is some(:copycat(_)) {
    is_near = before.part.cues.get(before.entrances.size) is some(cue) and cue - before.count <= 2
    if copied is some(:skip) and is_near { none } else { copied }
  } else {
    before.part.slips.get(bar)
  }

  slip = if can_slip { due } else { none }
  step = match slip {
    some(:skip) => 2
    some(:repeat) => 0
    none => 1
  }

  after.count == before.count + step
    and after.slip_for_bubble() == slip
    and after.slip_this_bar == slip
    and after.has_slipped == (not came_in(before, after) and (before.has_slipped or step != 1))
    and enters_by_count(before, after, bar)
    and after.bars_to_play
      == (if came_in(before, after) { 3 } else { max(before.bars_to_play - 1, 0) })
    and tallies_nudges(before, after, 0)
    and after.scared_on == before.scared_on
    and identical(after.part, before.part)
}

// **What an expression does to a player who sees it.** The count moves by exactly one bar, whatever
// their temperament, and a glare scares one who is shy.
pub spec fn heeds(
  before: Musician,
  after: Musician,
  expression: Expression,
  bar: Int,
  beat: Size,
) -> Bool {
  step = if expression is :nod { 1 } else { -1 }
  is_scared = expression is :glare and before.part.temperament is some(:shy)
  after.count == before.count + step
    and after.slip_for_bubble() is none
    and after.slip_this_bar == before.slip_this_bar
    and after.has_slipped == (not came_in(before, after) and before.has_slipped)
    and enters_by_count(before, after, bar)
    and after.bars_to_play == (if came_in(before, after) { 3 } else { before.bars_to_play })
    and tallies_nudges(before, after, step)
    and after.scared_on == (if is_scared { some(beat) } else { before.scared_on })
    and identical(after.part, before.part)
}

// Crosses the barline into this true bar. `copied` is the slip that a copycat's leader passes on.
pub fn Musician.begin_bar(edit self, bar: Int, copied: Slip? = none) {
  claim crosses_barline(old self, self, bar, copied)

  if @bars_to_play > 0 { @bars_to_play -= 1 }
  due = if @part.leader() is none { @part.slips.get(bar) } else { @unless_skip_to_cue(copied) }
  @slip_this_bar = if @is_counting() and not @has_slipped { due } else { none }
  @has_heeded_this_bar = false
  if @slip_this_bar is not none { @has_slipped = true }
  @move_count(@slip_this_bar?.step else 1, bar)
}

// A copycat lets go of a skip that would take their count to their cue or past it. A repeat is
// always kept, since it leaves the count where it was, which is short of the cue.
fn Musician.unless_skip_to_cue(self, copied: Slip?) -> Slip? {
  would_reach_cue = @next_cue() is some(cue) and @count + Slip.skip.step >= cue
  if copied is some(:skip) and would_reach_cue { none } else { copied }
}

// Takes an expression to heart, in this true bar and on this beat of the piece.
pub fn Musician.heed(edit self, expression: Expression, bar: Int, beat: Size) {
  claim heeds(old self, self, expression, bar, beat)

  if expression is :glare and @part.temperament is some(:shy) { @scared_on = beat }
  @has_heeded_this_bar = true
  @nudges += expression.step
  @move_count(expression.step, bar)
}

fn Musician.move_count(edit self, step: Int, bar: Int) {
  require step <= 2

  @count += step
  if @part.cues.get(@entrances.size) is some(cue) and @count >= cue {
    @entrances.push(Entrance { bar, nudges: @nudges })
    @nudges = 0
    @has_slipped = false
    @bars_to_play = phrase_bars
  }
}
