// A conductor who presses my keys, at a human's speed. The maestro knows each player's count, cue
// and way of ducking, but nothing of the slips that are still to come.
import ./concert { Concert, Move }
import ./judging
import ./musician { Expression, Musician }
import ./review { Review }
import ./seating { Aim }

pub const moves_per_beat = 3

// How far ahead the maestro looks for a better moment. This is the longest rhythm of ducking.
const beats_of_foresight = 9

// A look that's this many beats off is worth half as much as one that can be made now. With a
// larger number, the maestro would wait longer for a cleaner look.
const beats_of_patience = 2

// A face that could be made from this aim, after waiting this many beats.
data Look { aim: Aim, wait: Size, expression: Expression }

// `moves_left` is how many can still be made in this beat, counting this one.
pub fn next_move(performance: Concert, moves_left: Size) -> Move? {
  // **Slips appear on the first beat of a bar, when the maestro makes no face.**
  claim if result is some(:express(_)) { performance.beat % 4 != 0 }

  // **Every face is for somebody who sees it, and whose count is already out the other way.**
  claim if result is some(:express(expression)) {
    any player in performance.musicians {
      performance.has_eye_of(player) and needs(player, expression, performance.bar())
    }
  }

  look = try best_look(performance, moves_left)
  if look.aim < performance.aim { return :sweep(:left) }
  if look.aim > performance.aim { return :sweep(:right) }
  if look.wait == 0 { :express(look.expression) } else { none }
}

spec fn needs(player: Musician, expression: Expression, bar: Int) -> Bool {
  if expression is :nod { player.count < bar } else { player.count > bar }
}

// The look is at this player, who needs it, and isn't on a bar's first beat. If it's
// to be made now, they're looking up.
spec fn is_meant_for(look: Look, player: Musician, performance: Concert) -> Bool {
  beat = performance.beat + look.wait
  beat % 4 != 0
    and needs(player, look.expression, performance.beat / 4 + 1)
    and player.part.instrument.line - look.aim is 0 | 1
    and (look.wait > 0 or player.is_looking_up(performance.beat))
}

// Weighs the good that each look would do against the wait for it. Returns none if none does good.
fn best_look(performance: Concert, moves_left: Size) -> Look? {
  claim if result is some(look) {
    any player in performance.musicians { is_meant_for(look, player, performance) }
  }

  var best: Look? = none, best_worth = 0
  for player in performance.musicians {
    for look in looks_at(performance, player, moves_left) {
      worth = relief(performance, look) / (look.wait + beats_of_patience)
      if worth > best_worth { (best, best_worth) = (look, worth) }
    }
  }

  best
}

// Returns the looks that would move a lost player toward the true bar, and can be got to in time.
fn looks_at(performance: Concert, player: Musician, moves_left: Size) -> List<Look> {
  claim every look in result { is_meant_for(look, player, performance) }

  if player.count == performance.bar() { return [] }
  expression: Expression = if player.count < performance.bar() { :nod } else { :glare }

  var looks = List<Look>()
  for aim in seating.aims_at(player.part.instrument.line) {
    for wait in 0..=beats_of_foresight {
      is_in_reach = (aim - performance.aim).abs() < moves_left + wait * moves_per_beat
      is_first_of_bar = (performance.beat + wait) % concert.beats_per_bar == 0
      look = Look { aim, wait, expression }
      if is_in_reach and not is_first_of_bar and would_see(performance, player, look) {
        looks.push(look)
      }
    }
  }

  looks
}

// This supposes that nobody slips during the wait, and that those who are playing go on.
fn would_see(performance: Concert, player: Musician, look: Look) -> Bool {
  beat = performance.beat + look.wait
  count_then = player.count + concert.bar_of(beat) - performance.bar()
  seating.is_in_gaze(player.part.instrument.line, look.aim)
    and player.is_looking_up(beat)
    and player.next_cue() is some(cue)
    and count_then < cue
}

// How much worry a look would take away, less what it would cause the others who see it.
fn relief(performance: Concert, look: Look) -> Int {
  bar = performance.bar()
  performance.musicians.sum(player => {
    if not would_see(performance, player, look) { return 0 }
    worry(player, player.count, bar) - worry(player, player.count + look.expression.step, bar)
  })
}

// How bad it would be for a player to have this count. It's worse the less time there is to mend
// it, and half as bad for a keen player, who is easy to catch. So it pays to put a player wrong
// whose cue is far off, or who is keen, in order to put another right.
fn worry(player: Musician, count: Int, bar: Int) -> Int {
  cue = player.next_cue() else return 0
  bars_left = if count > bar { cue - count } else { cue - bar + 1 }
  weight = if player.part.is_keen() { 5_000 } else { 10_000 }
  (count - bar).abs() * if bars_left > 0 { weight / bars_left } else { 100 * weight }
}

// Has the maestro conduct the whole performance, out of sight, and returns it as it ends.
pub fn rehearse(take performance: Concert) -> Concert {
  loop {
    for made in 0..moves_per_beat {
      if next_move(performance, moves_per_beat - made) is some(move) { performance.make_move(move) }
    }

    if not performance.has_beats_left() { return performance }
    performance.next_beat()
  }
}

pub fn gets_five_stars(take performance: Concert) -> Bool {
  Review(judging.findings(rehearse(performance).musicians)).stars() == 5
}
