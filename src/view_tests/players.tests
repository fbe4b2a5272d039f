// What the players' faces and bubbles show, from one moment of a concert to the next.
import ./game { Game, duet, left, right }

test "those who saw an expression react for a moment" {
  var game = duet()
  game.press("g")
  expect game.screen().count("(O_O)") == 2 and game.screen().count(">(O_O)<") == 2
  expect game.screen().contains("▀▀█▄▄ ▄▄█▀▀")
  game.wait(300ms)
  game.press("dn")
  game.wait(300ms)
  expect game.screen().count(">(^_^)<") == 1
  expect game.screen().count("(^_^)") == 1 and not game.screen().contains("(O_O)")
  game.wait(200ms)
  expect not game.screen().contains("(^_^)")
}

test "a reaction from before a pause is over by the time that I'm counted back in" {
  var game = duet()
  game.press("g  ")
  expect game.screen().contains("(O_O)")
  game.wait(450ms)
  expect not game.screen().contains("(O_O)")
}

test "a player's eyes drop on the beat before ducking, partway through a reaction to my nod" {
  var game = Game.opened(1, :serenade)
  game.sit_through_count_in()
  game.wait(750ms * 13 + 600ms)
  game.press("n")
  for (face, time) in [
    (">(^_^)<", 150ms),
    (">(.u.)<", 300ms),
    (">(._.)<", 450ms),
    ("_,,,_", 750ms),
  ] {
    expect game.face(:trumpet) == face
    game.wait(time - 1ms)
    expect game.face(:trumpet) == face
    game.wait(1ms)
  }
}

// The gong is shy, and there are 420 ms of the first beat left.
fn after_glare_at_gong() -> Game {
  var game = Game.opened(1, :symphony, is_gala: true)
  game.sit_through_count_in(520ms)
  game.press(right.repeat(6))
  game.wait(100ms)
  game.press("g")
  game
}

test "a shy player who reacts to my glare still warns of hiding" {
  var game = after_glare_at_gong()
  expect game.face(:gong) == ">(.O.)<"
  game.wait(419ms)
  expect game.face(:gong) == ">(.O.)<"
  game.wait(1ms)
  expect game.face(:gong) == "_,,,_"
}

test "the reaction and the warning both show in a pause, and in the count-in after it" {
  var game = after_glare_at_gong()
  game.press(" ")
  game.wait(5s)
  expect game.help().contains("PAUSED") and game.face(:gong) == ">(.O.)<"
  game.press(" ")
  game.wait(449ms)
  expect game.number_shown() == 4 and game.face(:gong) == ">(.O.)<"
  game.wait(1ms)
  expect game.face(:gong) == ">(._.)<"
}

test "a skip that's far from the copycat's cue is copied in the next bar" {
  var game = Game.opened(2, :serenade, is_gala: true)
  game.sit_through_count_in()
  game.wait(3s * 4)
  expect game.bubble(:trumpet) == "(4,6)" and game.bubble(:oboe) == "(5)"
  game.wait(3s)
  expect game.bubble(:oboe) == "(5,7)"
}

test "a copycat whose leader I mended early doesn't skip into a solo later" {
  var game = Game.opened(5017, :overture, is_gala: true)
  game.sit_through_count_in(650ms)
  bar = 650ms * 4
  game.press(left + left)
  game.wait(bar * 3 + 650ms)
  game.press("n")
  game.wait(bar * 9 - 650ms)
  expect game.concert().bar() == 13 and game.bubble(:flute) == "(12,14)"
  game.wait(bar)
  expect game.bubble(:trumpet) == "(14)"
  game.wait(bar)
  expect game.bubble(:trumpet) == "♪ ♫ ♪"

  game.skip_to_review()
  :reviewed(_, notice) = game.state.scene else panic("there's no review")
  expect not notice.solos.any(solo => solo.instrument is :trumpet and solo.cue == 15)
}

test "a glare takes the leader's slip out of their bubble, but the copycat still makes it" {
  var game = Game.opened(5017, :overture, is_gala: true)
  game.sit_through_count_in(650ms)
  game.press(left + left)
  game.wait_for(bar: 4, beat: 1)
  expect game.bubble(:flute) == "(3,3)"
  game.press("g")
  expect game.bubble(:flute) == "(2)-2"
  game.wait_for(bar: 5, beat: 1)
  expect game.bubble(:trumpet) == "(4,4)"
  game.wait_for(bar: 5, beat: 3)
  expect game.bubble(:trumpet) == "(4)-1"
}
