// The count-in: what I can do in it, how it takes a stall, and when it says SHORT BEAT.
import random
import /src/pieces { Piece }
import /src/seating
import ./game { Game, Hold, down, duet, enter, escape, left, right, up }

test "the Serenade is counted in, has bar 2 at six seconds and is reviewed at 75" {
  var game = Game.in_foyer(1)
  game.wait(1234ms)
  game.open(:serenade)
  expect game.screen().count("(1)") == 8
  game.sit_through_count_in()
  game.wait(2999ms)
  expect game.concert().bar() == 1
  game.wait(1ms)
  expect game.concert().bar() == 2
  game.wait(68999ms)
  expect game.state.scene is :on_stage(_)
  game.wait(1ms)
  expect game.screen().contains("S E M I Q U A V E R")
}

test "a gala is counted in after enter, m and r, and reviewed once its last bar is over" {
  var game = Game.opened(2, :serenade, is_gala: true)
  game.sit_through_count_in()
  game.wait(72s)
  for total in ["saved: 0", "nobody ordered: 10", "needed no help: 6"] {
    expect game.screen().contains(total)
  }

  game.press("m")
  game.sit_through_count_in()
  game.wait(72s)
  expect game.screen().contains("★★★★★") and game.screen().contains("Entrances saved: 7")
  game.press("r")
  game.sit_through_count_in()
}

test "in the opening count-in I can sweep, but faces do nothing and aren't kept" {
  var game = Game.opened(u64(each(1..=5)), :serenade)
  for keys in [right.repeat(3), "nn", "g", up + down + down] {
    game.wait(749ms)
    game.press(keys)
    expect game.help() == "Get ready    ← → look    space pause    q quit"
    expect game.screen().count("(1)") == 8 and game.screen().contains("▄▄▄▄▄ ▄▄▄▄▄")
    game.wait(1ms)
  }

  begun = game.concert()
  expect game.number_shown() is none and begun.beat == 0 and game.screen().count("(1)") == 8
  seated = Piece.serenade.instruments()
  expect seated.filter(seat => seating.is_in_gaze(seat.line, begun.aim)) == [:tuba, :cello]
}

test "I can't conduct while I'm counted back in, even on the first beat" {
  var game = duet()
  game.wait(each(0s, 4s))
  before = game.concert()
  game.press("  ")
  expect game.help() == "Get ready    space pause    q quit"
  game.press(each("a", "d", "n", "g", left, right, up, down))
  game.sit_through_count_in()
  expect game.concert() == before and game.help().contains("↑ nod")
}

test "a pause starts the opening count-in again, and I can walk out of it" {
  var game = Game.in_foyer(1)
  pause = each(" ", "p")
  game.press(enter)
  game.wait(1600ms)
  game.press(escape)
  expect game.number_shown() == 2
  game.press(pause)
  expect game.screen().contains("PAUSED") and game.number_shown() is none
  game.press(pause)
  expect game.number_shown() == 4
  game.walk_out()
  expect game.screen().contains("The baton is lost")
}

test "an opening count-in that's started again still lets me sweep, and leaves bar 1 whole" {
  var game = Game.opened(1, :serenade)
  game.wait(2999ms)
  if each(false, true) { game.press("  ") } else { game.interrupt(:narrow_and_short, 5s) }

  game.press("d")
  game.sit_through_count_in()
  game.wait(749ms)
  expect game.concert().aim == 6 and game.concert().beat == 0
  game.wait(1ms)
  expect game.concert().beat == 1
}

test "a stall begins no count-in" {
  var game = duet()
  game.stall(10s)
  expect game.number_shown() is none and game.concert().beat == 1
}

test "a stall on any number of a count-in is made up, unless it's over half a beat" {
  var game = Game.in_foyer(1)
  (lateness, put_back) = each((30ms, 0ms), (375ms, 0ms), (376ms, 376ms), (10s, 10s))
  passed = each(0..4)
  game.press(enter)
  game.wait(750ms * passed)
  game.stall(750ms + lateness)
  expect game.number_shown() == if passed < 3 { 3 - passed } else { none }

  game.wait(750ms * (4 - passed) - lateness + put_back - 1ms)
  expect game.concert().beat == 0
  game.wait(1ms)
  expect game.concert().beat == 1
}

test "a count-in that ends late is made up, even if the paused beat was nearly over" {
  var game = duet()
  game.wait(700ms)
  game.press("  ")
  game.wait(2250ms)
  game.stall(750ms + 200ms)
  game.wait(599ms)
  expect game.concert().beat == 1
  game.wait(1ms)
  expect game.concert().beat == 2
}

test "I'm warned when I'm counted back in to a beat that's all but over" {
  var game = Game.opened(2, :serenade)
  game.sit_through_count_in()
  rest_of_beat = each(30ms, 50ms)
  game.wait(3s - rest_of_beat)
  game.interrupt(each(Hold.all))
  if each(false, true) {
    game.wait(1600ms)
    game.interrupt(each(Hold.all))
  }

  expect game.warns_of_short_beat()
  game.sit_through_count_in()
  game.wait(rest_of_beat - 1ms)
  expect game.concert().bar() == 1
  game.wait(1ms)
  expect game.concert().bar() == 2
}

test "a beat is only short if less than half of it is left" {
  piece = each(Piece.all)
  (gone, is_short) = each((100ms, false), (piece.beat / 2, false), (piece.beat / 2 + 1ms, true))
  var game = Game.opened(2, piece)
  game.sit_through_count_in(piece.beat)
  game.wait(gone)
  game.interrupt(each(Hold.all))
  expect game.warns_of_short_beat() == is_short
  game.sit_through_count_in(piece.beat)
}

test "an opening count-in has no warning, even if it's started again late in a number" {
  var game = Game.opened(2, :serenade)
  if each(false, true) {
    game.wait(2950ms)
    game.interrupt(each(Hold.all))
  }

  expect not game.warns_of_short_beat()
  game.sit_through_count_in()
}

test "the maestro's count-ins have no warning" {
  var game = Game.opened(2, :serenade, is_gala: true)
  game.watch_maestro()
  game.wait(each(100ms, 180ms, 400ms, 700ms))
  game.interrupt(each(Hold.all))
  expect not game.warns_of_short_beat()
  game.sit_through_count_in()
}

test "I'm warned exactly when the next beat comes within half a beat of the count-in's end" (
  piece: Piece,
  is_gala: Bool,
  seed: u64,
) {
  set_time_limit(120s)
  var game = Game.opened(seed, piece, is_gala), rng = random.new(seed)
  game.sit_through_count_in(piece.beat)
  for _ in 0..10 {
    // A later one of these interruptions falls in the count-in from the one before.
    for _ in 0..=rng.below(3) {
      time = Duration.from_ms(rng.below(2000))
      if rng.chance(0.3) { game.stall(time) } else { game.wait(time) }
      game.interrupt(Hold.all[rng.below(Hold.all.size)])
    }

    interrupted = game.concert().beat
    is_warned = game.warns_of_short_beat()
    game.sit_through_count_in(piece.beat)
    game.wait(piece.beat / 2 - 1ms)
    expect is_warned == (game.concert().beat != interrupted)
  }
}
