// The keys, the tempo and the layout. The view's other tests are in view_tests/, a file to a topic.
import random
import ./concert { Concert }
import ./erratic
import ./musician { Part }
import ./pieces { Piece }
import ./seating
import ./view_tests/game { Delay, Game, down, duet, enter, escape, left, right, up }

test "the arrows and the letters both sweep, nod and glare" {
  var game = duet()
  game.press(each(up, "n"))
  expect game.counts() == [2, 2]
  game.press(each(right, "d"))
  game.press(each(down, "g"))
  expect game.counts() == [1, 2]
  game.press(each(left, "a"))
  expect game.concert().aim == 5
}

test "keys that arrive together are one expression each" {
  var game = duet()
  game.press("gggng")
  expect game.counts() == [-2, -2]
}

test "every key has its effect, from the first beat of a concert to the last" (seed: u64) {
  set_time_limit(120s)
  var rng = random.new(seed)
  var expected = Concert.new(5, seating.Instrument.all.map(instrument => {
    Part { instrument, cues: [2 + rng.below(30)] }
  }))

  var game = Game.playing(expected)
  on_last_beat: List<erratic.Step> = [:move(:express(:glare)), :move(:express(:nod))]
  for step in erratic.steps(seed, expected.last_bar) + on_last_beat {
    erratic.follow(edit expected, step)
    match step {
      :beat => game.wait(750ms)
      :move(:sweep(:left)) => game.press(if rng.chance(0.5) { left } else { "a" })
      :move(:sweep(:right)) => game.press(if rng.chance(0.5) { right } else { "d" })
      :move(:express(:nod)) => game.press(if rng.chance(0.5) { up } else { "n" })
      :move(:express(:glare)) => game.press(if rng.chance(0.5) { down } else { "g" })
    }

    expect game.concert() == expected
  }
}

test "the beat keeps time, whatever keys are pressed" {
  var game = duet()
  for _ in 0..15 {
    game.press("ad")
    game.wait(200ms)
  }

  expect game.concert().beat == 4 and game.screen().contains("(1,3)")
}

test "each piece is played at its own tempo, and for its own length" {
  (piece, beat, bars) =
    each((Piece.serenade, 750ms, 24), (Piece.overture, 650ms, 34), (Piece.symphony, 520ms, 44))
  var game = Game.opened(1, piece, is_gala: each(false, true))
  game.sit_through_count_in(beat)
  for beats in 0..4 * bars {
    game.wait(beat - 1ms)
    expect game.concert().beat == beats
    game.wait(1ms)
  }

  expect game.state.scene is :reviewed(given, _) and given.piece == piece
  expect game.screen().contains(piece.title)
}

test "the screen shows the whole stage as it is now, and nothing covers it" {
  var game = Game.opened(1, :symphony, is_gala: each(false, true))
  game.sit_through_count_in(520ms)
  for keys in ["", "g", "dd", "n", "aaaaaa", "nnn", "g", " "] {
    game.wait(1300ms)
    game.press(keys)
    :on_stage(current) = copy game.state.scene else panic("no concert is under way")
    drawn = stage.draw(current.concert, current.gesture).text()
    expect game.screen().lines()[1..stage.podium_row] == drawn.lines()[1..stage.podium_row]
  }
}

test "a larger terminal has the whole picture in its middle" {
  var game = duet()
  smallest = game.screen()
  game.resize(120, 40)
  larger = game.screen()
  for row, line in smallest.lines() {
    expect larger.lines()[8 + row].trim_end() == (" ".repeat(20) + line).trim_end()
  }
}

test "q quits from every scene" {
  var game = Game.in_foyer(1)
  game.press(each("", enter, enter + " ", enter + "  "))
  game.wait(each(0s, 4s))
  if each(false, true) {
    for _ in 0..96 { game.state.next_beat() }
  }

  game.press(each("q", "Q"))
  expect game.session.has_quit()
}

test "with Caps Lock on, I can switch to a gala and back" {
  var game = Game.in_foyer(1)
  game.press("D")
  expect game.screen().contains("(●) Gala")
  game.press("A")
  expect game.screen().contains("(●) Ordinary concert")
}

test "with Caps Lock on, I can conduct and pause, but make no face in a count-in" {
  var game = duet()
  game.press("N")
  expect game.counts() == [2, 2]
  game.press("D")
  expect game.concert().aim == 6
  game.press("G")
  expect game.counts() == [1, 2]
  game.press("A")
  expect game.concert().aim == 5
  game.press("P")
  expect game.help().contains("PAUSED")
  game.press("P")
  game.press(each("N", "G"))
  game.sit_through_count_in()
  expect game.counts() == [1, 2]
}

test "with Caps Lock on, I can watch the maestro and then try the gala again" {
  var game = Game.opened(2, :serenade, is_gala: true)
  game.sit_through_count_in()
  game.skip_to_review()
  game.press("M")
  game.sit_through_count_in()
  game.wait(72s)
  expect game.screen().contains("★★★★★") and game.screen().contains("Entrances saved: 7")
  game.press("R")
  game.sit_through_count_in()
  expect game.help().contains("↑ nod")
}

type Screen = foyer | opening | stage | paused | resuming | too_small | review | replay

// Starts from the foyer. A gala's replay is the maestro's.
fn Game.go_to(edit self, screen: Screen, is_gala: Bool) {
  if is_gala { @press(right) }
  if screen is not :foyer { @open(:serenade, is_gala) }
  if screen is not :opening { @wait(3s) }
  match screen {
    :foyer | :opening | :stage => {}
    :paused => @hold(:space_bar)
    :resuming => @interrupt(:space_bar)
    :too_small => @hold(:narrow_and_short)
    :review => @skip_to_review()
    :replay => {
      @skip_to_review()
      @press(if is_gala { "m" } else { "r" })
      @wait(3s)
    }
  }
}

// This has the whole alphabet, so that it covers keys that are added later.
test "every capital does just what its small letter does, on every screen" {
  set_time_limit(120s)
  (screen, is_gala) = (each(Screen.all), each(false, true))
  for letter in "abcdefghijklmnopqrstuvwxyz".chars {
    var small = Game.in_foyer(2), capital = Game.in_foyer(2)
    small.go_to(screen, is_gala)
    capital.go_to(screen, is_gala)
    small.press("{letter}")
    capital.press("{letter.upper_ascii()}")
    expect capital.session.has_quit() == small.session.has_quit()
    expect capital.screen() == small.screen() and capital.state.scene == small.state.scene
  }
}

type Event = key(u8) | beats(u8) | wait(Delay) | resize(u8, u8)

test "any keys can be pressed at any time, on a screen of any size" (
  seed: u64,
  events: List<Event>,
) {
  keys: List<Text> = [up, down, left, right, " ", enter, escape, "\t", "r", "m"]
  var game = Game.opened(seed, :serenade, is_gala: each(false, true))
  game.wait(if seed % 2 == 0 { 3s } else { 0s })
  for event in events.first_items(30) {
    match event {
      :key(choice) => game.session.send_keys(keys[choice % keys.size])
      :beats(count) => for _ in 0..count { game.state.next_beat() }
      :wait(delay) => game.wait(delay.time)
      :resize(columns, rows) => game.session.resize((Int(columns), Int(rows)))
    }

    _ = game.screen()
    expect game.state.selected < Piece.all.size
  }
}
