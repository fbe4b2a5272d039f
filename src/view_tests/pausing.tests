// Pauses and small terminals, which hold a concert without winning or losing any time.
import random
import /src/concert { Concert }
import /src/pieces { Piece }
import ./game { Delay, Game, Hold, duet, escape }

test "nothing moves during a pause, and the conductor can't use it to catch up" {
  var game = duet()
  before = game.concert()
  game.press(each(" ", "p"))
  game.press("dgn")
  game.wait(5s)
  expect game.screen().contains("PAUSED") and game.concert() == before
  game.press(" ")
  game.sit_through_count_in()
  game.wait(750ms)
  expect game.concert().beat == 1
}

test "the concert waits while the terminal is too small" {
  var game = duet()
  game.session.resize(each((79, 24), (80, 23)))
  game.press("n")
  game.wait(5s)
  expect game.screen().contains("80 by 24") and game.concert() == duet().concert()
  game.session.resize((120, 40))
  game.sit_through_count_in()
  game.wait(750ms)
  expect game.screen().contains("Oboe") and game.concert().beat == 1
}

test "Esc walks out, but only from a pause" {
  var game = duet()
  game.press(escape)
  expect game.state.scene is :on_stage(_)
  game.press(" ")
  game.press(escape)
  expect game.screen().contains("The baton is lost")
}

test "neither space nor Esc ends a pause while the terminal is too small" {
  var game = Game.opened(1, :serenade)
  game.wait(each(0s, 4s))
  game.hold(:space_bar)
  game.hold(:narrow_and_short)
  waiting = game.screen()
  for key in [" ", escape] {
    game.press(key)
    expect game.screen() == waiting
  }

  game.release(:narrow_and_short)
  expect game.help().contains("PAUSED") and game.number_shown() is none
}

test "after a pause, I'm counted in over the same stage, and the beat carries on" {
  var game = Game.opened(1, :overture)
  game.sit_through_count_in(650ms)
  game.wait(650ms * 17 + 200ms)
  game.press(" ")
  game.wait(10s)
  paused = game.screen()
  expect paused.contains("BAR  ▀▀█      of 34") and game.concert().bar() == 5

  game.press(" ")
  for number in [4, 3, 2, 1] {
    for time in [649ms, 1ms] {
      screen = game.screen()
      expect game.number_shown() == number
      for row, line in paused.lines()[..23] {
        expect screen.lines()[row].starts_with(line.trim_end())
      }

      game.wait(time)
    }
  }

  game.wait(449ms)
  expect game.number_shown() is none and game.concert().beat == 17
  game.wait(1ms)
  expect game.concert().beat == 18
}

test "I'm counted in when the terminal is put back, unless I had paused" {
  var game = duet()
  had_paused = each(false, true)
  game.wait(6500ms)
  if had_paused { game.press(" ") }
  game.interrupt(:narrow_and_short, 0s)
  if had_paused {
    game.wait(5s)
    expect game.screen().contains("PAUSED") and game.number_shown() is none
    game.press(" ")
  }

  game.sit_through_count_in()
  expect game.concert().bar() == 3
}

test "a resize that leaves room for the stage begins no count-in, and restarts none" {
  var game = duet()
  game.resize(120, 40)
  expect game.number_shown() is none
  game.press("  ")
  game.wait(1499ms)
  game.resize(80, 24)
  game.wait(1ms)
  expect game.number_shown() == 2
}

test "a pause that's pressed just as a beat falls due doesn't lose that beat" {
  var game = duet()
  game.session.advance(750ms)
  game.interrupt(:space_bar, 5s)
  game.sit_through_count_in()
  game.wait(749ms)
  expect game.concert().beat == 1
  game.wait(1ms)
  expect game.concert().beat == 2
}

test "pausing or shrinking the terminal again and again doesn't hold the beat back" {
  hold = each(Hold.all)
  var game = duet()
  for _ in 0..12 {
    game.wait(500ms)
    game.interrupt(hold, 0s)
    game.sit_through_count_in()
  }

  expect game.concert().beat == 8
}

// `toggle` begins a hold or ends it, so that a pause and a small terminal can overlap.
type Action = toggle(Hold) | interrupt(Hold) | glare | sweep

test "the beat follows just the time in which I could conduct" (steps: List<(Delay, Action)>) {
  var game = Game.playing(Concert.new(99, [])), is_paused = false, fits = true, conducted = 0ms
  var count_in_left = 0ms, aim = 5
  for (delay, action) in steps.first_items(40) {
    game.wait(delay.time)
    if fits and not is_paused {
      counted = min(delay.time, count_in_left)
      count_in_left -= counted
      conducted += delay.time - counted
    }

    match action {
      :toggle(hold) if hold.is_pause() => {
        if is_paused { game.release(hold) } else { game.hold(hold) }
        if fits { is_paused = not is_paused }
      }
      :toggle(hold) => {
        if fits { game.hold(hold) } else { game.release(hold) }
        fits = not fits
      }
      :interrupt(hold) => {
        game.interrupt(hold, 0s)
        if not hold.is_pause() { fits = true }
        count_in_left = 3s
      }
      :glare => game.press("g")
      :sweep => {
        game.press(if aim == 5 { "d" } else { "a" })
        if count_in_left == 0s {
          aim = if aim == 5 { 6 } else { 5 }
        }
      }
    }

    is_held = is_paused or not fits
    if is_held { count_in_left = 3s }
    expect game.concert().beat == conducted / 750ms and game.concert().aim == aim
    is_counting = count_in_left > 0s and not is_held
    expect game.number_shown() == if is_counting { count_in_left.ms().ceil_div(750) } else { none }
  }
}

test "count-ins and pauses don't change the review of a concert that I leave alone" (
  piece: Piece,
  is_gala: Bool,
  seed: u64,
) {
  set_time_limit(120s)
  var game = Game.opened(seed, piece, is_gala), rng = random.new(seed)
  var uncounted = Game.opened(seed, piece, is_gala)
  uncounted.skip_to_review()
  while game.state.scene is :on_stage(_) {
    game.press("  ")
    game.wait(Duration.from_ms(rng.below(40_000)))
  }

  expect game.screen() == uncounted.screen()
}
