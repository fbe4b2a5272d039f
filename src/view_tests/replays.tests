// Playing a performance again, with me or the maestro conducting.
import /src/concert { Concert, Move }
import /src/pieces { Piece }
import ./game { Delay, Game, Hold, enter, left, right, up }

test "r plays the same concert again, whatever I did to it, and the next one is unchanged" {
  var game = Game.opened(3, :serenade)
  first = game.concert()
  game.sit_through_count_in()
  game.press("gdrdnnn")
  game.skip_to_review()
  expect game.screen().contains("↑ ↓ scroll    r again    enter another concert    q quit")
  review = game.screen()
  game.press("m")
  expect game.screen() == review
  game.press("r")
  expect game.concert() == first
  game.sit_through_count_in()
  game.wait(749ms)
  expect game.concert().beat == 0
  game.wait(1ms)
  expect game.concert().beat == 1
  game.skip_to_review()
  game.press(enter + enter)

  var without_replay = Game.opened(3, :serenade)
  without_replay.skip_to_review()
  without_replay.press(enter + enter)
  expect game.concert() == without_replay.concert()
}

test "I lose a gala, watch the maestro win it, and get my own review again" {
  set_time_limit(120s)
  var game = Game.opened(6, :symphony, is_gala: true)
  gala = game.concert()
  game.sit_through_count_in(520ms)
  game.wait(520ms * 176)
  mine = game.screen()
  expect mine.contains("☆") and not mine.contains("conducted by")
  expect mine.contains("↑ ↓ scroll    r again    m maestro    enter another concert    q quit")

  game.press("m")
  expect game.concert() == gala and not game.screen().contains("nod")
  game.sit_through_count_in(520ms)
  for beat in 0..176 {
    expect game.concert().beat == beat and game.screen().contains("Conducted by the maestro")
    game.wait(300ms)
    game.press("n")
    if beat is 41 | 102 {
      game.press(" ")
      game.wait(5s)
      expect game.screen().contains("PAUSED") and game.screen().contains("Conducted by the maestro")
      game.press(" ")
      game.sit_through_count_in(520ms)
    }

    game.wait(220ms)
  }

  expect game.screen().contains("Gala: The Uncountable Symphony, conducted by the maestro  ★★★★★")
  expect game.screen().contains("r again    m maestro")
  if each(false, true) {
    game.press("m")
    expect game.concert() == gala and game.screen().contains("Conducted by the maestro")
    game.skip_to_review()
  }

  game.press("r")
  expect game.concert() == gala and not game.screen().contains("maestro")
  game.sit_through_count_in(520ms)
  game.wait(520ms * 176)
  expect game.screen() == mine
}

test "after the maestro, r gives me the podium, and the next gala is unchanged" {
  var game = Game.opened(1, :serenade, is_gala: true)
  game.watch_maestro()
  game.skip_to_review()
  game.press("rd")
  expect game.concert().aim == 6
  game.skip_to_review()
  game.press(enter + enter)

  var without_replays = Game.opened(1, :serenade, is_gala: true)
  without_replays.skip_to_review()
  without_replays.press(enter + enter)
  expect game.concert() == without_replays.concert() and not game.screen().contains("maestro")
}

test "I can't move the maestro's gaze in the count-in" {
  var game = Game.opened(2, :serenade, is_gala: true)
  gala = game.concert()
  game.skip_to_review()
  game.press("mddn" + right)
  expect game.help() == "Watch and learn    space pause    q quit"
  game.sit_through_count_in()
  expect game.concert() == gala
}

test "I can walk out on the maestro, or quit" {
  var game = Game.opened(1, :serenade, is_gala: true)
  game.watch_maestro()
  game.wait(10s)
  if each(false, true) {
    game.walk_out()
    expect game.screen().contains("(●) Gala")
  }

  game.press("q")
  expect game.session.has_quit()
}

test "the maestro misses no key when the machine stalls, and still wins" {
  var game = Game.opened(2, :serenade, is_gala: true), ticks = 0
  game.watch_maestro()
  while game.state.scene is :on_stage(_) {
    game.session.advance(3s)
    _ = game.screen()
    ticks += 1
  }

  expect ticks == 4 * 96 and game.screen().contains("★★★★★")
}

type Meddling = interrupt(Hold) | stray_keys

test "whatever I do meanwhile, the maestro keeps to the time in which I could have conducted" (
  seed: u64,
  steps: List<(Delay, Meddling)>,
) {
  set_time_limit(120s)
  var game = Game.opened(seed, :serenade, is_gala: true)
  var undisturbed = Game.opened(seed, :serenade, is_gala: true)
  game.watch_maestro()
  undisturbed.watch_maestro()
  for (delay, meddling) in steps.first_items(20) {
    // Twenty of these have to fit in the Serenade.
    time = if delay.time < 3s { delay.time * 2 } else { delay.time }
    game.wait(time)
    undisturbed.wait(time)
    match meddling {
      :interrupt(hold) => {
        game.interrupt(hold)
        game.sit_through_count_in()
      }
      :stray_keys => game.press("nggaddrm" + up + left)
    }

    expect game.concert() == undisturbed.concert()
  }
}

// Returns the key that takes the first of these to the second, if one does.
fn key_between(before: Concert, after: Concert) -> Text? {
  moves: List<(Text, Move)> = [
    ("a", :sweep(:left)),
    ("d", :sweep(:right)),
    ("n", :express(:nod)),
    ("g", :express(:glare)),
  ]
  for (key, move) in moves {
    var moved = copy before
    moved.make_move(move)
    if moved == after { return key }
  }

  none
}

test "by pressing the maestro's keys, three a beat at most, I see the same and get five stars" (
  piece: Piece,
  seed: u64,
) {
  set_time_limit(120s)
  var shown = Game.opened(seed, piece, is_gala: true)
  var mine = Game.opened(seed, piece, is_gala: true)
  shown.watch_maestro(piece.beat)
  mine.watch_maestro(piece.beat)
  mine.skip_to_review()
  mine.press("r")
  mine.sit_through_count_in(piece.beat)
  for beat in 0..4 * piece.bars {
    for _ in 0..3 {
      shown.wait(piece.beat / 4)
      mine.wait(piece.beat / 4)
      if shown.concert() != mine.concert() {
        key = key_between(mine.concert(), shown.concert()) else panic("no one key does that")
        expect beat % 4 != 0 or key is "a" | "d"
        mine.press(key)
      }

      // These rows have the orchestra and my face.
      expect shown.screen()
          .lines()[..23]
          .join("\n")
          .replace("Conducted by the maestro", " ".repeat(24))
        == mine.screen().lines()[..23].join("\n")
    }

    shown.wait(piece.beat / 4)
    mine.wait(piece.beat / 4)
  }

  expect shown.screen().contains("★★★★★") and mine.screen().contains("★★★★★")
}
