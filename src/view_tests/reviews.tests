// What the critic writes, as it's read on the screen: the notes, and then the review.
import /src/concert { Concert }
import /src/erratic
import /src/helpers { part_for }
import /src/seating
import ./game { Game, down, duet, left }

// Reads all that's to the right of my face, between the critic's heading and the line of help.
fn Game.notes(edit self) -> List<Text> {
  screen = @screen()
  screen.lines()[18..23]
    .map(line => line.pad_end(80).char_list()[52..].map(cell => "{cell}").join(""))
    .map(note => copy note.trim())
    .filter(note => not note.is_empty())
}

test "the critic has just four notes, from the latest bars, and in the score's order within one" {
  var game = Game.opened(5017, :overture, is_gala: true)
  game.sit_through_count_in(650ms)
  game.press(left + left)
  game.wait_for(bar: 4, beat: 2)
  game.press("n")
  game.wait_for(bar: 13, beat: 1)
  expect game.notes()
    == ["13: Violin saved!", "13: Horn 1 bar early", "12: Viola 1 bar late", "9: Flute saved!"]
}

test "the review follows the last beat, and lists the solo" {
  var game = duet()
  game.wait(17950ms)
  expect game.concert().bar() == 6
  game.wait(50ms)
  expect game.screen().contains("★☆☆☆☆") and game.screen().contains("Entrances saved: 0")
  expect game.screen().contains("Oboe, 1 bar early for bar 4: a duck with a grievance.")
}

test "a glare that's aimed past the trumpet saves the oboe" {
  var game = duet()
  game.wait(5500ms)
  game.press("dg")
  game.wait(13s)
  expect game.screen().contains("★★★★★") and game.screen().contains("Oboe at bar 4")
  expect game.screen().contains("Solos nobody ordered: 0")
}

test "a nod that mended a count is still blamed, if the player then skips in the same rest" {
  var game = Game.opened(1, :serenade)
  game.wait_for(bar: 15, beat: 3)
  expect game.bubble(:trumpet) == "(14)-1"
  game.press("n")
  expect game.bubble(:trumpet) == "(15)"
  game.wait(30s)
  solo = "Trumpet, 1 bar early for bar 22 (you nodded): nobody arrived again."
  expect game.screen().contains(solo)
}

test "a long review scrolls to its end" {
  parts = seating.Instrument.all.map(instrument => part_for(instrument, [2, 6], [(2, :repeat)]))
  var game = Game.playing(Concert.new(6, parts))
  game.wait(18s)
  expect game.screen().contains("Solos nobody ordered: 18")
  expect not game.screen().contains("Never came in")
  game.press(down.repeat(40))
  expect game.screen().contains("Bass, due at bar 6, is believed to be still counting.")
  expect game.screen().contains("Entrances that needed no help: 0")
}

test "a replay's review opens at its top, however far I scrolled the one before" {
  var game = Game.opened(201, :symphony, is_gala: true)
  game.sit_through_count_in(520ms)
  game.wait(520ms * 176)
  first = game.screen()
  expect first.contains("Entrances saved")
  game.press(down.repeat(10))
  expect not game.screen().contains("Entrances saved")
  game.press("r")
  game.sit_through_count_in(520ms)
  game.wait(520ms * 176)
  expect game.screen() == first
}

test "every entrance of a symphony can be scrolled to on the smallest screen" (seed: u64) {
  set_time_limit(120s)
  var game = Game.opened(seed, :symphony)
  var performance = game.concert()
  for step in erratic.steps(seed, performance.last_bar) { erratic.follow(edit performance, step) }
  game = Game.playing(performance)
  game.wait(750ms)

  var seen = ""
  for _ in 0..60 {
    seen.add(game.screen())
    game.press(down)
  }

  var unaided = 0
  for player in performance.musicians {
    name = player.part.instrument.title
    for i, cue in player.part.cues {
      match player.entrances.get(i) {
        none => expect seen.contains("{name}, due at bar {cue},")
        some(made) if made.bar != cue => expect seen.lines().any(line => {
          line.contains("{name}, {(made.bar - cue).abs()} bar") and line.contains("for bar {cue}")
        })
        some(made) if made.nudges != 0 => expect seen.contains("{name} at bar {cue}")
        some(_) => unaided += 1
      }
    }
  }

  expect seen.contains("Entrances that needed no help: {unaided}")
}
