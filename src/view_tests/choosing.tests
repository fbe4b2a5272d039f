// The foyer: what it explains, and which concert it opens.
import crc
import /src/concert { Concert }
import /src/pieces { Piece }
import ./game { Game, down, enter, left, right }

test "the foyer explains the stage, and begins the piece that's chosen" {
  var game = Game.in_foyer(1)
  expect game.screen().contains("ALL of these think you mean them.")
  expect game.screen().contains("> Serenade for Eight Worriers")
  game.press(down.repeat(5) + enter)
  expect game.screen().contains("The Uncountable Symphony") and game.counts().size == 18
}

test "the advice on the screen names the keys that mend a count" {
  var game = Game.in_foyer(1)
  expect game.screen().contains("(12)+1  skipped a number. Glare (↓ or g)")
  expect game.screen().contains("(10)-1  repeated a number. Nod (↑ or n)")
  game.open(:serenade)
  game.sit_through_count_in()
  expect game.screen().contains("↑ nod: count +1    ↓ glare: count -1")
}

test "the foyer and the stage both give the size of the piece" {
  (place, players, bars) = each((0, 8, 24), (1, 12, 34), (2, 18, 44))
  var game = Game.in_foyer(1)
  game.press(down.repeat(place))
  chosen = "> {Piece.all[place].title}"
  expect game.screen()
    .lines()
    .any(row => row.contains(chosen) and row.contains(" {players} players"))
  game.press(enter)
  expect game.counts().size == players and game.screen().contains("of {bars}")
}

test "any sideways key switches to a gala and back, and a gala's temperaments are explained" {
  var game = Game.in_foyer(1)
  ordinary = game.screen()
  expect ordinary.contains("(●) Ordinary concert    ( ) Gala") and not ordinary.contains("keen")
  game.press(each(left, right, "a", "d"))
  for words in [
    "( ) Ordinary concert    (●) Gala",
    "keen  never ducks, and shares a line of sight with someone who does.",
    "shy  heeds a glare, then hides for four beats. Nods don't scare them.",
    "=Oboe  is a copycat: makes Oboe's slip a bar later, unless it's mended.",
    "C O N D U C T I N G",
    "has ducked, and sees nothing.",
    "The Uncountable Symphony",
    "← → ordinary or gala    enter begin    q quit",
  ] {
    expect game.screen().contains(words)
  }

  game.press(each(left, right, "a", "d"))
  expect game.screen() == ordinary
}

test "the stage and the review say whether it's a gala, and the foyer keeps my choice" {
  (place, is_gala) = (each(0, 1, 2), each(false, true))
  var game = Game.in_foyer(1)
  game.press(down.repeat(place) + if is_gala { right } else { "" })
  foyer_before = game.screen()
  game.press(enter)
  first = game.concert()
  title = "Gala: {Piece.all[place].title}"
  for _ in 0..2 {
    expect game.concert() == first and game.screen().contains(title) == is_gala
    for tag in ["keen", "shy", "="] {
      expect game.screen().count(tag) == if is_gala { place + 1 } else { 0 }
    }

    game.skip_to_review()
    expect game.screen().contains(title) == is_gala
    game.press("r")
  }

  game.skip_to_review()
  game.press(enter)
  expect game.screen() == foyer_before
  game.press(enter)
  expect game.concert() != first and game.screen().contains(title) == is_gala
}

test "after the review, the next concert is a new one" {
  var game = Game.opened(1, :serenade)
  first = game.concert()
  for _ in 0..first.last_bar * 4 { game.state.next_beat() }
  expect game.screen().contains("S E M I Q U A V E R")
  game.press(enter + enter)
  expect game.concert().beat == 0 and game.concert() != first
}

// A checksum of all that was drawn from the seed.
fn checksum_of(performance: Concert) -> u32 {
  var written = ""
  for player in performance.musicians {
    part = player.part
    written.add("{part.instrument.title} {part.cues} {part.slips} {part.duck_offset}\n")
  }

  crc.crc32(0, written)
}

test "a seed gives a fixed run of ordinary concerts, with or without galas between them" {
  var game = Game.in_foyer(3), checksums = List<u32>()
  has_galas_between = each(false, true)
  for piece in [Piece.serenade, :symphony, :overture] {
    if has_galas_between {
      game.open(Piece.all[game.state.selected], is_gala: true)
      game.walk_out()
    }

    game.open(piece)
    checksums.push(checksum_of(game.concert()))
    game.walk_out()
  }

  expect checksums == [2789699529, 2854624015, 2724281217]
}
