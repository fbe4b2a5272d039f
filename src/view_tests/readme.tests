// The example in README.md. If this has to change, so does that.
import ./game { Game, down, enter, left, up }

// Returns these rows of the screen, without the margin at their left.
fn Game.excerpt(edit self, first_row: Size, last_row: Size, margin: Size) -> Text {
  screen = @screen()
  screen.lines()[first_row..=last_row]
    .map(line => copy line.trim_prefix(" ".repeat(margin)))
    .join("\n")
}

test "the README's example runs as shown" {
  var game = Game.in_foyer(3)
  game.press(enter)
  game.wait_for(bar: 4, beat: 2)
  expect game.excerpt(2, 10, margin: 17) == """
     ♫ ♪ ♫       ·(3,5)       ·               (4)
     (-o-)       >(o_o)<      ·              (o_o)
    [at 22]      [at 12]      ·             [at 10]
     Horn        Trumpet      ·              Tuba
                   ·          ·
                 (4)      (4) ·             (4)
                (o_o)    _,,,_             (._.)
               [AT  6]  [at 14]           [at 16]
                Flute·   Oboe·            Bassoon
    """

  game.wait_for(bar: 4, beat: each(2..=4))
  game.press(down)
  expect game.bubble(:trumpet) == "(4)"
  game.wait_for(bar: 12, beat: 1)
  expect game.screen().contains("12: Trumpet saved!") and game.bubble(:horn) == "(11,11)"

  game.press(left.repeat(3))
  game.wait_for(bar: 13, beat: 1)
  expect game.bubble(:horn) == "(12)-1"
  game.press(up)
  expect game.bubble(:horn) == "(13)"

  game.wait(36s)
  expect game.screen().contains("★★☆☆☆")
  expect game.excerpt(6, 15, margin: 1) == """
    Entrances saved: 2
    Trumpet at bar 12        Horn at bar 22

    Solos nobody ordered: 4
    Oboe, 1 bar early for bar 14: a duck with a grievance.
    Flute, 1 bar late for bar 22: a bird in the building.
    Cello, 1 bar late for bar 22: a swan in difficulties.
    Tuba, 1 bar early for bar 22: a ferry leaving port.

    Entrances that needed no help: 10
    """
}
