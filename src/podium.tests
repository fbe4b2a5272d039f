import ./musician { Part, Slip }
import ./seating { Instrument }

fn drawn(performance: Concert, expression: Expression? = none) -> Text {
  var frame = Frame.new((stage.columns, stage.rows))
  draw(edit frame, "Trio", performance, expression)
  frame.text()
}

fn slipping(instrument: Instrument, cue: Int, slip: Slip) -> Part {
  Part { instrument, cues: [cue], slips: Map.of_pairs([(2, slip)]) }
}

test "the true bar and its beat are shown" {
  var performance = Concert.new(24, [])
  for _ in 0..38 { performance.next_beat() }
  expect drawn(performance).contains("BAR   █  █ █  of 24")
  expect drawn(performance).contains("○ ○ ● ○")
}

test "the eyebrows show the expression, and the pupils follow the gaze" {
  var performance = Concert.new(24, [])
  expect drawn(performance).contains("▄▄▄▄▄ ▄▄▄▄▄") and drawn(performance).contains("( o ) ( o )")
  expect drawn(performance, :nod).contains("▄▀▀▀▄ ▄▀▀▀▄")
  for _ in 0..5 { performance.sweep(:left) }
  expect drawn(performance, :glare).contains("▀▀█▄▄ ▄▄█▀▀")
  expect drawn(performance, :glare).contains("(●  ) (●  )")
}

test "the critic notes saves and solos as they happen, with the latest first" {
  parts = [slipping(:oboe, 5, :skip), slipping(:tuba, 5, :skip), slipping(:horn, 5, :repeat)]
  var performance = Concert.new(24, parts)
  performance.express(:glare)
  expect drawn(performance).contains("Saved 0     Solos 0")

  for _ in 0..20 { performance.next_beat() }
  expect drawn(performance).contains("Saved 1     Solos 2")
  lines = drawn(performance).lines().map(line => copy line.trim())
  expect lines[podium_row + 1].ends_with("6: Horn 1 bar late")
  expect lines[podium_row + 2].ends_with("5: Oboe saved!")
  expect lines[podium_row + 3].ends_with("4: Tuba 1 bar early")
}
