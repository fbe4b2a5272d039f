import random
import ./erratic
import ./helpers { look_at, part_for }
import ./musician { Part }
import ./pieces { Piece }
import ./seating { Instrument }

fn drawn(performance: Concert, expression: Expression? = none) -> Text {
  var frame = Frame.new((stage.columns, stage.rows))
  draw(edit frame, "Trio", performance, expression)
  frame.text()
}

test "the true bar and its beat are shown" {
  var performance = Concert.new(24, [])
  for _ in 0..38 { performance.next_beat() }
  expect drawn(performance).contains("BAR   █  █ █  of 24")
  expect drawn(performance).contains("○ ○ ● ○")
}

const digits: List<Text> = [
  "█▀█ ▄█  ▀▀█ ▀▀█ █ █ █▀▀ █▀▀ ▀▀█ █▀█ █▀█",
  "█ █  █  █▀▀  ▀█ ▀▀█ ▀▀█ █▀█   █ █▀█ ▀▀█",
  "█▄█ ▄█▄ █▄▄ ▄▄█   █ ▄▄█ █▄█   █ █▄█ ▄▄█",
]

test "every bar and beat of the longest piece reads true" {
  var performance = Concert.new(44, [])
  for beat in 0..176 {
    if beat > 0 { performance.next_beat() }
    bar = beat / 4 + 1
    places: List<Int> = if bar < 10 { [bar] } else { [bar / 10, bar % 10] }
    text = drawn(performance)
    for row, shapes in digits {
      cells = text.lines()[podium_row + 1 + row].char_list()
      for place, digit in places {
        expect cells[11 + 4 * place..][..3] == shapes.char_list()[4 * digit..][..3]
      }
    }

    expect text.contains(["● ○ ○ ○", "○ ● ○ ○", "○ ○ ● ○", "○ ○ ○ ●"][beat % 4])
  }
}

test "the eyebrows show the expression, and the pupils follow the gaze" {
  var performance = Concert.new(24, [])
  expect drawn(performance).contains("▄▄▄▄▄ ▄▄▄▄▄") and drawn(performance).contains("( o ) ( o )")
  expect drawn(performance, :nod).contains("▄▀▀▀▄ ▄▀▀▀▄")
  look_at(edit performance, 0)
  expect drawn(performance, :glare).contains("▀▀█▄▄ ▄▄█▀▀")
  expect drawn(performance, :glare).contains("(●  ) (●  )")
}

test "the pupils are to the left for four aims, in the middle for four, and to the right for four" {
  var performance = Concert.new(24, [])
  for third, eye in ["(o  )", "( o )", "(  o)"] {
    for aim in 4 * third..4 * third + 4 {
      look_at(edit performance, aim)
      expect drawn(performance).contains("@( {eye} {eye} )@")
    }
  }
}

test "the critic notes saves and solos as they happen, with the latest first" {
  parts = [
    part_for(:oboe, [5], [(2, :skip)]),
    part_for(:tuba, [5], [(2, :skip)]),
    part_for(:horn, [5], [(2, :repeat)]),
  ]
  var performance = Concert.new(24, parts)
  performance.express(:glare)
  expect drawn(performance).contains("Saved 0     Solos 0")

  for _ in 0..20 { performance.next_beat() }
  expect drawn(performance).contains("Saved 1     Solos 2")
  lines = drawn(performance).lines().map(line => copy line.trim())
  expect lines[podium_row + 1].ends_with("6: Horn 1 bar late")
  expect lines[podium_row + 2].ends_with("5: Oboe saved!")
  expect lines[podium_row + 3].ends_with("4: Tuba 1 bar early")
}

test "the tally and the notes follow the entrances of an erratic concert" (
  piece: Piece,
  seed: u64,
) {
  var rng = random.new(seed)
  var performance = piece.write_performance(edit rng)
  for step in erratic.steps(seed, piece.bars) {
    erratic.follow(edit performance, step)
    if step is :beat and performance.beat % 8 == 7 { expect_true_notes(performance) }
  }
}

fn expect_true_notes(performance: Concert) {
  var saves = 0, news = List<(Int, Text)>()
  for player in performance.musicians {
    for i, made in player.entrances {
      lateness = made.bar - player.part.cues[i]
      if lateness == 0 and made.nudges == 0 { continue }
      if lateness == 0 { saves += 1 }
      gap = lateness.abs().with_noun("bar", "bars")
      outcome: Text = if lateness < 0 {
        "{gap} early"
      } else if lateness > 0 {
        "{gap} late"
      } else {
        "saved!"
      }

      news.push((made.bar, "{made.bar}: {player.part.instrument.title} {outcome}"))
    }
  }

  text = drawn(performance)
  lines = text.lines()
  expect lines[0].words().list()[1..].join(" ") == "Saved {saves} Solos {news.size - saves}"

  // Entrances in the same bar may be noted in any order.
  news.sort_by(note => -note.0)
  for i, (bar, _) in news.first_items(4) {
    expect news.any(
      note => note.0 == bar and lines[podium_row + 1 + i].trim().ends_with(" {note.1}")
    )
  }
}

// Everybody is a copycat here, so the tags spread further than in any gala.
test "the count-in covers nothing, wherever I look" (seed: u64) {
  is_beat_short = each(false, true)
  var rng = random.new(seed)
  var performance = Concert.new(44, Instrument.all.map(instrument => {
    near = Instrument.all.filter(other => (other.line - instrument.line).abs() <= 1)
    Part { instrument, cues: [7], temperament: :copycat(near[rng.below(near.size)]) }
  }))

  for aim in 0..=11 {
    look_at(edit performance, aim)
    var frame = stage.draw(performance, none)
    draw(edit frame, "Trio", performance, none)
    without = frame.text()
    draw_count_in(edit frame, aim % 4 + 1, is_beat_short)
    counted = frame.text()
    expect counted.contains("COUNT-IN") and counted.contains("SHORT BEAT") == is_beat_short
    for row, line in without.lines() { expect counted.lines()[row].starts_with(line.trim_end()) }
  }
}

test "the count-in stands out without color, as the only thing that's reversed" {
  (is_beat_short, bottom) = each((false, "╚═══════════╝"), (true, "╚ SHORT BEAT╝"))
  performance = Concert.new(24, [part_for(:oboe, [5], [(2, :skip)])])
  var frame = stage.draw(performance, none)
  draw(edit frame, "Trio", performance, none)
  draw_count_in(edit frame, 4, is_beat_short)
  reversed = frame.runs().flat_map(row => row.filter(run => run.style.reverse))
  expect reversed.map(run => run.text)
    == ["╔ COUNT-IN ═╗", "║    █ █    ║", "║    ▀▀█    ║", "║      █    ║", bottom]
}
