// Draws what surrounds the orchestra: the title, the true bar, the count-in, the conductor's face,
// and what the critic has noted so far.
import extra/tui { Frame, Style }
import ./concert { Concert }
import ./count_in
import ./judging { Finding }
import ./musician { Expression }
import ./palette
import ./seating { Aim }
import ./stage { podium_row }

const margin = 2
const notes_column = 52
const notes_shown = 4

// The floor to the right of the front row is always empty, and far from the true bar.
const count_in_column = 66
const count_in_row = 12

table large_digit(digit: Char) -> [Str; 3] {
  '1'  => ["▄█ ", " █ ", "▄█▄"]
  '2'  => ["▀▀█", "█▀▀", "█▄▄"]
  '3'  => ["▀▀█", " ▀█", "▄▄█"]
  '4'  => ["█ █", "▀▀█", "  █"]
  '5'  => ["█▀▀", "▀▀█", "▄▄█"]
  '6'  => ["█▀▀", "█▀█", "█▄█"]
  '7'  => ["▀▀█", "  █", "  █"]
  '8'  => ["█▀█", "█▀█", "█▄█"]
  '9'  => ["█▀█", "▀▀█", "▄▄█"]
  else => ["█▀█", "█ █", "█▄█"]
}

table eyebrows(expression: Expression?) -> Str {
  none         => "▄▄▄▄▄ ▄▄▄▄▄"
  some(:nod)   => "▄▀▀▀▄ ▄▀▀▀▄"
  some(:glare) => "▀▀█▄▄ ▄▄█▀▀"
}

table mouth(expression: Expression?) -> Str {
  none         => "---"
  some(:nod)   => `\_/`
  some(:glare) => "/^\\"
}

pub fn draw(edit frame: Frame, title: Str, performance: Concert, expression: Expression?) {
  findings = judging.findings(performance.musicians)
  frame.put(margin, 0, title, palette.gold)
  draw_tally(edit frame, findings)
  draw_true_bar(edit frame, performance)
  draw_face(edit frame, stage.center, podium_row, performance.aim, expression)
  draw_notes(edit frame, findings)
}

pub fn credit_maestro(edit frame: Frame) {
  frame.put(margin + 4, podium_row, "Conducted by the maestro", palette.gold)
}

pub fn draw_count_in(edit frame: Frame, number: count_in.Number, is_beat_short: Bool) {
  // Reversing it makes a solid block, even on a terminal with no color.
  style = Style { ..palette.gold, reverse: true }
  frame.put(count_in_column, count_in_row, "╔ COUNT-IN ═╗", style)
  for row, line in large_digit(Char("{number}"[0])) {
    frame.put(count_in_column, count_in_row + 1 + row, "║    {line}    ║", style)
  }

  // The warning goes in the border, since a taller box would cover a tag or the critic.
  bottom = if is_beat_short { "╚ SHORT BEAT╝" } else { "╚═══════════╝" }
  frame.put(count_in_column, count_in_row + 4, bottom, style)
}

fn draw_tally(edit frame: Frame, findings: [Finding]) {
  saves = findings.count(finding => finding.verdict() is :saved)
  solos = findings.count(finding => finding.verdict() is :early(_) | :late(_))
  frame.put(notes_column, 0, "Saved {saves}", palette.good)
  frame.put(
    notes_column + 12,
    0,
    "Solos {solos}",
    if solos > 0 { palette.bad } else { palette.muted },
  )
}

fn draw_true_bar(edit frame: Frame, performance: Concert) {
  left = margin + 4
  frame.put(left, podium_row + 2, "BAR", palette.plain)
  for place, digit in "{performance.bar()}".char_list() {
    for row, line in large_digit(digit) {
      frame.put(left + 5 + 4 * place, podium_row + 1 + row, line, palette.bright)
    }
  }

  frame.put(left + 14, podium_row + 2, "of {performance.last_bar}", palette.muted)
  for beat in 0..concert.beats_per_bar {
    is_now = beat == performance.beat % concert.beats_per_bar
    (mark, style) = if is_now { ("●", palette.gold) } else { ("○", palette.muted) }
    frame.put(left + 5 + 2 * beat, podium_row + 4, mark, style)
  }
}

// The face is five rows tall, and a nod dips it by one more.
pub fn draw_face(edit frame: Frame, column: Int, top: Int, aim: Aim, expression: Expression?) {
  eye = eye_for(aim, expression)
  row = if expression is some(:nod) { top + 1 } else { top }
  lines: List<Text> = [
    ",@@@@@@@@@@@@@,",
    "@@             @@",
    "@( {eye} {eye} )@",
    `\      L      /`,
    "'-.__{mouth(expression)}__.-'",
  ]
  for i, line in lines {
    stage.put_centered(edit frame, column, row + i, line, palette.plain)
  }

  style = match expression {
    none => palette.gold
    some(:nod) => palette.good
    some(:glare) => palette.bad
  }

  stage.put_centered(edit frame, column, row + 1, eyebrows(expression), style)
}

// The pupil follows the gaze.
fn eye_for(aim: Aim, expression: Expression?) -> Text {
  pupil = match expression {
    none => "o"
    some(:nod) => "^"
    some(:glare) => "●"
  }

  place = aim / 4
  "({" ".repeat(place)}{pupil}{" ".repeat(2 - place)})"
}

// The latest bar's notes are at the top, in the order of the score.
fn draw_notes(edit frame: Frame, findings: [Finding]) {
  frame.put(notes_column, podium_row, "The critic is writing...", Style {
    ..palette.muted,
    italic: true,
  })

  notes = findings.filter_map(finding => note_on(finding)).sorted_by(note => -note.bar)
  for i, note in notes.first_items(notes_shown) {
    frame.put(notes_column, podium_row + 1 + i, note.text, Style { ..note.style, bold: i == 0 })
  }
}

data Note { bar: Int, text: Text, style: Style }

// Returns none if the entrance is still to come, or isn't news.
fn note_on(finding: Finding) -> Note? {
  bar = try finding.entrance?.bar
  name = finding.instrument.title
  (text, style): (Text, Style) = match finding.verdict() {
    :saved => ("{name} saved!", palette.good)
    :early(bars) => ("{name} {bars.with_noun("bar", "bars")} early", palette.bad)
    :late(bars) => ("{name} {bars.with_noun("bar", "bars")} late", palette.bad)
    :unaided | :missed => return none
  }

  Note { bar, text: "{bar}: {text}", style }
}
