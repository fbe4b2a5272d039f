// Draws the orchestra, and the conductor's gaze across it.
import extra/tui { Color, Frame, Style }
import ./concert { Concert }
import ./musician { Expression, Musician, Temperament }
import ./palette
import ./seating { Aim, Instrument, Row }

pub const columns = 80
pub const rows = 24

// Every line of sight starts at this cell.
pub const center = 40
const eye_row = 20

// This line of sight runs straight up the screen, and there are six on either side of it.
const middle_line = 6.0

// How many columns apart two neighboring lines are, for each row from the eye. Front-row players
// sit three lines apart and seven rows from it, so this just gives each the eight columns that
// they need.
const spread_per_row = 0.385

// The gaze is drawn from the back wall to the top of the conductor's head.
const wall_row = 1
pub const podium_row = 17

// A stand lights up when its cue is this near.
const warning_bars = 3

// An expression that's still on the conductor's face, and the players who saw it.
pub data Gesture { expression: Expression, reached: List<Instrument> }

// A player's bubble is above this row, and their stand, name and tag are below it.
table face_row(row: Row) -> Int {
  :back   => 3
  :middle => 8
  :front  => 13
}

// Returns the column where a line of sight crosses a row. The edges of the gaze lie between lines.
fn column_of(line: F64, row: Int) -> Int {
  spread = spread_per_row * F64(eye_row - row)
  center + ((line - middle_line) * spread).round().to_int_clamped(-center, center)
}

fn face_cell(instrument: Instrument) -> (Int, Int) {
  row = face_row(instrument.row)
  (column_of(F64(instrument.line), row), row)
}

pub fn put_centered(edit frame: Frame, column: Int, row: Int, text: Str, style: Style) {
  frame.put(column - text.char_count() / 2, row, text, style)
}

// Returns a frame of the stage's size, in which the rows from `podium_row` on are empty.
pub fn draw(performance: Concert, gesture: Gesture?) -> Frame {
  var frame = Frame.new((columns, rows))
  palette.fill(edit frame)

  light = match gesture?.expression {
    none => palette.gaze
    some(:nod) => palette.nod
    some(:glare) => palette.glare
  }

  draw_gaze(edit frame, performance.aim, light)
  for player in performance.musicians {
    draw_player(edit frame, performance, player, gesture, light)
  }

  for row in Row.all { draw_tags(edit frame, performance, row, light) }
  frame
}

fn draw_gaze(edit frame: Frame, aim: Aim, light: Color) {
  style = Style { ..palette.muted, background: light }
  for row in wall_row..podium_row {
    left = column_of(F64(aim) - 0.5, row)
    right = column_of(F64(aim) + 1.5, row)
    for column in left..=right {
      frame.put(column, row, if column == left or column == right { "·" } else { " " }, style)
    }
  }
}

fn draw_player(
  edit frame: Frame,
  performance: Concert,
  player: Musician,
  gesture: Gesture?,
  light: Color,
) {
  instrument = player.part.instrument
  (column, row) = face_cell(instrument)
  background = background_of(instrument, performance.aim, light)

  figure = [
    above_head(player, performance),
    head(player, performance, gesture),
    stand(player),
    (instrument.title, if player.is_counting() { palette.plain } else { palette.muted }),
  ]
  for i, (text, style) in figure {
    lit = if style.background == palette.dark { Style { ..style, background } } else { style }
    put_centered(edit frame, column, row - 1 + i, text, lit)
  }
}

fn background_of(instrument: Instrument, aim: Aim, light: Color) -> Color {
  if seating.is_in_gaze(instrument.line, aim) { light } else { palette.dark }
}

fn tag_for(temperament: Temperament) -> Text {
  match temperament {
    :keen => "keen"
    :shy => "shy"
    :copycat(leader) => "={leader.title}"
  }
}

// A leader's name can be wider than a seat. So tags are placed from the middle of the row outward,
// and one moves further out if it would touch those before it.
fn draw_tags(edit frame: Frame, performance: Concert, row: Row, light: Color) {
  seated = performance.musicians.map(player => (player.part.instrument, player.part.temperament))
  var taken_from = center, taken_to = center
  for (instrument, temperament) in seated.sorted_by(seat => (face_cell(seat.0).0 - center).abs()) {
    if instrument.row != row { continue }
    tag = tag_for(temperament else continue)
    width = tag.char_count()
    (column, face) = face_cell(instrument)

    var left = column - width / 2
    if column < center { left = min(left, taken_from - 1 - width) }
    if column > center { left = max(left, taken_to + 1) }
    (taken_from, taken_to) = (min(taken_from, left), max(taken_to, left + width))

    background = background_of(instrument, performance.aim, light)
    frame.put(left, face + 3, tag, Style { ..palette.tag, background })
  }
}

// A player who is counting has a bubble, and one who is playing has notes.
fn above_head(player: Musician, performance: Concert) -> (Text, Style) {
  if player.is_playing() {
    is_even = performance.beat % 2 == 0
    if is_on_cue(player) {
      return (if is_even { "♪ ♫ ♪" } else { "♫ ♪ ♫" }, palette.good)
    }

    return (if is_even { "♪!?♫!" } else { "!♫?!♪" }, palette.bad)
  }

  if not player.is_counting() { return ("", palette.plain) }
  drift = player.count - performance.bar()
  style = if drift > 0 { palette.ahead } else if drift < 0 { palette.behind } else { palette.plain }

  // A glare that's held down makes a count so long that any more would cover a neighbor's bubble.
  if player.count < -9 { return ("({player.count})", style) }

  // A slip is heard for half a bar, as the number before it and the one after.
  if player.slip_for_bubble() is some(slip) and performance.beat % concert.beats_per_bar < 2 {
    return ("({player.count - slip.step},{player.count})", style)
  }

  hint: Text = if drift > 0 { "+{drift}" } else if drift < 0 { "{drift}" } else { "" }
  ("({player.count}){hint}", style)
}

// Whether the player's latest entrance was on the true bar.
fn is_on_cue(player: Musician) -> Bool {
  latest = player.entrances.size - 1
  player.entrances[latest].bar == player.part.cues[latest]
}

// Eyes show only on a player who is looking up. They drop on the beat before the player ducks, and
// the hair stirs on the beat before the player comes back.
fn head(player: Musician, performance: Concert, gesture: Gesture?) -> (Text, Style) {
  // **The eyes drop exactly when the player is about to duck or hide,** whatever they've just seen.
  claim if player.is_looking_up(performance.beat) {
    has_dropped_eyes(result.0) == player.is_behind_stand(performance.beat + 1)
  }

  if player.is_playing() {
    return ("(-o-)", if is_on_cue(player) { palette.good } else { palette.bad })
  }

  if not player.is_counting() { return ("(-_-)", palette.muted) }
  ducks_next = player.is_behind_stand(performance.beat + 1)
  if not player.is_looking_up(performance.beat) {
    return (if ducks_next { "_,,,_" } else { `_\|/_` }, palette.muted)
  }

  is_reacting = gesture is some(made) and made.reached.has(player.part.instrument)
  face = upturned_face(if is_reacting { gesture?.expression } else { none }, ducks_next)
  if performance.has_eye_of(player) { (">{face}<", palette.gold) } else { (face, palette.bright) }
}

// While the eyes are dropped, the mouth alone reacts.
table upturned_face(seen: Expression?, ducks_next: Bool) -> Str {
  none         | false => "(o_o)"
  some(:nod)   | false => "(^_^)"
  some(:glare) | false => "(O_O)"
  none         | true  => "(._.)"
  some(:nod)   | true  => "(.u.)"
  some(:glare) | true  => "(.O.)"
}

// The eyes are on either side of the mouth, which is in the middle.
spec fn has_dropped_eyes(face: Str) -> Bool {
  face.get(face.size / 2 - 1) == some('.') and face.get(face.size / 2 + 1) == some('.')
}

// A stand shows the bar of the player's next entrance.
fn stand(player: Musician) -> (Text, Style) {
  cue = player.next_cue() else return ("[ end ]", palette.muted)
  number = "{cue}".pad_start(2)
  if cue - player.count <= warning_bars { return ("[AT {number}]", palette.gold) }
  ("[at {number}]", palette.muted)
}
