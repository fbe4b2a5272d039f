import random
import ./erratic
import ./gala
import ./helpers { Feature, find_face, look_at, part_for, text_in }
import ./musician { Part, Slip }
import ./pieces { Piece }
import ./show { Show }

fn text_at(frame: Frame, instrument: Instrument, feature: Feature) -> Text {
  text_in(frame.text().lines(), instrument, feature)
}

// Returns what's drawn for a lone flutist, whose cue is bar 7, on each of these beats.
fn flute_on(beats: [Int], feature: Feature, slips: [(Int, Slip)] = []) -> List<Text> {
  var performance = Concert.new(12, [part_for(:flute, [7], slips)]), seen = List<Text>()
  for beat in beats {
    while performance.beat < beat { performance.next_beat() }
    seen.push(text_at(draw(performance, none), :flute, feature))
  }

  seen
}

test "a bubble shows a slip as it happens, and then how far out the count is" {
  expect flute_on([4, 8, 10, 12], :bubble) == ["(2)", "(3)", "(3)", "(4)"]
  expect flute_on([4, 8, 10, 12], :bubble, [(3, :skip)]) == ["(2)", "(2,4)", "(4)+1", "(5)+1"]
  expect flute_on([4, 8, 10, 12], :bubble, [(3, :repeat)]) == ["(2)", "(2,2)", "(2)-1", "(3)-1"]
}

test "a player gives a beat's warning before ducking, and before coming back" {
  expect flute_on([2, 3, 4, 6, 7], :face) == ["(o_o)", "(._.)", "_,,,_", `_\|/_`, "(o_o)"]
}

test "a keen player never looks like ducking" {
  var performance = Concert.new(12, [Part { instrument: :flute, cues: [7], temperament: :keen }])
  for _ in 0..each(0..7) { performance.next_beat() }
  expect text_at(draw(performance, none), :flute, :face) == "(o_o)"
}

test "a shy player warns of hiding, and their hair only stands up if they're coming back" {
  // By the second of these rhythms, the flute is down on the third beat of bar 6.
  (duck_offset, last_hidden, next) = each((0, `_\|/_`, ">(o_o)<"), (4, "_,,,_", "_,,,_"))
  var performance =
    Concert.new(24, [Part { instrument: :flute, cues: [20], duck_offset, temperament: :shy }])
  performance.sweep(:left)
  for _ in 0..17 { performance.next_beat() }
  performance.express(:glare)
  for face in [">(._.)<", "_,,,_", "_,,,_", "_,,,_", last_hidden, next] {
    expect text_at(draw(performance, none), :flute, :face) == face
    performance.next_beat()
  }
}

test "a stand shows the cue, in capitals once it's near" {
  expect flute_on([8, 12, 24], :stand) == ["[at  7]", "[AT  7]", "[ end ]"]
}

test "a solo doesn't look like the music that was written" {
  expect flute_on([24, 36], :bubble) == ["♪ ♫ ♪", ""]
  expect flute_on([20], :bubble, [(3, :skip)]) == ["♪!?♫!"]
}

// What should be above a player who is counting.
fn bubble_for(player: Musician, beat: Size) -> Text {
  count = player.count
  bar = beat / 4 + 1
  if count <= -10 { return "({count})" }
  if beat % 4 < 2 and player.slip_for_bubble() is some(:skip) { return "({count - 2},{count})" }
  if beat % 4 < 2 and player.slip_for_bubble() is some(:repeat) { return "({count},{count})" }
  if count > bar { return "({count})+{count - bar}" }
  if count < bar { return "({count})-{bar - count}" }
  "({count})"
}

// Each beat on which a glare moved a player's count.
type Glares = Set<(Instrument, Int)>

fn is_down(part: Part, beat: Size, glares: Glares) -> Bool {
  was_just_glared_at = [1, 2, 3, 4].any(ago => glares.has((part.instrument, beat - ago)))
  match part.temperament {
    some(:keen) => false
    some(:shy) => was_just_glared_at or part.is_ducking(beat)
    some(:copycat(_)) | none => part.is_ducking(beat)
  }
}

fn face_for(player: Musician, beat: Size, seen: Expression?, glares: Glares) -> Str {
  ducks_next = is_down(player.part, beat + 1, glares)
  if is_down(player.part, beat, glares) {
    return if ducks_next { "_,,,_" } else { `_\|/_` }
  }

  match seen {
    some(:nod) => if ducks_next { "(.u.)" } else { "(^_^)" }
    some(:glare) => if ducks_next { "(.O.)" } else { "(O_O)" }
    none => if ducks_next { "(._.)" } else { "(o_o)" }
  }
}

// Makes the expression in a copy of the concert, and returns those whose counts moved.
fn moved_by(expression: Expression, performance: Concert) -> List<Instrument> {
  var after = copy performance, moved = List<Instrument>()
  after.express(expression)
  for i, player in performance.musicians {
    if after.musicians[i].count != player.count { moved.push(player.part.instrument) }
  }

  moved
}

// `witnesses` are those whose counts were moved by the expression on the conductor's face.
fn expect_true_stage(current: Show, witnesses: [Instrument], glares: Glares) {
  performance = current.concert
  text = draw(performance, current.gesture).text()
  lines = text.lines()
  in_reach = moved_by(:glare, performance)
  for player in performance.musicians {
    instrument = player.part.instrument
    expect find_face(lines, instrument) == face_cell(instrument)
    above = text_in(lines, instrument, :bubble)
    face = text_in(lines, instrument, :face)
    made = player.entrances.size
    if player.bars_to_play > 0 {
      is_solo = player.entrances[made - 1].bar != player.part.cues[made - 1]
      expect face == "(-o-)" and above.contains("♪") and above.contains("!") == is_solo
    } else if made == player.part.cues.size {
      expect face == "(-_-)" and above == ""
    } else {
      seen = if witnesses.has(instrument) { current.gesture?.expression } else { none }
      bare = face_for(player, performance.beat, seen, glares)
      expect face == if in_reach.has(instrument) { ">{bare}<" } else { "{bare}" }
      expect above == bubble_for(player, performance.beat)
    }

    expect text_in(lines, instrument, :stand) == match player.part.cues.get(made) {
      some(cue) if cue - player.count <= 3 => "[AT {"{cue}".pad_start(2)}]"
      some(cue) => "[at {"{cue}".pad_start(2)}]"
      none => "[ end ]"
    }

    expect tag_in(lines, instrument) == match player.part.temperament {
      some(:keen) => "keen"
      some(:shy) => "shy"
      some(:copycat(leader)) => "={leader.title}"
      none => ""
    }
  }
}

test "every face, bubble and stand is true, all through an erratic concert" (
  piece: Piece,
  seed: u64,
) {
  set_time_limit(120s)
  var rng = random.new(seed)
  expect_true_throughout(Show(piece, piece.write_performance(edit rng)), seed)
}

test "every face, bubble, stand and tag is true, all through an erratic gala" (
  piece: Piece,
  seed: u64,
) {
  set_time_limit(120s)
  var rng = random.new(seed)
  expect_true_throughout(Show(piece, gala.write_performance(piece, edit rng), is_gala: true), seed)
}

fn expect_true_throughout(take current: Show, seed: u64) {
  var witnesses = List<Instrument>(), glares: Glares = Set()
  for step in erratic.steps(seed, current.piece.bars) {
    match step {
      :beat => {
        current.concert.next_beat()
        if current.concert.beat % 3 == 0 { current.gesture = none }
      }
      :move(:sweep(direction)) => current.concert.sweep(direction)
      :move(:express(expression)) => {
        witnesses = moved_by(expression, current.concert)
        if expression is :glare {
          glares.extend(witnesses.map(instrument => (instrument, current.concert.beat)))
        }

        current.express(expression)
      }
    }

    expect_true_stage(current, witnesses, glares)
  }
}

test "every warning comes true, and nobody ducks or returns without one" (piece: Piece, seed: u64) {
  set_time_limit(120s)
  var rng = random.new(seed)
  var current = Show(piece, gala.write_performance(piece, edit rng), is_gala: true)
  for step in erratic.steps(seed, piece.bars) {
    match step {
      :beat => expect_warning_of_next_beat(edit current)
      :move(:sweep(direction)) => current.concert.sweep(direction)
      :move(:express(expression)) => current.express(expression)
    }
  }
}

// Plays a beat, and compares it with the faces before it, both during a reaction and after one.
fn expect_warning_of_next_beat(edit current: Show) {
  stages = [current.gesture, none].map(gesture => draw(current.concert, gesture).text())
  current.concert.next_beat()
  for before in stages {
    lines = before.lines()
    for player in current.concert.musicians.filter(player => player.is_counting()) {
      face = text_in(lines, player.part.instrument, :face)
      if face == "(-o-)" { continue }
      has_dropped_eyes = face.contains("(.") and face.contains(".)")
      is_up = player.is_looking_up(current.concert.beat)
      expect (has_dropped_eyes or face == "_,,,_") == not is_up
    }
  }
}

test "a bubble's hint says how many bars out the count is" {
  var performance = Concert.new(30, [Part { instrument: :viola, cues: [20] }])
  (expression, times, bubble): (Expression, Int, Str) = each(
    (:nod, 2, "(3)+2"),
    (:nod, 11, "(12)+11"),
    (:glare, 2, "(-1)-2"),
    (:glare, 10, "(-9)-10"),
    (:glare, 11, "(-10)"),
  )
  for _ in 0..times { performance.express(expression) }
  expect text_at(draw(performance, none), :viola, :bubble) == bubble
}

test "the beam that's drawn crosses just the faces that are in the gaze" {
  aim = Aim(each(0..=11))
  var frame = Frame.new((columns, rows))
  draw_gaze(edit frame, aim, palette.gaze)
  for instrument in Instrument.all {
    (column, row) = face_cell(instrument)
    edges = frame.text().lines()[row].char_list()
    is_between = edges.first_items(column).count(cell => cell == '·') == 1
    expect is_between == seating.is_in_gaze(instrument.line, aim)
  }
}

fn background_at(frame: Frame, column: Int, row: Int) -> Color {
  var end = 0
  for run in frame.runs()[row] {
    end += run.text.char_count()
    if column < end { return run.style.background }
  }

  panic("the cell is off the stage")
}

test "the light falls on the seats in the gaze, whether or not they're taken" {
  (gesture, light): (Gesture?, Color) = each(
    (none, palette.gaze),
    (some(Gesture { expression: :nod, reached: [] }), palette.nod),
    (some(Gesture { expression: :glare, reached: [] }), palette.glare),
  )
  seated = Instrument.all.first_items(each(0, 18))
  var performance = Concert.new(12, seated.map(instrument => Part { instrument, cues: [7] }))
  for aim in 0..=11 {
    look_at(edit performance, aim)
    frame = draw(performance, gesture)
    for instrument in Instrument.all {
      (column, row) = face_cell(instrument)
      is_lit = instrument.line - aim is 0 | 1
      expect background_at(frame, column, row) == if is_lit { light } else { palette.dark }
    }
  }
}

test "a bubble that's out has the color that the foyer explains" {
  (expression, style) = each((Expression.nod, palette.ahead), (Expression.glare, palette.behind))
  var performance = Concert.new(12, [Part { instrument: :viola, cues: [7] }])
  performance.express(expression)
  (column, row) = face_cell(:viola)
  expect background_at(draw(performance, none), column, row - 1) == style.background
}

test "in a full orchestra, nobody's name is covered" {
  var rng = random.new(1)
  text = draw(Piece.symphony.write_performance(edit rng), none).text()
  expect Instrument.all.all(instrument => text.contains(instrument.title))
}

test "a count that's glared far below zero doesn't cover the next bubble" {
  var performance = Concert.new(12, [
    Part { instrument: :violin, cues: [7] },
    Part { instrument: :viola, cues: [7] },
  ])
  for _ in 0..300 { performance.express(:glare) }
  frame = draw(performance, none)
  expect text_at(frame, :viola, :bubble) == "(-299)" and text_at(frame, :violin, :bubble) == "(1)"
}

test "a count that's far below zero is shown alone, even as it slips" {
  var performance = Concert.new(12, [part_for(:viola, [7], [(2, :skip)])])
  for _ in 0..300 { performance.express(:glare) }
  for _ in 0..4 { performance.next_beat() }
  expect text_at(draw(performance, none), :viola, :bubble) == "(-297)"
}

// Returns the whole word that's under the middle of a player's name.
fn tag_in(lines: [Str], instrument: Instrument) -> Text {
  (column, row) = face_cell(instrument)
  cells = lines[row + 3].replace("·", " ").pad_end(columns)
  if cells[column] == ' ' { return "" }
  "{cells[..column].cut_last(' ').1 else ""}{cells[column..].cut(' ').0}"
}

// Everybody has a temperament here, so the tags are more crowded than in any gala.
test "each temperament can be read under its player, and covers nobody" (seed: u64, aim: Aim) {
  var rng = random.new(seed), tags = List<Text>(), parts = List<Part>()
  for instrument in Instrument.all {
    near = Instrument.all.filter(
      other => other != instrument and (other.line - instrument.line).abs() <= 1
    )
    leader = rng.choice(near) else panic("everybody has a neighbor")
    (temperament, tag): (Temperament, Text) = match rng.below(6) {
      0 => (:keen, "keen")
      1 => (:shy, "shy")
      else => (:copycat(leader), "={leader.title}")
    }

    parts.push(Part { instrument, cues: [7], temperament })
    tags.push(tag)
  }

  var tagged = Concert.new(12, parts)
  var plain = Concert.new(12, Instrument.all.map(instrument => Part { instrument, cues: [7] }))
  look_at(edit tagged, aim)
  look_at(edit plain, aim)

  (with_tags, without) = (draw(tagged, none).text(), draw(plain, none).text())
  expect Instrument.all.map(instrument => tag_in(with_tags.lines(), instrument)) == tags
  for row, line in without.lines() {
    if row is 6 | 11 | 16 {
      expect line.replace("·", " ").is_blank()
    } else {
      expect with_tags.lines()[row] == line
    }
  }
}
