// What the screen shows, and what each key does.
import extra/term_ui as ui
import extra/tui { Frame, Key, Style }
import ./app { App }
import ./foyer
import ./metronome { Metronome }
import ./newspaper
import ./palette
import ./podium
import ./show { Conductor, Phase, Show }
import ./stage

// How long a nod or a glare stays on the conductor's face. Another can be made at any time.
const gesture_time = 450ms

const foyer_help = "↑ ↓ choose    ← → ordinary or gala    enter begin    q quit"
const playing_help = "← → look    ↑ nod: count +1    ↓ glare: count -1    space pause    q quit"
const opening_help = "Get ready    ← → look    space pause    q quit"
const resuming_help = "Get ready    space pause    q quit"
const watching_help = "Watch and learn    space pause    q quit"
const paused_help = "PAUSED    space carry on    esc walk out    q quit"
const review_help = "↑ ↓ scroll    r again    enter another concert    q quit"
const gala_review_help = "↑ ↓ scroll    r again    m maestro    enter another concert    q quit"

// This runs again after every key or timer, so the state only changes inside a handler, or by a
// call that does nothing the second time.
pub fn draw(edit state: App) {
  match edit state.scene {
    :foyer => choose_piece(edit state)
    :on_stage(_) => ui.with_size((columns, rows) => conduct(edit state, columns, rows))
    :reviewed(_, _) => read_review(edit state)
  }

  if is_letter_pressed('q') { ui.quit() }
}

fn choose_piece(edit state: App) {
  page(foyer_help, () => {
    state.selected = foyer.draw(state.selected, state.wants_gala)
  })

  if is_pressed(:left, 'a') or is_pressed(:right, 'd') { state.wants_gala = not state.wants_gala }
  if ui.is_pressed(:enter) { state.begin_concert() }
}

fn read_review(edit state: App) {
  :reviewed(given, notice) = state.scene else panic("only a review is read")
  credit = if given.conductor is :maestro { ", conducted by the maestro" } else { "" }
  help = if given.is_gala { gala_review_help } else { review_help }
  page(help, () => newspaper.draw(title_of(given) + credit, notice))
  if given.is_gala and is_letter_pressed('m') { state.play_again(:maestro) }
  if is_letter_pressed('r') { state.play_again(:me) }
  if ui.is_pressed(:enter) { state.scene = :foyer }
}

fn conduct(edit state: App, columns: Size, rows: Size) {
  :on_stage(current) = edit state.scene else panic("only a concert is conducted")

  // Nobody can be conducted from off the screen, so the concert waits.
  fits = columns >= stage.columns and rows >= stage.rows
  if fits and is_pressed(:char(' '), 'p') { current.toggle_pause(ui.elapsed()) }
  current.set_visible(fits, ui.elapsed())
  if not fits {
    return ui.text("The orchestra is waiting for a terminal of {stage.columns} by {stage.rows}.")
  }

  ui.canvas((edit frame) => put_in_middle(edit frame, picture_of(current)))
  if current.phase is :paused(_) {
    if ui.is_pressed(:escape) { state.scene = :foyer }
    return
  }

  if current.conductor is :me { make_faces(edit current) }
  relax_face(edit current)
  if is_due(current.timekeeper()) { state.tick(ui.elapsed()) }
}

// `ui.every` would start the beat afresh after each pause, so that pausing often stopped the piece.
// This timer is named after the time that it's set, so that each setting is a new one.
fn is_due(metronome: Metronome) -> Bool {
  since = metronome.since else panic("a metronome runs unless the concert is held")
  ui.after("beat {since.micros()}", metronome.left)
}

fn make_faces(edit current: Show) {
  if is_pressed(:left, 'a') { current.make_move(:sweep(:left)) }
  if is_pressed(:right, 'd') { current.make_move(:sweep(:right)) }
  if is_pressed(:up, 'n') { current.make_move(:express(:nod)) }
  if is_pressed(:down, 'g') { current.make_move(:express(:glare)) }
}

// The timer is named after the gesture, so that each one gets its full time.
fn relax_face(edit current: Show) {
  if current.gesture is not none and ui.after("gesture {current.gestures_made}", gesture_time) {
    current.gesture = none
  }
}

fn picture_of(current: Show) -> Frame {
  var picture = stage.draw(current.concert, current.gesture)
  podium.draw(edit picture, title_of(current), current.concert, current.gesture?.expression)
  if current.conductor is :maestro { podium.credit_maestro(edit picture) }
  if current.phase.count_in() is some(counting) {
    podium.draw_count_in(edit picture, counting.number, current.warns_of_short_beat())
  }

  (help, style) = help_on_stage(current.phase, current.conductor)
  stage.put_centered(edit picture, stage.center, stage.rows - 1, help, style)
  picture
}

table help_on_stage(phase: Phase, conductor: Conductor) -> (Str, Style) {
  :paused(_)   | _        => (paused_help, palette.gold)
  _            | :maestro => (watching_help, palette.muted)
  :opening(_)  | :me      => (opening_help, palette.muted)
  :playing     | :me      => (playing_help, palette.muted)
  :resuming(_) | :me      => (resuming_help, palette.muted)
}

fn title_of(current: Show) -> Text {
  if current.is_gala { "Gala: {current.piece.title}" } else { current.piece.title }
}

// A column as wide as the stage, in the middle of the screen, with a line of help at the bottom.
fn page(help: Str, children: fn()) {
  ui.with_size((columns, rows) => {
    margins = (max(columns - stage.columns, 0) / 2 + 1, max(rows - stage.rows, 0) / 4)
    ui.column(height: :fill, padding: margins, style: palette.plain, () => {
      children()
      ui.label(help, style: palette.muted, align: :center)
    })
  })
}

fn is_pressed(key: Key, letter: Char) -> Bool { ui.is_pressed(key) or is_letter_pressed(letter) }

// Caps Lock may be on, so a small letter's capital counts too.
fn is_letter_pressed(letter: Char) -> Bool {
  ui.is_pressed(:char(letter)) or ui.is_pressed(:char(letter.upper_ascii()))
}

fn put_in_middle(edit frame: Frame, picture: Frame) {
  palette.fill(edit frame)
  left = max(frame.columns - picture.columns, 0) / 2
  top = max(frame.rows - picture.rows, 0) / 2
  frame.put_frame(left, top, picture)
}
