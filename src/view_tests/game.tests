// A helper for the view's tests: the whole game, which a Session runs with no terminal.
import extra/term_ui as ui
import /src/app { App }
import /src/concert { Concert }
import /src/helpers { part_for, text_in }
import /src/pieces { Piece }
import /src/seating { Instrument }
import /src/show { Show }
import /src/view

pub const up = "\x1b[A"
pub const down = "\x1b[B"
pub const right = "\x1b[C"
pub const left = "\x1b[D"
pub const enter = "\r"
pub const escape = "\x1b"

pub data Game { state: App, session: ui.Session }

fn Game.new(take state: App) -> Game {
  var game = Game { state, session: ui.Session.new((80, 24)) }
  _ = game.screen()
  game
}

pub fn Game.in_foyer(seed: u64) -> Game { Game(App.new(seed)) }

// The seed's first concert has just been chosen in the foyer, and its count-in shows 4.
pub fn Game.opened(seed: u64, piece: Piece, is_gala: Bool = false) -> Game {
  var game = Game.in_foyer(seed)
  game.open(piece, is_gala)
  game
}

// A performance that's written by hand has just been counted in, at the Serenade's tempo.
pub fn Game.playing(take performance: Concert) -> Game {
  var game = Game(App { ..App.new(1), scene: :on_stage(Show(:serenade, performance)) })
  game.sit_through_count_in()
  game
}

// Both are in the opening gaze, and the oboe skips a number at bar 2. A beat is 750 ms.
pub fn duet() -> Game {
  Game.playing(Concert.new(6, [part_for(:oboe, [4], [(2, :skip)]), part_for(:trumpet, [4])]))
}

pub fn Game.press(edit self, keys: Str) {
  @session.send_keys(keys)
  _ = @screen()
}

pub fn Game.resize(edit self, columns: Int, rows: Int) {
  @session.resize((columns, rows))
  _ = @screen()
}

// Generated numbers are mostly small, so the waits are named: parts of a beat, a beat, and more.
pub table Delay | time: Duration {
  third         | 250ms
  odd           | 437ms
  nearly        | 749ms
  beat          | 750ms
  long          | 1600ms
  bar           | 3000ms
  longer        | 3437ms
  instant       | 0ms
}

// As in the real event loop, the view only runs when one of its timers is due, and then at the end.
pub fn Game.wait(edit self, time: Duration) {
  var remaining = time
  while remaining > 0s {
    step = min(@session.next_timeout() else remaining, remaining)
    @session.advance(step)
    remaining -= step
    _ = @screen()
  }
}

// Waits for the start of this beat of this bar, counting both from one.
pub fn Game.wait_for(edit self, bar: Int, beat: Int) {
  wanted = 4 * (bar - 1) + beat - 1
  while @concert().beat < wanted {
    @wait(@session.next_timeout() else panic("the concert isn't running"))
  }

  expect @concert().beat == wanted
}

// The machine stalls, so the view doesn't run until this time is over.
pub fn Game.stall(edit self, time: Duration) {
  @session.advance(time)
  _ = @screen()
}

// Chooses a concert in the foyer, whatever was chosen before, and presses enter.
pub fn Game.open(edit self, piece: Piece, is_gala: Bool = false) {
  require @state.scene is :foyer

  rows_down = Int(piece) - @state.selected
  to_piece = if rows_down < 0 { up.repeat(-rows_down) } else { down.repeat(rows_down) }
  to_kind = if is_gala == @state.wants_gala { "" } else { right }
  @press(to_piece + to_kind + enter)
}

// Expects 4, 3, 2 and 1 for a beat each, and that the concert doesn't move meanwhile. SHORT BEAT
// has to show for all of that time, or for none of it.
pub fn Game.sit_through_count_in(edit self, beat: Duration = 750ms) {
  before = @concert()
  is_warned = @warns_of_short_beat()
  for number in [4, 3, 2, 1] {
    for time in [beat - 1ms, 1ms] {
      expect @number_shown() == number and @warns_of_short_beat() == is_warned
      expect @concert() == before
      @wait(time)
    }
  }

  expect @number_shown() is none and not @warns_of_short_beat()
}

// Goes straight to the review, without running the view on the way.
pub fn Game.skip_to_review(edit self) {
  while @state.scene is :on_stage(_) { @state.next_beat() }
  _ = @screen()
}

// Lets this gala go by, hands it to the maestro, and sits through the count-in.
pub fn Game.watch_maestro(edit self, beat: Duration = 750ms) {
  @skip_to_review()
  @press("m")
  @sit_through_count_in(beat)
}

pub fn Game.walk_out(edit self) {
  @press(" ")
  @press(escape)
}

// The ways in which I can make a concert wait: by a pause, or by a terminal that's too small.
pub type Hold = space_bar | letter_p | narrow | short | narrow_and_short

pub fn Hold.is_pause(self) -> Bool { self is :space_bar | :letter_p }

pub fn Game.hold(edit self, hold: Hold) {
  match hold {
    :space_bar => @press(" ")
    :letter_p => @press("p")
    :narrow => @resize(79, 24)
    :short => @resize(80, 23)
    :narrow_and_short => @resize(60, 20)
  }
}

// The key that begins a pause also ends it.
pub fn Game.release(edit self, hold: Hold) {
  if hold.is_pause() { @hold(hold) } else { @resize(80, 24) }
}

pub fn Game.interrupt(edit self, hold: Hold, time: Duration = 2s) {
  @hold(hold)
  @wait(time)
  @release(hold)
}

pub fn Game.concert(self) -> Concert {
  :on_stage(current) = @state.scene else panic("no concert is under way")
  current.concert
}

pub fn Game.counts(self) -> List<Int> { @concert().musicians.map(player => player.count) }

pub fn Game.screen(edit self) -> Text {
  @session.render((edit provider) => with ui.View = edit provider { view.draw(edit @state) }).text()
}

pub fn Game.help(edit self) -> Text { copy @screen().lines()[23].trim() }

// Reads the count-in's number off the screen.
pub fn Game.number_shown(edit self) -> Int? {
  screen = @screen()
  if not screen.contains("COUNT-IN") { return none }
  rows = screen.lines().filter_map(line => line.split_text("║").get(1))
  match rows.map(row => row.trim()).join("/") {
    "█ █/▀▀█/█" => 4
    "▀▀█/▀█/▄▄█" => 3
    "▀▀█/█▀▀/█▄▄" => 2
    "▄█/█/▄█▄" => 1
    else => panic("the count-in has no number")
  }
}

pub fn Game.warns_of_short_beat(edit self) -> Bool { @screen().contains("SHORT BEAT") }

pub fn Game.bubble(edit self, instrument: Instrument) -> Text {
  text_in(@screen().lines(), instrument, :bubble)
}

pub fn Game.face(edit self, instrument: Instrument) -> Text {
  text_in(@screen().lines(), instrument, :face)
}
