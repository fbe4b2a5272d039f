// A Session runs the view with no terminal.
import ./concert { Concert }
import ./musician { Part }

const up = "\x1b[A"
const down = "\x1b[B"
const right = "\x1b[C"
const left = "\x1b[D"

data Game { state: App, session: ui.Session }

fn Game.new(take state: App) -> Game {
  var game = Game { state, session: ui.Session.new((80, 24)) }
  _ = game.screen()
  game
}

fn Game.screen(edit self) -> Text {
  @session.render((edit provider) => with ui.View = edit provider { show(edit @state) }).text()
}

fn Game.press(edit self, keys: Str) {
  @session.send_keys(keys)
  _ = @screen()
}

fn Game.wait(edit self, time: Duration) {
  for _ in 0..time.ms() / 50 {
    @session.advance(50ms)
    _ = @screen()
  }
}

fn Game.concert(self) -> Concert { @state.show.concert }

fn Game.counts(self) -> List<Int> { @concert().musicians.map(player => player.count) }

// Both are in the opening gaze, and the oboe skips a number at bar 2. A beat is 750 ms.
fn duet() -> Game {
  oboe = Part { instrument: :oboe, cues: [4], slips: Map.of_pairs([(2, musician.Slip.skip)]) }
  trumpet = Part { instrument: :trumpet, cues: [4] }
  Game(App {
    ..App.new(1),
    show: Show { piece: :serenade, concert: Concert.new(6, [oboe, trumpet]) },
  })
}

test "the arrows and the letters both sweep, nod and glare" {
  var game = duet()
  game.press(each(up, "n"))
  expect game.counts() == [2, 2]
  game.press(each(right, "d"))
  game.press(each(down, "g"))
  expect game.counts() == [1, 2]
  game.press(each(left, "a"))
  expect game.concert().aim == 5
}

test "the beat keeps time, whatever keys are pressed" {
  var game = duet()
  for _ in 0..15 {
    game.press("ad")
    game.wait(200ms)
  }

  expect game.concert().beat == 4 and game.screen().contains("(1,3)")
}

test "those who saw an expression react for a moment" {
  var game = duet()
  game.press("g")
  expect game.screen().count("(O_O)") == 2
  game.wait(300ms)
  game.press("dn")
  game.wait(300ms)
  expect game.screen().count("(^_^)") == 1 and not game.screen().contains("(O_O)")
  game.wait(200ms)
  expect not game.screen().contains("(^_^)")
}
