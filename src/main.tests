// These tests run the real main on a fake terminal. Time is simulated, so waiting takes no time.
import sockets { FakeSignals }
import system { FakeEnv, FakeLog, FakeStdin, FakeStdout }
import unix { FakeTerminal }

with Env = FakeEnv.new(),
  Log = FakeLog.new(),
  Signals = FakeSignals.new(),
  Stdin = FakeStdin { input: [], stays_open: true },
  Stdout, Console = FakeStdout.new(),
  Terminal = FakeTerminal.new()

test "q quits, and the terminal is put back" {
  // If the q were lost, the program would rightly keep running.
  run_as_written()
  Stdin.after(1s, "\r")
  Stdin.after(2s, "q")
  expect main() == 0 and Terminal.mode is :normal
  expect Stdout.out.contains("Oboe")
}

test "Ctrl-C isn't a success" {
  run_as_written()
  Stdin.after(1s, "\x03")
  expect main() == 130
}

test "the terminal is put back after SIGTERM" {
  run_as_written()  // If the signal were lost, the program would rightly keep running.
  Signals.after(1s, :term)
  _ = main()
  expect Terminal.mode is :normal and Signals.exit_signal == :term
}

test "it says so if there's no terminal" {
  Terminal.attached = false
  expect main() == 1 and Log.lines.any(line => line.contains("can't use the terminal"))
}

test "a whole concert is played from the foyer to the review, and the seed decides it" {
  run_as_written()
  Env.arguments = ["--seed", "3"]
  Stdin.after(1s, "\r")
  Stdin.after(80s, "q")
  expect main() == 0
  expect Stdout.out.contains("ALL THE RIGHT NOTES, AT ASSORTED TIMES")
  expect Stdout.out.contains("Oboe, 1 bar early for bar 14")
}

// Returns all that's drawn in a Serenade's count-in and first ten seconds.
fn opening() -> List<u8> {
  Stdout.out = []
  Stdin.after(1s, "\r")
  Stdin.after(14s, "q")
  expect main() == 0
  Stdout.out
}

test "two runs give the same concert only if they're given a seed" {
  run_as_written()
  is_seeded = each(false, true)
  if is_seeded { Env.arguments = ["--seed", "3"] }
  first = opening()
  expect (opening() == first) == is_seeded
}

test "a seed that isn't a number is refused" {
  run_as_written()
  Env.arguments = ["--seed", "many"]
  expect main() == 2
}

test "a gala opens with the smallest seed, and with the largest" {
  run_as_written()
  Env.arguments = ["--seed", each("0", "18446744073709551615")]
  Stdin.after(1s, "d\r")
  Stdin.after(2s, "q")
  expect main() == 0

  // Only cells that change are written, so the title arrives a word at a time.
  expect Stdout.out.contains("Gala:") and Stdout.out.contains("COUNT-IN")
}

test "a seed that's out of range is refused" {
  run_as_written()
  Env.arguments = ["--seed", each("-1", "18446744073709551616")]
  expect main() == 2
  expect Log.lines.any(line => line.contains("--seed") and line.contains("out of range"))
}

test "a concert that's paused twice in each of its seconds still ends on time" {
  run_as_written()
  Env.arguments = ["--seed", "3"]
  Stdin.after(1s, "\r")

  // Each pause and its count-in add 3.01 s to the Serenade's 75, which makes 496.4.
  for i in 0..140 {
    Stdin.after(4500ms + 3500ms * i, " ")
    Stdin.after(4510ms + 3500ms * i, " ")
  }

  is_over = each(false, true)
  Stdin.after(if is_over { 497500ms } else { 497300ms }, "q")
  expect main() == 0
  expect Stdout.out.contains("S E M I Q U A V E R") == is_over
}
