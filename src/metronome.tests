fn started_at(now: Duration) -> Metronome {
  var metronome = Metronome.new(750ms)
  metronome.set_running(true, now)
  metronome
}

test "time passes only while it runs" {
  var metronome = started_at(10s)
  expect metronome.time_left(10200ms) == 550ms
  metronome.set_running(false, 10200ms)
  expect metronome.time_left(60s) == 550ms
  metronome.set_running(true, 60s)
  expect metronome.time_left(60500ms) == 50ms and metronome.time_left(61s) == 0s
}

test "late ticks don't drag the tempo" {
  var metronome = started_at(0s)
  for beat in 1..=100 {
    now = 750ms * beat + 30ms
    metronome.tick(now)
    expect metronome.time_left(now) == 720ms
  }
}

test "the beats that were missed in a long freeze aren't played in a rush" {
  var metronome = started_at(0s)
  metronome.tick(7600ms)
  expect metronome.time_left(7600ms) == 750ms
}

test "the beat after a freeze doesn't flash by" {
  var metronome = started_at(0s)
  metronome.tick(3700ms)
  expect metronome.time_left(3700ms) == 750ms
}

test "up to half a beat of lateness is made up" {
  (now, left) = each((1125ms, 375ms), (1126ms, 750ms))
  var metronome = started_at(0s)
  metronome.tick(now)
  expect metronome.time_left(now) == left
}
