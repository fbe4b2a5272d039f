// The viola, oboe and trumpet are all in the opening gaze, and the tuba isn't. They duck after 3, 4
// and 5 beats.
fn quartet(cue: Int) -> Concert {
  instruments: List<seating.Instrument> = [:viola, :oboe, :trumpet, :tuba]
  Concert.new(8, instruments.map(instrument => Part { instrument, cues: [cue] }))
}

fn Concert.counts(self) -> List<Int> { @musicians.map(player => player.count) }

fn Concert.wait(edit self, beats: Int) {
  for _ in 0..beats { @next_beat() }
}

test "everyone along the line of sight thinks that they were meant" {
  var concert = quartet(6)
  concert.express(:nod)
  expect concert.counts() == [2, 2, 2, 1]
  concert.express(:glare)
  concert.express(:glare)
  expect concert.counts() == [0, 0, 0, 1] and concert.bar() == 1
}

test "those who have ducked miss it" {
  var concert = quartet(6)
  concert.wait(4)
  concert.express(:nod)
  expect concert.counts() == [2, 2, 3, 2]
}

test "a sweep takes some players out of the gaze, and others in" {
  var concert = quartet(6)
  concert.sweep(:right)
  concert.express(:nod)
  expect concert.counts() == [2, 2, 1, 1]
  for _ in 0..2 { concert.sweep(:right) }
  concert.express(:nod)
  expect concert.counts() == [2, 2, 1, 2]
}

test "a careless nod starts a solo, and no glare can stop it" {
  var concert = quartet(2)
  concert.express(:nod)
  concert.express(:glare)
  expect concert.counts() == [2, 2, 2, 1]
  expect concert.musicians.map(player => player.is_playing()) == [true, true, true, false]
  expect concert.musicians[0].entrances[0].bar == 1
}

test "counts move on every fourth beat, until the last bar is over" {
  var concert = quartet(6)
  concert.wait(3)
  expect concert.bar() == 1 and concert.counts() == [1, 1, 1, 1]
  concert.wait(1)
  expect concert.bar() == 2 and concert.counts() == [2, 2, 2, 2]
  concert.wait(26)
  expect concert.has_beats_left()
  concert.wait(1)
  expect not concert.has_beats_left() and concert.bar() == 8
}
