import ./helpers { part_for }

fn oboist(cues: [Int], slips: [(Int, Slip)] = []) -> Musician {
  Musician.new(part_for(:oboe, cues, slips))
}

fn Musician.sit_through(edit self, first_bar: Int, last_bar: Int) {
  for bar in first_bar..=last_bar { @begin_bar(bar) }
}

fn Musician.entrance_bars(self) -> List<Int> { @entrances.map(entrance => entrance.bar) }

test "a player who counts right comes in on the cue, and plays three bars" {
  var player = oboist([4, 12])
  player.sit_through(2, 3)
  expect player.is_counting() and player.count == 3
  player.sit_through(4, 6)
  expect player.is_playing() and player.entrance_bars() == [4]
  player.begin_bar(7)
  expect player.is_counting() and player.count == 7 and player.next_cue() == 12
}

test "a skipped number makes every later entrance early, and a repeated one makes them late" {
  var hasty = oboist([6, 12], [(3, :skip)]), dreamy = oboist([6, 12], [(3, :repeat)])
  hasty.sit_through(2, 20)
  dreamy.sit_through(2, 20)
  expect hasty.entrance_bars() == [5, 11] and dreamy.entrance_bars() == [7, 13]
}

test "a player who skips over the cue itself still comes in" {
  var player = oboist([4], [(4, :skip)])
  player.sit_through(2, 4)
  expect player.count == 5 and player.entrance_bars() == [4]
}

test "nobody slips while playing" {
  var player = oboist([2, 9], [(3, :skip)])
  player.sit_through(2, 9)
  expect player.entrance_bars() == [2, 9]
}

test "a player who is held back into the next rest's slip doesn't slip twice in one silence" {
  var player = oboist([6, 16], [(2, :repeat), (10, each(Slip.all))])
  player.begin_bar(2)
  for _ in 0..6 { player.heed(:glare, 2, 4) }
  player.sit_through(3, 10)
  expect player.entrances.is_empty() and player.count == 3 and player.slip_this_bar is none
}

test "a player who is hurried out of a rest before its slip doesn't slip twice in the next" {
  var player = oboist([8, 24], [(5, :repeat), (12, each(Slip.all))])
  for _ in 0..7 { player.heed(:nod, 1, 0) }
  player.sit_through(2, 12)
  expect player.entrance_bars() == [1] and player.count == 18
}

test "a player who has come in can slip again in the next rest" {
  var player = oboist([6, 16], [(2, :repeat), (12, :repeat)])
  player.sit_through(2, 20)
  expect player.entrance_bars() == [7, 18]
}

test "a nod that completes the count brings the player in at once" {
  var player = oboist([4], [(2, :repeat)])
  player.sit_through(2, 4)
  player.heed(:nod, 4, 12)
  expect player.is_playing() and player.entrances == [Entrance { bar: 4, nudges: 1 }]
}

test "each entrance records only the nudges since the one before" {
  var player = oboist([4, 9], [(2, :skip)])
  player.begin_bar(2)
  player.heed(:glare, 2, 4)
  player.sit_through(3, 9)
  expect player.entrances == [Entrance { bar: 4, nudges: -1 }, Entrance { bar: 9, nudges: 0 }]
}

test "enough glares take a count below one" {
  var player = oboist([4])
  for _ in 0..3 { player.heed(:glare, 1, 0) }
  expect player.count == -2
}

test "a player looks up in their row's rhythm, but not while playing or after finishing" {
  var player = oboist([2])
  beats: List<Int> = [0, 1, 2, 3, 4, 5, 6, 7]
  expect beats.filter(beat => player.is_looking_up(beat)) == [0, 1, 2, 3, 7]
  player.sit_through(2, each(2, 9))
  expect not player.is_looking_up(0)
}
