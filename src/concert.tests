import ./helpers { look_at, part_for, play_to_end }
import ./judging
import ./musician { Slip }

// The viola, oboe and trumpet are all in the opening gaze, and the tuba isn't. They duck after 3, 4
// and 5 beats.
fn quartet(cue: Int) -> Concert {
  instruments: List<seating.Instrument> = [:viola, :oboe, :trumpet, :tuba]
  Concert.new(8, instruments.map(instrument => Part { instrument, cues: [cue] }))
}

fn Concert.counts(self) -> List<Int> { @musicians.map(player => player.count) }

fn Concert.wait(edit self, beats: Int) {
  for _ in 0..beats { @next_beat() }
}

test "everyone along the line of sight thinks that they were meant" {
  var concert = quartet(6)
  concert.express(:nod)
  expect concert.counts() == [2, 2, 2, 1]
  concert.express(:glare)
  concert.express(:glare)
  expect concert.counts() == [0, 0, 0, 1] and concert.bar() == 1
}

test "those who have ducked miss it" {
  var concert = quartet(6)
  concert.wait(4)
  concert.express(:nod)
  expect concert.counts() == [2, 2, 3, 2]
}

test "a sweep takes some players out of the gaze, and others in" {
  var concert = quartet(6)
  concert.sweep(:right)
  concert.express(:nod)
  expect concert.counts() == [2, 2, 1, 1]
  for _ in 0..2 { concert.sweep(:right) }
  concert.express(:nod)
  expect concert.counts() == [2, 2, 1, 2]
}

test "a careless nod starts a solo, and no glare can stop it" {
  var concert = quartet(2)
  concert.express(:nod)
  concert.express(:glare)
  expect concert.counts() == [2, 2, 2, 1]
  expect concert.musicians.map(player => player.is_playing()) == [true, true, true, false]
  expect concert.musicians[0].entrances[0].bar == 1
}

test "counts move on every fourth beat, until the last bar is over" {
  var concert = quartet(6)
  concert.wait(3)
  expect concert.bar() == 1 and concert.counts() == [1, 1, 1, 1]
  concert.wait(1)
  expect concert.bar() == 2 and concert.counts() == [2, 2, 2, 2]
  concert.wait(26)
  expect concert.has_beats_left()
  concert.wait(1)
  expect not concert.has_beats_left() and concert.bar() == 8
}

// Waits for this beat of this bar, counting both from one.
fn Concert.wait_for(edit self, bar: Int, beat: Int) { @wait(4 * bar + beat - 5 - @beat) }

fn Concert.verdicts_at_end(edit self) -> List<judging.Verdict> {
  play_to_end(edit self)
  @musicians.map(player => judging.judge(player.part.cues[0], player.entrances.get(0)))
}

test "a keen player is put wrong by the glare that saves a neighbor, and then put right" {
  // The tuba ducks on the third beat of bar 10.
  tuba = Part { ..part_for(:tuba, [20], [(10, :skip)]), duck_offset: 3 }
  cello = Part { instrument: :cello, cues: [20], temperament: :keen }
  var concert = Concert.new(24, [tuba, cello])
  look_at(edit concert, 9)
  concert.wait_for(10, 2)
  expect concert.counts() == [11, 10]
  concert.express(:glare)
  expect concert.counts() == [10, 9]
  concert.wait_for(10, 3)
  concert.express(:nod)
  expect concert.counts() == [10, 10]
  expect concert.verdicts_at_end() == [:saved, :unaided]
}

test "a keen player sees a face on any beat" {
  instrument = each(seating.Instrument.viola, :oboe, :trumpet)
  var concert = Concert.new(8, [Part { instrument, cues: [8], temperament: :keen }])
  concert.wait(each(0..12))
  concert.express(:glare)
  expect concert.counts() == [concert.bar() - 1]
}

test "a shy player heeds every glare of one beat, hides for four, and rejoins the rhythm" {
  // These are all the rhythms that have the flute up on the second beat of bar 5.
  flute = Part { instrument: :flute, cues: [20], duck_offset: each(0, 4, 5, 6), temperament: :shy }
  var concert = Concert.new(24, [flute])
  look_at(edit concert, 4)
  concert.wait_for(5, 2)
  var never_glared = copy concert
  concert.express(:glare)
  expect concert.counts() == [4]
  concert.express(:glare)
  expect concert.counts() == [3]

  for count in [3, 3, 4, 4] {
    concert.next_beat()
    concert.express(each(Expression.all))
    expect concert.counts() == [count]
  }

  never_glared.wait_for(6, 2)
  for _ in 0..7 {
    concert.next_beat()
    never_glared.next_beat()
    expect concert.has_eye_of(concert.musicians[0])
      == never_glared.has_eye_of(never_glared.musicians[0])
  }
}

test "a nod doesn't scare a shy player, and nor does a glare that they didn't see" {
  var concert = Concert.new(24, [Part { instrument: :oboe, cues: [20], temperament: :shy }])
  concert.express(:nod)
  concert.next_beat()
  concert.express(:nod)
  expect concert.counts() == [3]
  concert.wait_for(2, 3)
  concert.express(:glare)
  concert.next_beat()
  concert.express(:nod)
  expect concert.counts() == [5]
}

// The oboe copies the trumpet, and the counts are in that order. Both are up on the first beat of
// bar 7, and the trumpet is up on the last beat of bar 6.
fn followers(trumpet_slips: [(Int, Slip)], oboe_cues: [Int] = [20]) -> Concert {
  Concert.new(24, [
    Part { instrument: :oboe, cues: copy oboe_cues, temperament: :copycat(:trumpet) },
    Part { ..part_for(:trumpet, [20], trumpet_slips), duck_offset: 4 },
  ])
}

fn Concert.express_at_trumpet(edit self, expression: Expression) {
  look_at(edit self, 4)
  @express(expression)
}

test "a copycat makes the leader's slip a bar later, and one face saves them both" {
  (slip, mending, count) = each((Slip.skip, Expression.glare, 8), (Slip.repeat, Expression.nod, 6))
  var concert = followers([(6, slip)])

  // It makes no difference who comes first in the score.
  is_leader_first = each(false, true)
  if is_leader_first {
    concert = Concert.new(24, concert.musicians.reversed().map(player => player.part))
  }

  concert.wait_for(6, 4)
  expect concert.counts() == if is_leader_first { [count - 1, 6] } else { [6, count - 1] }
  concert.wait_for(7, 1)
  expect concert.counts() == [count, count]
  concert.express(mending)
  expect concert.counts() == [7, 7]
  expect concert.verdicts_at_end() == [:saved, :saved]
}

test "a slip that's mended within its bar isn't copied" {
  var concert = followers([(6, :skip)])
  concert.wait_for(6, 4)
  concert.express_at_trumpet(:glare)
  concert.wait_for(7, 1)
  expect concert.counts() == [7, 7]
}

test "a slip is still copied if my faces leave the leader out, on either side" {
  (expression, times, count) = each((Expression.nod, 1, 9), (Expression.glare, 2, 6))
  var concert = followers([(6, :skip)])
  concert.wait_for(6, 4)
  for _ in 0..times { concert.express_at_trumpet(expression) }
  concert.wait_for(7, 1)
  expect concert.counts() == [8, count]
}

test "a slip that lands the leader on the true bar isn't copied" {
  var concert = followers([(6, :skip)])
  concert.express_at_trumpet(:glare)
  concert.wait_for(7, 1)
  expect concert.counts() == [7, 7]
}

test "my nod isn't copied" {
  var concert = followers([])
  concert.wait_for(6, 4)
  concert.express_at_trumpet(:nod)
  expect concert.counts() == [6, 7]
  concert.wait_for(7, 1)
  expect concert.counts() == [7, 8]
}

test "a copycat who is playing or has finished lets the slip go, then and later" {
  oboe_cues: List<Int> = each([5, 20], [2])
  var concert = followers([(6, :skip)], oboe_cues)
  for bar in 7..=24 {
    concert.wait_for(bar, 1)
    expect concert.counts() == [bar, bar + 1]
  }
}

test "a copycat copies once in a rest, and has no slips of their own" {
  var concert = Concert.new(24, [
    Part { ..part_for(:oboe, [20], [(2, :repeat)]), temperament: :copycat(:trumpet) },
    part_for(:trumpet, [5, 20], [(2, :skip), (10, :skip)]),
  ])
  concert.wait_for(12, 1)
  expect concert.counts() == [13, 14]
}

test "a leader who skips straight into an entrance is copied too" {
  var concert = followers([(19, :skip)], [23])
  concert.wait_for(20, 1)
  expect concert.musicians[1].is_playing() and concert.counts() == [21, 21]
}

test "a copycat lets go of a skip to their cue or past it, and doesn't make it later" {
  var concert = followers([(6, :skip)], [each(7, 8), 20])
  for bar in 7..=24 {
    concert.wait_for(bar, 1)
    expect concert.counts() == [bar, bar + 1]
  }

  expect concert.verdicts_at_end() == [:unaided, :early(1)]
}

test "a skip that stops just short of the cue is copied, and so is a repeat however near it" {
  (slip, cue, count) = each((Slip.skip, 9, 8), (Slip.repeat, 8, 6), (Slip.repeat, 7, 6))
  var concert = followers([(6, slip)], [cue])
  concert.wait_for(7, 1)
  expect concert.counts() == [count, count] and concert.musicians[0].is_counting()
}

fn Concert.express_at_oboe(edit self, expression: Expression) {
  look_at(edit self, 6)
  @express(expression)
}

test "it's the copycat's own count that says whether a skip is let go, and not the true bar" {
  (expression, cue, count) = each((Expression.nod, 9, 8), (Expression.glare, 8, 7))
  var concert = followers([(6, :skip)], [cue])
  concert.express_at_oboe(expression)
  concert.wait_for(7, 1)
  expect concert.counts() == [count, 8] and concert.musicians[0].is_counting()
}

test "a copycat who has let a skip go can still slip in that rest" {
  (slip, count) = each((Slip.skip, 5), (Slip.repeat, 3))
  var concert = Concert.new(24, [
    Part { instrument: :oboe, cues: [8], temperament: :copycat(:trumpet) },
    part_for(:trumpet, [7, 20], [(6, :skip), (10, slip)]),
  ])

  // Without this nod, a repeat would put the trumpet back on the true bar.
  concert.express_at_trumpet(:nod)
  concert.wait_for(7, 1)
  expect concert.counts() == [7, 9]

  // The oboe is held back, so that its rest lasts until the trumpet's next slip.
  for _ in 0..7 { concert.express_at_oboe(:glare) }
  concert.wait_for(11, 1)
  expect concert.musicians[0].count == count and concert.musicians[0].entrances.is_empty()
}
