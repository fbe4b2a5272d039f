import ./concert { Concert }
import ./helpers { part_for, play_to_end }

fn findings_at_end(edit performance: Concert) -> List<Finding> {
  play_to_end(edit performance)
  findings(performance.musicians)
}

test "an entrance is judged against the true bar" {
  expect judge(8, Entrance { bar: 8, nudges: 0 }) == :unaided
  expect judge(8, Entrance { bar: 8, nudges: -1 }) == :saved
  expect judge(8, Entrance { bar: 6, nudges: 0 }) == :early(2)
  expect judge(8, Entrance { bar: 9, nudges: 1 }) == :late(1)
  expect judge(8, none) == :missed
}

test "a glare saves the player who skipped, and misleads the one in front" {
  var performance = Concert.new(9, [
    part_for(:oboe, [6], [(2, :skip)]),
    part_for(:viola, [5]),
    part_for(:tuba, [4]),
  ])
  performance.express(:glare)
  expect findings_at_end(edit performance)
      .map(found => (found.instrument, found.verdict(), found.was_misled()))
    == [(:tuba, :unaided, false), (:viola, :late(1), true), (:oboe, :saved, false)]
}

test "a nod that's taken back earns no credit" {
  var performance = Concert.new(9, [part_for(:oboe, [6])])
  performance.express(:nod)
  performance.express(:glare)
  expect findings_at_end(edit performance).map(found => found.verdict()) == [:unaided]
}

test "a player's own slip isn't blamed on the conductor" {
  var performance = Concert.new(9, [part_for(:oboe, [6], [(2, :skip)])])
  expect findings_at_end(edit performance).map(found => (found.verdict(), found.was_misled()))
    == [(:early(1), false)]
}

test "a player who is held back past the end has missed the entrance" {
  var performance = Concert.new(9, [part_for(:oboe, [6])])
  for _ in 0..4 { performance.express(:glare) }
  expect findings_at_end(edit performance).map(found => found.verdict()) == [:missed]
}

test "stars follow the share of the trouble that was averted" {
  expect [stars(0, 8), stars(2, 6), stars(4, 4), stars(99, 1), stars(8, 0)] == [1, 2, 3, 4, 5]
}
