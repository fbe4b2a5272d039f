fn seen_from(aim: Aim) -> List<Instrument> {
  Instrument.all.filter(instrument => is_in_gaze(instrument.line, aim))
}

test "the gaze goes through every row" {
  expect seen_from(5) == [:trumpet, :oboe, :viola]
  expect seen_from(6) == [:trombone, :oboe, :viola]
  expect seen_from(7) == [:trombone, :clarinet]
}

test "in a full orchestra, aim alone can't single anybody out" {
  expect seen_from(Aim(each(0..=11))).size >= 2
}

test "aims_at lists just the aims that take in a line" (line: Line, aim: Aim) {
  expect not aims_at(line).is_empty()
  expect aims_at(line).has(aim) == is_in_gaze(line, aim)
}

test "the gaze sweeps a line at a time, and stops at the edges" {
  expect swept(5, :left) == 4 and swept(5, :right) == 6
  expect swept(0, :left) == 0 and swept(11, :right) == 11
}
