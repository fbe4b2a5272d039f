import ./musician { Entrance }

fn tuba_at(bar: Int, nudges: Int) -> Finding {
  Finding { instrument: :tuba, cue: 12, entrance: Entrance { bar, nudges } }
}

const absent_gong = Finding { instrument: :gong, cue: 20, entrance: none }

test "entrances are sorted under their headings" {
  review = Review([tuba_at(12, 1), tuba_at(11, 0), tuba_at(12, 0), absent_gong, tuba_at(13, 0)])
  expect review.saved == [tuba_at(12, 1)] and review.unaided == [tuba_at(12, 0)]
  expect review.solos == [tuba_at(11, 0), tuba_at(13, 0)] and review.missed == [absent_gong]
}

test "a missed entrance costs stars, as a solo does" {
  expect Review([tuba_at(12, 1)]).stars() == 5
  expect Review([tuba_at(12, 1), each(absent_gong, tuba_at(11, 0))]).stars() == 3
}

test "a solo's line says how far out it was, and whether the conductor asked for it" {
  expect describe_all([tuba_at(11, 0), tuba_at(10, 2), tuba_at(13, -1), tuba_at(13, 1)]) == [
    "Tuba, 1 bar early for bar 12: a ferry leaving port.",
    "Tuba, 2 bars early for bar 12 (you nodded): the ferry's return.",
    "Tuba, 1 bar late for bar 12 (you glared): by now a tradition.",
    "Tuba, 1 bar late for bar 12: by now a tradition.",
  ]
}
