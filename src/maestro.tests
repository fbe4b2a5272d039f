import ./helpers { maestro_presses, part_for }
import ./musician { Part, Slip }
import ./seating { Instrument }

// Returns each key that the maestro presses in the whole piece, with its beat.
fn keys_for(performance: Concert) -> List<(Int, Move)> {
  maestro_presses(performance, 4 * performance.last_bar - 1).map(press => (press.beat, press.move))
}

test "the maestro does nothing while everybody counts right" {
  performance = Concert.new(12, Instrument.all.map(instrument => Part { instrument, cues: [7] }))
  expect keys_for(performance).is_empty() and gets_five_stars(performance)
}

test "the maestro lets a slip's beat go by, and then mends it" {
  (slip, expression) = each((Slip.skip, Expression.glare), (Slip.repeat, Expression.nod))
  performance = Concert.new(12, [part_for(:oboe, [9], [(3, slip)])])
  expect keys_for(performance) == [(9, :express(expression))] and gets_five_stars(performance)
}

test "the maestro puts a keen player wrong to put a neighbor right, and then makes amends" {
  cello = Part { instrument: :cello, cues: [9], temperament: :keen }
  performance = Concert.new(12, [part_for(:tuba, [9], [(3, :skip)]), cello])
  expect keys_for(performance) == [
    (8, :sweep(:right)),
    (8, :sweep(:right)),
    (8, :sweep(:right)),
    (9, :express(:glare)),
    (14, :express(:nod)),
  ]
  expect gets_five_stars(performance)
}

test "of two lost players, the maestro turns first to the one who is due in sooner" {
  performance = Concert.new(24, [
    part_for(:trumpet, [20], [(3, :skip)]),
    part_for(:bassoon, [6], [(3, :repeat)]),
  ])
  faces = keys_for(performance).map(pressed => pressed.1).filter(key => key is :express(_))
  expect faces == [:express(:nod), :express(:glare)] and gets_five_stars(performance)
}

test "two who see all the same faces are told apart once one of them is playing" {
  expect gets_five_stars(Concert.new(12, [
    Part { ..part_for(:tuba, [9], [(3, :skip)]), temperament: :keen },
    Part { instrument: :cello, cues: [9], temperament: :keen },
  ]))
}

test "a slip that leaves no time costs the maestro the fifth star" {
  expect not gets_five_stars(Concert.new(12, [part_for(:oboe, [4], [(3, :skip)])]))

  // The viola is only up on the beat of the slip, and the piece may end before it comes in.
  viola = Part { ..part_for(:viola, [4], [(4, :repeat)]), duck_offset: 2 }
  expect not gets_five_stars(Concert.new(each(4, 12), [viola]))
}
