import ./judging { Verdict }

fn performance_of(piece: Piece, seed: u32) -> Concert {
  var rng = random.new(seed)
  piece.perform(edit rng)
}

fn verdicts(performance: Concert) -> List<Verdict> {
  judging.findings(performance.musicians).map(finding => finding.verdict())
}

fn slip_count(performance: Concert) -> Int {
  performance.musicians.sum(player => player.part.slips.size)
}

// Sweeps the whole stage, and makes a face wherever it would reach just one player, who is lost.
fn mend_lone_players(edit performance: Concert) {
  while performance.aim > 0 { performance.sweep(:left) }
  for _ in 0..12 {
    reached = performance.musicians.filter(player => performance.has_eye_of(player))
    if reached is [player] and player.count != performance.bar() {
      performance.express(if player.count < performance.bar() { :nod } else { :glare })
    }

    performance.sweep(:right)
  }
}

test "a conductor who waits for a clear look saves every slip" (piece: Piece, seed: u32) {
  var performance = performance_of(piece, seed)
  while performance.has_beats_left() {
    performance.next_beat()

    // A clear look lasts two beats, so acting on every other beat is enough.
    if performance.beat % 2 == 0 { mend_lone_players(edit performance) }
  }

  expect not verdicts(performance).any(verdict => judging.is_fault(verdict))
  expect verdicts(performance).count(verdict => verdict is :saved) == slip_count(performance)
}

test "a conductor who does nothing saves nothing, and gets solos" (piece: Piece, seed: u32) {
  var performance = performance_of(piece, seed)
  while performance.has_beats_left() { performance.next_beat() }
  expect not verdicts(performance).has(:saved)
  expect verdicts(performance).any(verdict => verdict is :early(_) | :late(_))
}

test "every piece has its full share of slips and cues, and ends on one chord" {
  piece = each(Piece.all)
  for seed in 0..100 {
    performance = performance_of(piece, u32(seed))
    expect slip_count(performance) == piece.slips
    expect performance.musicians.all(player => player.part.cues.size == piece.cues_each)
    expect performance.musicians.all(player => player.part.cues.last() == piece.bars - 2)
  }
}

test "the seed decides the performance" {
  expect performance_of(:overture, 7) == performance_of(:overture, 7)
  expect performance_of(:overture, 7) != performance_of(:overture, 8)
}

expect Piece.all.map(piece => piece.instruments().size) == [8, 12, 18]
