import ./helpers { Press, is_fault, look_at, maestro_presses }
import ./judging
import ./musician { Musician }
import ./seating { Instrument }

fn gala_of(piece: Piece, seed: u64) -> Concert {
  var rng = random.new(seed)
  write_performance(piece, edit rng)
}

test "a gala has its piece's players and length, and its share of each temperament" (seed: u64) {
  (piece, bars, share) =
    each((Piece.serenade, 24, 1), (Piece.overture, 34, 2), (Piece.symphony, 44, 3))
  performance = gala_of(piece, seed)
  parts = performance.musicians.map(player => player.part)
  expect performance.last_bar == bars and performance.beat == 0
  expect parts.size == piece.instruments().size
  expect Set.of(parts.map(part => part.instrument)) == Set.of(piece.instruments())
  expect parts.count(part => part.temperament is some(:keen)) == share
  expect parts.count(part => part.temperament is some(:shy)) == share
  expect parts.count(part => part.temperament is some(:copycat(_))) == share

  for part in parts {
    line = part.instrument.line
    if part.temperament is some(:keen) {
      expect parts.any(
        other => other.instrument.line == line and other.temperament is not some(:keen)
      )
    }

    if part.temperament is some(:copycat(instrument)) {
      leader = parts.first_where(other => other.instrument == instrument) else panic("no leader")
      expect instrument.line - line is -1..=1 and leader.temperament is not some(:copycat(_))
      expect part.slips.is_empty()
    }
  }
}

// A slip shows as a count that doesn't move by one at a barline.
test "if I do nothing, a gala has its slips, one is copied, and there are solos" (seed: u64) {
  (piece, least) = each((Piece.serenade, 6), (Piece.overture, 12), (Piece.symphony, 20))
  var performance = gala_of(piece, seed), slipped = List<Musician>()
  while performance.has_beats_left() {
    before = performance.musicians.map(player => player.count)
    performance.next_beat()
    for i, player in performance.musicians {
      if performance.beat % 4 == 0 and player.count != before[i] + 1 { slipped.push(player) }
    }
  }

  expect slipped.size >= least
  expect slipped.any(player => player.part.temperament is some(:copycat(_)))
  expect judging.findings(performance.musicians).any(found => is_fault(found.verdict()))
}

// Plays on from a slip until that player comes in. Returns whether they could be reached, but only
// ever together with a keen player whose count was right.
fn is_only_reached_with_keen(take performance: Concert, place: Size) -> Bool {
  made = performance.musicians[place].entrances.size
  var is_reached = false
  while performance.musicians[place].entrances.size == made and performance.has_beats_left() {
    for aim in 0..=11 {
      look_at(edit performance, aim)
      if performance.has_eye_of(performance.musicians[place]) {
        is_reached = true
        if not performance.musicians.any(other => {
          other.part.temperament is some(:keen)
            and performance.has_eye_of(other)
            and other.count == performance.bar()
        }) {
          return false
        }
      }
    }

    // A count that's behind can't be mended once its cue has gone by.
    performance.next_beat()
    if performance.bar() > performance.musicians[place].part.cues[made] { break }
  }

  is_reached
}

test "some slip can only be mended by putting a keen player wrong" (piece: Piece, seed: u64) {
  var performance = gala_of(piece, seed), dilemmas = 0
  while performance.has_beats_left() {
    performance.next_beat()
    for place, player in performance.musicians {
      is_new =
        performance.beat % 4 == 0 and player.slip_this_bar is not none and player.is_counting()
      if is_new and is_only_reached_with_keen(performance, place) { dilemmas += 1 }
    }
  }

  expect dilemmas >= 1
}

fn faces_until(performance: Concert, last_beat: Size) -> List<Press> {
  maestro_presses(performance, last_beat).filter(press => press.move is :express(_))
}

test "until the beat after a slip, the maestro's faces are as if it weren't written" (
  piece: Piece,
  seed: u64,
  choice: u8,
) {
  performance = gala_of(piece, seed)
  bars = performance.musicians.flat_map(player => player.part.slips.keys())
  bar = bars[choice % bars.size]
  var parts = performance.musicians.map(player => player.part)
  for edit part in parts { part.slips.retain((slip_bar, _) => slip_bar < bar) }
  beat = 4 * (bar - 1)
  expect faces_until(performance, beat) == faces_until(Concert.new(piece.bars, parts), beat)
}

test "the seed decides the gala, and who has each temperament" {
  expect gala_of(:overture, 7) == gala_of(:overture, 7)
  var cast_as = Set<(Text, Instrument)>()
  for seed in 0..60 {
    for player in gala_of(:serenade, u64(seed)).musicians {
      role = match player.part.temperament else continue {
        :keen => "keen"
        :shy => "shy"
        :copycat(_) => "copycat"
      }

      cast_as.add((role, player.part.instrument))
    }
  }

  // Only four of the Serenade's eight share a line.
  expect ["keen", "shy", "copycat"].map(role => cast_as.count(cast => cast.0 == role)) == [4, 8, 8]
}
