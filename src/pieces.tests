import ./helpers { is_fault, look_at, play_to_end }
import ./judging { Verdict }
import ./musician { Musician }

fn performance_of(piece: Piece, seed: u64) -> Concert {
  var rng = random.new(seed)
  piece.write_performance(edit rng)
}

fn verdicts(performance: Concert) -> List<Verdict> {
  judging.findings(performance.musicians).map(finding => finding.verdict())
}

fn slip_count(performance: Concert) -> Int {
  performance.musicians.sum(player => player.part.slips.size)
}

// Sweeps the whole stage, and makes a face wherever it would reach just one player, who is lost.
fn mend_lone_players(edit performance: Concert) {
  for aim in 0..=11 {
    look_at(edit performance, aim)
    reached = performance.musicians.filter(player => performance.has_eye_of(player))
    if reached is [player] and player.count != performance.bar() {
      performance.express(if player.count < performance.bar() { :nod } else { :glare })
    }
  }
}

test "a conductor who waits for a clear look saves every slip" (piece: Piece, seed: u64) {
  var performance = performance_of(piece, seed)
  while performance.has_beats_left() {
    performance.next_beat()

    // A clear look lasts two beats, so acting on every other beat is enough.
    if performance.beat % 2 == 0 { mend_lone_players(edit performance) }
  }

  expect not verdicts(performance).any(verdict => is_fault(verdict))
  expect verdicts(performance).count(verdict => verdict is :saved) == slip_count(performance)
}

// Returns the aims from which an expression would reach this player and nobody else. It supposes
// that the others are all counting, since one who is far out may be at any time.
fn lone_aims(performance: Concert, target: Musician, beat: Int) -> List<Int> {
  var aims = List<Int>()
  for aim in 0..=11 {
    seen = performance.musicians.filter(player => {
      player.part.instrument.line - aim is 0 | 1 and not player.part.is_ducking(beat)
    })

    if seen == [target] { aims.push(aim) }
  }

  aims
}

test "each slip has a rest to itself, a bar to be noticed, and then two clear beats" (
  piece: Piece,
  seed: u64,
) {
  performance = performance_of(piece, seed)
  for player in performance.musicians {
    cues = player.part.cues
    for bar, _ in player.part.slips {
      cue = cues.first_where(later => later > bar) else panic("a slip follows the last cue")
      silent_from = (cues.last_where(earlier => earlier <= bar) else -2) + 3
      expect bar > silent_from
      expect player.part.slips.count((other, _) => silent_from <= other <= cue) == 1

      // One who has skipped comes in as the bar before the cue begins.
      var has_look = false
      for beat in 4 * bar..4 * (cue - 2) - 1 {
        next = lone_aims(performance, player, beat + 1)
        if lone_aims(performance, player, beat).any(aim => next.has(aim)) { has_look = true }
      }

      expect has_look
    }
  }
}

// Plays on from a slip with no conducting. Returns whether, once the slip's bar is over, this
// player is still counting for two beats of one lone aim, before the true bar reaches their cue.
fn gets_clear_look(take performance: Concert, place: Size) -> Bool {
  slip_bar = performance.bar()
  made = performance.musicians[place].entrances.size
  cue = performance.musicians[place].next_cue() else return false
  var previous = List<Int>()
  while performance.bar() < cue and performance.musicians[place].entrances.size == made {
    if performance.bar() > slip_bar {
      aims = lone_aims(performance, performance.musicians[place], performance.beat)
      if aims.any(aim => previous.has(aim)) { return true }
      previous = aims
    }

    performance.next_beat()
  }

  false
}

test "each slip can be caught, however many earlier ones I let go" (piece: Piece, seed: u64) {
  diligence = [0.0, 0.05, 0.3][seed % 3]
  var performance = performance_of(piece, seed), rng = random.new(seed), slips_seen = 0
  while performance.has_beats_left() {
    performance.next_beat()
    for place, player in performance.musicians {
      if performance.beat % 4 != 0 or not player.part.slips.has(performance.bar()) { continue }
      slips_seen += 1
      if player.slip_this_bar is none {
        // Only someone who came in two bars late can still be playing, and so be spared the slip.
        expect player.is_playing() and player.count == performance.bar() - 2
      } else {
        expect player.is_counting() and gets_clear_look(performance, place)
      }
    }

    if rng.chance(diligence) { mend_lone_players(edit performance) }
  }

  expect slips_seen == slip_count(performance)
}

test "a player who is ahead from earlier skips doesn't skip straight into a solo" {
  var performance = performance_of(:symphony, 60)
  while performance.has_beats_left() {
    performance.next_beat()
    expect not performance.musicians.any(player => {
      player.slip_this_bar is some(:skip) and player.is_playing()
    })
  }
}

test "no seat is taken twice, and nobody is due in while still playing" (piece: Piece, seed: u64) {
  players = performance_of(piece, seed).musicians
  expect Set.of(players.map(player => player.part.instrument)).size == players.size
  for player in players {
    cues = player.part.cues
    for i in 1..cues.size { expect cues[i] >= cues[i - 1] + 3 }
  }
}

test "players skip numbers and repeat them" {
  slips =
    performance_of(each(Piece.all), 1).musicians.flat_map(player => player.part.slips.values())
  expect slips.has(:skip) and slips.has(:repeat)
}

test "a conductor who does nothing saves nothing, and gets solos" (piece: Piece, seed: u64) {
  var performance = performance_of(piece, seed)
  play_to_end(edit performance)
  expect not verdicts(performance).has(:saved)
  expect verdicts(performance).any(verdict => verdict is :early(_) | :late(_))
}

test "every piece has its full share of slips and cues, and ends on one chord" {
  piece = each(Piece.all)
  for seed in 0..100 {
    performance = performance_of(piece, u64(seed))
    expect slip_count(performance) == piece.slips
    expect performance.musicians.all(player => player.part.cues.size == piece.cues_each)
    expect performance.musicians.all(player => player.part.cues.last() == piece.bars - 2)
  }
}

test "the seed decides the performance" {
  expect performance_of(:overture, 7) == performance_of(:overture, 7)
  expect performance_of(:overture, 7) != performance_of(:overture, 8)
}

expect Piece.all.map(piece => piece.instruments().size) == [8, 12, 18]
