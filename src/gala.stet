// Writes a gala: a performance by a temperamental orchestra, which the maestro has won in
// rehearsal.
import random { Rng }
import ./concert { Concert }
import ./maestro
import ./musician { Part }
import ./pieces { Piece, Rest }

// Drafts are drawn until one has all that a gala needs. The slowest check comes last.
pub fn write_performance(piece: Piece, edit rng: Rng) -> Concert {
  // **Every gala can be won.**
  claim maestro.gets_five_stars(result)
  claim slips_enough(result, piece.gala_slips)

  loop {
    var parts = pieces.write_parts(piece, edit rng)
    cast(edit parts, piece.temperaments_each, edit rng)
    pieces.add_slips(edit parts, piece.gala_slips, edit rng, bars_for_slip)
    if not has_dilemma(parts) { continue }

    draft = Concert.new(piece.bars, parts)
    if slips_enough(draft, piece.gala_slips) and maestro.gets_five_stars(draft) { return draft }
  }
}

// Gives each temperament to this many players.
fn cast(edit parts: List<Part>, count: Size, edit rng: Rng) {
  for _ in 0..count {
    keen = choose(parts, edit rng, part => {
      part.temperament is none
        and parts.any(other => shares_line(part, other) and not other.is_keen())
    })

    parts[keen].temperament = :keen
  }

  for _ in 0..count {
    copycat = choose(parts, edit rng, part => {
      part.temperament is none
        and not parts.any(other => other.leader() == part.instrument)
        and parts.any(other => can_lead(other, part))
    })

    leader = choose(parts, edit rng, other => can_lead(other, parts[copycat]))
    parts[copycat].temperament = :copycat(parts[leader].instrument)
  }

  for _ in 0..count {
    shy = choose(parts, edit rng, part => part.temperament is none)
    parts[shy].temperament = :shy
  }
}

// Returns the position of a random part that suits.
fn choose(parts: [Part], edit rng: Rng, suits: fn(Part) -> Bool) -> Size {
  var suitable = List<Size>()
  for place, part in parts {
    if suits(part) { suitable.push(place) }
  }

  rng.choice(suitable) else panic("every piece has enough players for its temperaments")
}

fn shares_line(part: Part, other: Part) -> Bool {
  part.instrument != other.instrument and part.instrument.line == other.instrument.line
}

fn can_lead(leader: Part, copycat: Part) -> Bool {
  leader.instrument != copycat.instrument
    and (leader.instrument.line - copycat.instrument.line).abs() <= 1
    and leader.leader() is none
}

// A slip needn't leave a clear look, but it does leave the rest of its bar and a whole one more.
fn bars_for_slip(parts: [Part], rest: Rest) -> List<Int> {
  if parts[rest.player].leader() is not none { return [] }
  var bars = List<Int>()
  for bar in rest.first_bar + 1..rest.earliest_entrance - 1 { bars.push(bar) }
  bars
}

// Whether somebody slips before their first entrance, on the line of a keen player who is counting
// right until after it. Any face that mends that slip in time puts the keen player wrong. A later
// rest wouldn't be so sure, since earlier mistakes can move it.
fn has_dilemma(parts: [Part]) -> Bool {
  parts.any(part => {
    cue = part.cues[0]
    slips_by(part, cue) and parts.any(keen => {
      keen.is_keen() and shares_line(part, keen) and keen.cues[0] > cue and not slips_by(keen, cue)
    })
  })
}

fn slips_by(part: Part, bar: Int) -> Bool { part.slips.any((slip_bar, _) => slip_bar <= bar) }

// Whether this many slips are made if I do nothing, of which at least one is copied.
fn slips_enough(take performance: Concert, wanted: Size) -> Bool {
  var made = 0, is_any_copied = false
  while performance.has_beats_left() {
    performance.next_beat()
    if performance.beat % concert.beats_per_bar != 0 { continue }
    for player in performance.musicians {
      if player.slip_this_bar is none { continue }
      made += 1
      if player.part.leader() is not none { is_any_copied = true }
    }
  }

  made >= wanted and is_any_copied
}
