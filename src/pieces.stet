// The pieces on offer. Each performance has its own cues and slips, which are drawn from a seed.
import random { Rng }
import ./concert { Concert }
import ./musician { Part, Slip, phrase_bars }
import ./seating { Aim, Instrument }

// `cues_each` includes the final chord, in which everybody plays. A gala has at least
// `gala_slips`, and gives each temperament to `temperaments_each` players.
pub table Piece | title: Str | tempo: Str | beat: Duration | bars: Int | cues_each: Int
    | slips: Size | gala_slips: Size | temperaments_each: Size {
  serenade | "Serenade for Eight Worriers"    | "Andante"  | 750ms | 24 | 2 | 7  | 6  | 1
  overture | "Overture to a Misunderstanding" | "Moderato" | 650ms | 34 | 3 | 14 | 12 | 2
  symphony | "The Uncountable Symphony"       | "Allegro"  | 520ms | 44 | 3 | 26 | 20 | 3
}

pub fn Piece.instruments(self) -> List<Instrument> {
  match self {
    :serenade => [:horn, :trumpet, :tuba, :flute, :oboe, :bassoon, :violin, :cello]
    :overture => Instrument.all.filter(instrument => 2 <= instrument.line <= 10)
    :symphony => copy Instrument.all
  }
}

const first_cue = 2

// A player who has slipped can be caught alone for at least this many beats in a row.
const clear_look_beats = 2

pub fn Piece.write_performance(self, edit rng: Rng) -> Concert {
  var parts = write_parts(self, edit rng)
  add_slips(edit parts, @slips, edit rng, fair_bars)
  Concert.new(@bars, parts)
}

// The players take turns in a random order, spread evenly so that someone is always playing.
pub fn write_parts(piece: Piece, edit rng: Rng) -> List<Part> {
  var order = piece.instruments()
  rng.shuffle(edit order)
  final_chord = piece.bars - phrase_bars + 1
  turns = order.size * (piece.cues_each - 1)
  span = final_chord - phrase_bars - first_cue

  var parts = List<Part>()
  for place, instrument in order {
    var cues = List<Int>()
    for round in 0..piece.cues_each - 1 {
      cues.push(first_cue + (round * order.size + place) * span / turns)
    }

    cues.push(final_chord)
    duck_offset = rng.below(instrument.row.beats_up + instrument.row.beats_down)
    parts.push(Part { instrument, cues, duck_offset })
  }

  parts
}

// The silence before one of a player's cues. `player` is a position in the list of parts.
// `earliest_entrance` is the bar in which they'd come in after a skip in every rest so far.
pub data Rest { player: Size, first_bar: Int, earliest_entrance: Int }

fn rests_in(parts: [Part]) -> List<Rest> {
  var rests = List<Rest>()
  for player, part in parts {
    var first_bar = 1
    for earlier_rests, cue in part.cues {
      rests.push(Rest { player, first_bar, earliest_entrance: cue - earlier_rests - 1 })
      first_bar = cue + phrase_bars
    }
  }

  rests
}

// A rest gets one slip at most, in one of the bars that `bars_for` allows.
pub fn add_slips(
  edit parts: List<Part>,
  wanted: Size,
  edit rng: Rng,
  bars_for: fn([Part], Rest) -> List<Int>,
) {
  var rests = rests_in(parts), added = 0
  rng.shuffle(edit rests)
  for rest in rests {
    if added == wanted { return }
    bar = rng.choice(bars_for(parts, rest)) else continue
    parts[rest.player].slips[bar] = if rng.chance(0.5) { Slip.skip } else { Slip.repeat }
    added += 1
  }
}

// Returns the bars of this rest in which a slip could be mended. The conductor gets the rest of the
// slip's bar to notice it, and has to act before the player could come in.
fn fair_bars(parts: [Part], rest: Rest) -> List<Int> {
  too_late = concert.first_beat_of(rest.earliest_entrance)
  var bars = List<Int>()
  for bar in rest.first_bar + 1..rest.earliest_entrance {
    if has_clear_look(parts, parts[rest.player], concert.first_beat_of(bar + 1), too_late) {
      bars.push(bar)
    }
  }

  bars
}

fn has_clear_look(parts: [Part], target: Part, first_beat: Size, end_beat: Size) -> Bool {
  for aim in seating.aims_at(target.instrument.line) {
    var streak = 0
    for beat in first_beat..end_beat {
      streak = if is_alone_in_gaze(parts, target, aim, beat) { streak + 1 } else { 0 }
      if streak == clear_look_beats { return true }
    }
  }

  false
}

// This counts on ducking alone, since the others may not be playing when they should.
fn is_alone_in_gaze(parts: [Part], target: Part, aim: Aim, beat: Size) -> Bool {
  parts.all(part => {
    is_seen = seating.is_in_gaze(part.instrument.line, aim) and not part.is_ducking(beat)
    is_seen == (part.instrument == target.instrument)
  })
}
