// How each entrance compares with the true bar, and what that's worth in stars.
import ./musician { Entrance, Musician }
import ./seating { Instrument }

// `unaided` is on the true bar with no help. `missed` is an entrance that hasn't been made.
pub type Verdict = saved | unaided | early(bars: Int) | late(bars: Int) | missed

pub fn judge(cue: Int, entrance: Entrance?) -> Verdict {
  // Nobody who came in on the true bar is blamed, and nobody else is let off.
  claim (result is :saved | :unaided) == (entrance is some(made) and made.bar == cue)

  // Nods and glares that cancel out have saved nothing.
  claim (result is :saved) == (entrance is some(made) and made.bar == cue and made.nudges != 0)
  claim (result is :missed) == (entrance is none)
  claim if result is :early(bars) { bars > 0 and entrance?.bar == some(cue - bars) }
  claim if result is :late(bars) { bars > 0 and entrance?.bar == some(cue + bars) }

  made = entrance else return :missed
  if made.bar < cue { return :early(cue - made.bar) }
  if made.bar > cue { return :late(made.bar - cue) }
  if made.nudges == 0 { :unaided } else { :saved }
}

// What became of one written entrance.
pub data Finding { instrument: Instrument, cue: Int, entrance: Entrance? }

pub fn Finding.verdict(self) -> Verdict { judge(@cue, @entrance) }

// Whether the conductor pushed the player in the direction that they went wrong.
pub fn Finding.was_misled(self) -> Bool {
  // **I'm only blamed for a solo, and only if my nods or glares pushed the player that way.**
  claim result == match @verdict() {
    :early(_) => @entrance is some(made) and made.nudges >= 1
    :late(_) => @entrance is some(made) and made.nudges <= -1
    :saved | :unaided | :missed => false
  }

  made = @entrance else return false
  (made.bar < @cue and made.nudges > 0) or (made.bar > @cue and made.nudges < 0)
}

fn findings_for(player: Musician) -> List<Finding> {
  claim result.size == player.part.cues.size
  claim every i, cue in player.part.cues {
    result[i]
      == Finding { instrument: player.part.instrument, cue, entrance: player.entrances.get(i) }
  }

  var found = List<Finding>()
  for i, cue in player.part.cues {
    found.push(Finding {
      instrument: player.part.instrument,
      cue,
      entrance: player.entrances.get(i),
    })
  }

  found
}

// Returns the findings in the order of the score.
pub fn findings(musicians: [Musician]) -> List<Finding> {
  // **Every written entrance is there, and nothing more.**
  claim result.size == musicians.sum(player => player.part.cues.size)
  claim every player in musicians {
    every i, cue in player.part.cues {
      result.has(Finding {
        instrument: player.part.instrument,
        cue,
        entrance: player.entrances.get(i),
      })
    }
  }

  claim every i in 1..result.size { result[i - 1].cue <= result[i].cue }

  musicians.flat_map(player => findings_for(player)).sorted_by(finding => finding.cue)
}

pub type Stars = Int where 1 <= it <= 5

// Entrances that needed no help don't count, or a conductor could do well by sleeping.
pub fn stars(saves: Size, faults: Size) -> Stars {
  claim (result == 5) == (faults == 0)

  // Short of five, there's one more star for each whole quarter that was saved.
  claim if faults > 0 {
    (result - 1) * (saves + faults) <= 4 * saves < result * (saves + faults)
  }

  if faults == 0 { 5 } else { 1 + 4 * saves / (saves + faults) }
}

// **More saves, or fewer faults, never cost me a star.**
pub proof fn doing_better_never_scores_worse(
  saves: Size,
  faults: Size,
  more_saves: Size,
  fewer_faults: Size,
) {
  require more_saves >= saves and fewer_faults <= faults

  claim stars(more_saves, fewer_faults) >= stars(saves, faults)
}
