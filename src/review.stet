// What the critic writes once the concert is over.
import ./judging { Finding, Stars }
import ./seating { Instrument }

// Each list is in the order of the score.
pub data Review {
  saved: List<Finding>,
  solos: List<Finding>,
  missed: List<Finding>,
  unaided: List<Finding>,
}

pub fn Review.new(findings: [Finding]) -> Review {
  // **Each entrance is under one heading, which is the right one.**
  claim result.saved.size + result.solos.size + result.missed.size + result.unaided.size
    == findings.size
  claim every finding in findings {
    is_on_time = finding.entrance?.bar == some(finding.cue)
    (result.saved.has(finding) or result.unaided.has(finding)) == is_on_time
      and result.saved.has(finding) == (is_on_time and finding.entrance?.nudges != some(0))
      and result.solos.has(finding) == (finding.entrance is not none and not is_on_time)
      and result.missed.has(finding) == (finding.entrance is none)
  }

  var review = Review { saved: [], solos: [], missed: [], unaided: [] }
  for finding in findings {
    match finding.verdict() {
      :saved => review.saved.push(finding)
      :early(_) | :late(_) => review.solos.push(finding)
      :missed => review.missed.push(finding)
      :unaided => review.unaided.push(finding)
    }
  }

  review
}

pub fn Review.stars(self) -> Stars { judging.stars(@saved.size, @solos.size + @missed.size) }

pub table headline(stars: Stars) -> Str {
  5    => "WHO NEEDS A BATON?"
  4    => "A FACE TO WATCH"
  3    => "HIGHBROW IN PLACES"
  2    => "EYEBROWS RAISED, MOSTLY IN THE AUDIENCE"
  else => "ALL THE RIGHT NOTES, AT ASSORTED TIMES"
}

pub table opinion(stars: Stars) -> Str {
  5    => "Not a note was out of place. If the baton turns up, let nobody mention it."
  4    => "The forehead was in fine form, and the composer would have known the piece."
  3    => "Long stretches were played by everyone at once, and to good effect."
  2    => "The conductor made many faces. So, before long, did the rest of us."
  else => "Each musician gave a deeply personal account of what bar it was."
}

table solo_on(instrument: Instrument) -> Str {
  :triangle => "one ting, heard by all"
  :horn     => "a hunt, with no fox"
  :trumpet  => "a fanfare for nobody"
  :trombone => "a long slide into regret"
  :tuba     => "a ferry leaving port"
  :cymbals  => "row F is awake now"
  :celesta  => "an ice cream van"
  :piccolo  => "dogs gathered outside"
  :flute    => "a bird in the building"
  :oboe     => "a duck with a grievance"
  :clarinet => "sudden, unwanted jazz"
  :bassoon  => "a sofa being moved"
  :gong     => "several left for dinner"
  :harp     => "a dream sequence"
  :violin   => "the concerto, at last"
  :viola    => "audible, for once"
  :cello    => "a swan in difficulties"
  :bass     => "a shark, approaching"
}

// Returns the entrance's line in the review.
pub fn describe(finding: Finding) -> Text {
  name = finding.instrument.title
  match finding.verdict() {
    :saved | :unaided => "{name} at bar {finding.cue}"
    :early(bars) => describe_solo(finding, bars, "early", "nodded")
    :late(bars) => describe_solo(finding, bars, "late", "glared")
    :missed => "{name}, due at bar {finding.cue}, is believed to be still counting."
  }
}

fn describe_solo(finding: Finding, bars: Int, side: Str, cause: Str) -> Text {
  timing = "{bars.with_noun("bar", "bars")} {side} for bar {finding.cue}"
  blame: Text = if finding.was_misled() { " (you {cause})" } else { "" }
  "{finding.instrument.title}, {timing}{blame}: {solo_on(finding.instrument)}."
}
