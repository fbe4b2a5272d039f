// What the critic writes once the concert is over.
import ./judging { Finding, Stars }
import ./seating { Instrument }

// Each list is in the order of the score.
pub data Review {
  saved: List<Finding>,
  solos: List<Finding>,
  missed: List<Finding>,
  unaided: List<Finding>,
}

pub fn Review.new(findings: [Finding]) -> Review {
  // **Each entrance is under one heading, which is the right one.**
  claim result.saved.size + result.solos.size + result.missed.size + result.unaided.size
    == findings.size
  claim every finding in findings {
    is_on_time = finding.entrance?.bar == some(finding.cue)
    (result.saved.has(finding) or result.unaided.has(finding)) == is_on_time
      and result.saved.has(finding) == (is_on_time and finding.entrance?.nudges != some(0))
      and result.solos.has(finding) == (finding.entrance is not none and not is_on_time)
      and result.missed.has(finding) == (finding.entrance is none)
  }

  // Each list keeps the order, and holds nothing else.
  claim result.saved == findings.filter(finding => finding.verdict() is :saved)
  claim result.solos == findings.filter(finding => finding.verdict() is :early(_) | :late(_))
  claim result.missed == findings.filter(finding => finding.verdict() is :missed)
  claim result.unaided == findings.filter(finding => finding.verdict() is :unaided)

  var review = Review { saved: [], solos: [], missed: [], unaided: [] }
  for finding in findings {
    match finding.verdict() {
      :saved => review.saved.push(finding)
      :early(_) | :late(_) => review.solos.push(finding)
      :missed => review.missed.push(finding)
      :unaided => review.unaided.push(finding)
    }
  }

  review
}

pub fn Review.stars(self) -> Stars {
  claim (result == 5) == (@solos.is_empty() and @missed.is_empty())

  // A missed entrance counts as a solo does, and one that needed no help doesn't count.
  claim result == judging.stars(@saved.size, @solos.size + @missed.size)

  judging.stars(@saved.size, @solos.size + @missed.size)
}

pub table headline(stars: Stars) -> Str {
  5    => "WHO NEEDS A BATON?"
  4    => "A FACE TO WATCH"
  3    => "HIGHBROW IN PLACES"
  2    => "EYEBROWS RAISED, MOSTLY IN THE AUDIENCE"
  else => "ALL THE RIGHT NOTES, AT ASSORTED TIMES"
}

pub table opinion(stars: Stars) -> Str {
  5    => "Not a note was out of place. If the baton turns up, let nobody mention it."
  4    => "The forehead was in fine form, and the composer would have known the piece."
  3    => "Long stretches were played by everyone at once, and to good effect."
  2    => "The conductor made many faces. So, before long, did the rest of us."
  else => "Each musician gave a deeply personal account of what bar it was."
}

// What a player's first solo sounded like, and the second.
table remarks_on(instrument: Instrument) -> [Str; 2] {
  :triangle => ["one ting, heard by all", "dinner was not served"]
  :horn     => ["a hunt, with no fox", "still no fox"]
  :trumpet  => ["a fanfare for nobody", "nobody arrived again"]
  :trombone => ["a long slide into regret", "the slide back"]
  :tuba     => ["a ferry leaving port", "the ferry's return"]
  :cymbals  => ["row F is awake now", "so is the next street"]
  :celesta  => ["an ice cream van", "a queue formed"]
  :piccolo  => ["dogs gathered outside", "the dogs got in"]
  :flute    => ["a bird in the building", "it is nesting"]
  :oboe     => ["a duck with a grievance", "the duck appealed"]
  :clarinet => ["sudden, unwanted jazz", "the jazz is spreading"]
  :bassoon  => ["a sofa being moved", "the sofa, moved back"]
  :gong     => ["several left for dinner", "and for dessert"]
  :harp     => ["a dream sequence", "we did not wake"]
  :violin   => ["the concerto, at last", "its cadenza"]
  :viola    => ["audible, for once", "getting a taste for it"]
  :cello    => ["a swan in difficulties", "no hope for the swan"]
  :bass     => ["a shark, approaching", "the shark, closer"]
}

const remark_on_more = "by now a tradition"

// Returns a line for each finding, in the same order.
pub fn describe_all(findings: [Finding]) -> List<Text> {
  claim result.size == findings.size

  List.filled_by(findings.size, i => {
    instrument = findings[i].instrument
    earlier = findings[..i].count(other => other.instrument == instrument)
    describe(findings[i], remarks_on(instrument).get(earlier) else remark_on_more)
  })
}

// `remark` is used only for a solo.
fn describe(finding: Finding, remark: Str) -> Text {
  name = finding.instrument.title
  match finding.verdict() {
    :saved | :unaided => "{name} at bar {finding.cue}"
    :early(bars) => "{name}, {timing(finding, bars, "early", "nodded")}: {remark}."
    :late(bars) => "{name}, {timing(finding, bars, "late", "glared")}: {remark}."
    :missed => "{name}, due at bar {finding.cue}, is believed to be still counting."
  }
}

fn timing(finding: Finding, bars: Int, side: Str, cause: Str) -> Text {
  blame: Text = if finding.was_misled() { " (you {cause})" } else { "" }
  "{bars.with_noun("bar", "bars")} {side} for bar {finding.cue}{blame}"
}
