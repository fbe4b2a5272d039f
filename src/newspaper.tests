import random
import ./musician { Entrance }
import ./seating { Instrument }

// Returns the rows below the headlines that aren't blank, on a screen that's tall enough for all.
fn printed(findings: [Finding]) -> List<Text> {
  var session = ui.Session.new((78, 90))
  notice = Review(findings)
  page = session.render((edit provider) => with ui.View = edit provider { draw("Trio", notice) })
  rows = page.text().lines().map(row => copy row.trim()).filter(row => not row.is_empty())
  copy rows[6..]
}

// A saved entrance is one of several in its row, and a solo's remark is left to the critic.
fn entries_in(rows: [Text]) -> List<Text> {
  var entries = List<Text>()
  for row in rows {
    if row.contains(" for bar ") {
      entries.push(row.cut(':').0)
    } else {
      for entry in row.split_text("  ") {
        if not entry.is_blank() { entries.push(entry.trim()) }
      }
    }
  }

  entries
}

// What the page has to say, worked out with no help from judging or review.
fn entries_for(findings: [Finding]) -> List<Text> {
  var saved = List<Text>(), solos = List<Text>(), missed = List<Text>(), unaided = 0
  for finding in findings {
    (name, cue) = (finding.instrument.title, finding.cue)
    match finding.entrance {
      none => missed.push("{name}, due at bar {cue}, is believed to be still counting.")
      some(made) if made.bar == cue and made.nudges == 0 => unaided += 1
      some(made) if made.bar == cue => saved.push("{name} at bar {cue}")
      some(made) => solos.push("{name}, {how_far_out(made, cue)}")
    }
  }

  var entries: List<Text> = ["Entrances saved: {saved.size}"]
  entries.extend(saved)
  entries.push("Solos nobody ordered: {solos.size}")
  entries.extend(solos)
  if missed.size > 0 { entries.push("Never came in: {missed.size}") }
  entries.extend(missed)
  entries.push("Entrances that needed no help: {unaided}")
  entries
}

fn how_far_out(made: Entrance, cue: Int) -> Text {
  gap = (made.bar - cue).abs()
  bars: Text = if gap == 1 { "1 bar" } else { "{gap} bars" }
  if made.bar < cue {
    "{bars} early for bar {cue}" + if made.nudges > 0 { " (you nodded)" } else { "" }
  } else {
    "{bars} late for bar {cue}" + if made.nudges < 0 { " (you glared)" } else { "" }
  }
}

// The Symphony has 54 entrances.
type Entrances = Int where 0 <= it <= 54

test "the page prints every entrance once, under its heading" (seed: u64, count: Entrances) {
  var rng = random.new(seed), findings = List<Finding>()
  share_on_time = rng.float()
  for _ in 0..count {
    cue = 2 + rng.below(41)
    bar = if rng.chance(share_on_time) { cue } else { 1 + rng.below(44) }
    entrance = if rng.chance(0.9) { some(Entrance { bar, nudges: rng.below(5) - 2 }) } else { none }
    findings.push(Finding { instrument: Instrument.all[rng.below(18)], cue, entrance })
  }

  expect entries_in(printed(findings)) == entries_for(findings)
}

test "the page has room for a whole symphony of saves, solos or missed entrances" {
  entrance = each(
    some(Entrance { bar: 42, nudges: 1 }),
    some(Entrance { bar: 1, nudges: 41 }),
    some(Entrance { bar: 44, nudges: -2 }),
    none,
  )
  findings =
    List.filled_by(54, i => Finding { instrument: Instrument.all[i / 3], cue: 42, entrance })
  expect entries_in(printed(findings)) == entries_for(findings)
}

test "the headline, the opinion and the stars agree" {
  (saves, marks, headline, opinion) = each(
    (0, "★☆☆☆☆", "ALL THE RIGHT NOTES", "a deeply personal account"),
    (1, "★★☆☆☆", "EYEBROWS RAISED", "made many faces"),
    (2, "★★★☆☆", "HIGHBROW IN PLACES", "Long stretches"),
    (3, "★★★★☆", "A FACE TO WATCH", "in fine form"),
    (4, "★★★★★", "WHO NEEDS A BATON?", "Not a note was out of place"),
  )
  notice = Review(List.filled_by(4, i => Finding {
    instrument: :oboe,
    cue: 8,
    entrance: Entrance { bar: if i < saves { 8 } else { 7 }, nudges: 1 },
  }))

  var session = ui.Session.new((78, 24))
  page = session.render((edit provider) => with ui.View = edit provider { draw("Trio", notice) })
  expect page.text().contains("Trio  {marks}") and page.text().contains(headline)
  expect page.text().contains(opinion)
}
