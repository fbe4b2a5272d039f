// Lays the review out as a page that scrolls.
import extra/term_ui as ui
import extra/tui { Style }
import ./judging { Finding, Stars }
import ./palette
import ./review { Review }

pub fn star_marks(stars: Stars) -> Text { "★".repeat(stars) + "☆".repeat(5 - stars) }

pub fn show(title: Str, notice: Review) {
  stars = notice.stars()
  ui.label("T H E   E V E N I N G   S E M I Q U A V E R", style: palette.muted, align: :center)
  ui.separator()
  ui.label(review.headline(stars), style: palette.bright, align: :center)
  ui.label("{title}  {star_marks(stars)}", style: palette.gold, align: :center)
  ui.text(review.opinion(stars), align: :center)
  ui.separator()

  ui.scroll("review", () => ui.column(gap: 1, () => {
    section("Entrances saved", notice.saved, ", ", palette.good)
    section("Solos nobody ordered", notice.solos, "\n", palette.bad)
    if not notice.missed.is_empty() { section("Never came in", notice.missed, "\n", palette.bad) }
    ui.label("Entrances that needed no help: {notice.unaided.size}", style: palette.muted)
  }))
}

fn section(heading: Str, findings: [Finding], separator: Str, style: Style) {
  ui.column(() => {
    ui.label("{heading}: {findings.size}", style: style)
    if not findings.is_empty() { ui.text(review.describe_all(findings).join(separator)) }
  })
}
