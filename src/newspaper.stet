// Lays the review out as a page that scrolls.
import extra/term_ui as ui
import extra/tui { Style }
import ./judging { Finding, Stars }
import ./palette
import ./review { Review }

const column_width = 25

fn star_marks(stars: Stars) -> Text { "★".repeat(stars) + "☆".repeat(5 - stars) }

pub fn draw(title: Str, notice: Review) {
  stars = notice.stars()
  ui.label("T H E   E V E N I N G   S E M I Q U A V E R", style: palette.muted, align: :center)
  ui.separator()
  ui.label(review.headline(stars), style: palette.bright, align: :center)
  ui.label("{title}  {star_marks(stars)}", style: palette.gold, align: :center)
  ui.text(review.opinion(stars), align: :center)
  ui.separator()

  ui.scroll("review", () => ui.column(gap: 1, () => {
    section("Entrances saved", notice.saved, 3, palette.good)
    section("Solos nobody ordered", notice.solos, 1, palette.bad)
    if not notice.missed.is_empty() { section("Never came in", notice.missed, 1, palette.bad) }
    ui.label("Entrances that needed no help: {notice.unaided.size}", style: palette.muted)
  }))
}

fn section(heading: Str, findings: [Finding], per_row: Int, style: Style) {
  ui.column(() => {
    ui.label("{heading}: {findings.size}", style: style)
    for row in review.describe_all(findings).chunks(per_row) {
      ui.text(row.map(line => line.pad_end(column_width)).join("").trim_end())
    }
  })
}
