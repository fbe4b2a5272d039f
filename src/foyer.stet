// The opening page: how to read the stage, and the choice of pieces and of a gala.
import extra/term_ui as ui
import extra/tui { Run, Style }
import ./palette
import ./podium
import ./pieces { Piece }
import ./seating

// Returns the position in `Piece.all` that's selected now.
pub fn draw(selected: Size, is_gala: Bool) -> Size {
  ui.label("C O N D U C T I N G   B Y   E Y E B R O W", style: palette.gold, align: :center)
  ui.spacer()
  ui.canvas(height: :fixed(5), (edit frame) => {
    palette.fill(edit frame)
    podium.draw_face(edit frame, frame.columns / 2, 0, seating.straight_ahead, none)
  })

  ui.label("The baton is lost. Keep every bubble on the true bar, by face alone.", align: :center)
  ui.spacer()

  legend("(12)+1", palette.ahead, "skipped a number. Glare (↓ or g) to hold the count back.")
  legend("(10)-1", palette.behind, "repeated a number. Nod (↑ or n) to advance it.")
  legend("[at 16]", palette.plain, "comes in on counting to 16, whatever bar it really is.")
  legend(">(o_o)<", palette.gold, "is in your gaze (← → or a d). ALL of these think you mean them.")
  legend("_,,,_", palette.plain, "has ducked, and sees nothing. (._.) is about to.")
  if is_gala { explain_temperaments() }
  ui.spacer()

  ui.label(kinds(is_gala), style: palette.gold, align: :center)
  chosen = ui.list("pieces", Piece.all.size, selected, height: :fixed(3), i => {
    ui.label(billing(Piece.all[i], i == selected), align: :center)
  })

  ui.spacer()
  chosen
}

fn explain_temperaments() {
  legend("keen", palette.tag, "never ducks, and shares a line of sight with someone who does.")
  legend("shy", palette.tag, "heeds a glare, then hides for four beats. Nods don't scare them.")
  legend("=Oboe", palette.tag, "is a copycat: makes Oboe's slip a bar later, unless it's mended.")
}

table kinds(is_gala: Bool) -> Str {
  false => "(●) Ordinary concert    ( ) Gala"
  true  => "( ) Ordinary concert    (●) Gala"
}

fn legend(sample: Str, style: Style, meaning: Str) {
  ui.styled_text(
    runs: [
      Run { text: " ".repeat(10 - sample.char_count()) },
      Run { text: sample, style },
      Run { text: "  {meaning}" },
    ],
    wraps: false,
  )
}

fn billing(piece: Piece, is_selected: Bool) -> Text {
  mark = if is_selected { ">" } else { " " }
  players = "{piece.instruments().size}".pad_start(2)
  "{mark} {piece.title.pad_end(32)} {players} players   {piece.tempo.pad_end(8)}"
}
