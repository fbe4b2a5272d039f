import ./maestro

fn App.tick_to_review(edit self) {
  :on_stage(current) = edit @scene else panic("no concert is under way")
  current.set_visible(true, 0s)
  while @scene is :on_stage(_) { @tick(0s) }
}

// A gala is only known to be winnable from its rehearsal, so the two mustn't differ by a key.
test "the maestro whom I watch conducts just as in rehearsal" (piece: Piece, seed: u64) {
  var state = App { ..App.new(seed), selected: Int(piece), wants_gala: true }
  state.begin_concert()
  state.tick_to_review()
  state.play_again(:maestro)

  :on_stage(opening) = copy state.scene else panic("the maestro didn't begin")
  state.tick_to_review()
  :reviewed(given, notice) = state.scene else panic("there's no review")
  expect given.concert == maestro.rehearse(opening.concert) and notice.stars() == 5
}
