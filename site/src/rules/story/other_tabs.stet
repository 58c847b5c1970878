// Following what another tab has saved.
part of story

// Takes up what another tab has saved, without leaving his place on the road.
pub fn Story.take_up(edit self, saved: Life) {
  require saved.is_level_with(@life)
  claim @life == saved and stands_still(old self, self)

  // The news of his latest step would no longer be true of the cord.
  if saved.tied != @life.tied and edit @cord_out is some(:tying(tying)) { tying.latest = none }
  @life = saved
}

// Another tab has moved the story on. It shouldn't take a cord out of the same runner's hands.
pub fn Story.keep_cord_out(edit self, earlier: Story) {
  claim @life == old @life and stands_still(old self, self)

  is_same_runner =
    @life.generation() == earlier.life.generation() and @life.errand >= earlier.life.errand
  if not is_same_runner { return }
  match earlier.cord_out {
    some(:tying(_)) => @take_out_own_cord()
    some(:feeling(_)) => if @can_have_cord_out() { @cord_out = earlier.cord_out }
    none => {}
  }
}
