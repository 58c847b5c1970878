// The page's state: the story, and how fast it's going.
import ./audio
import ./rules/bundle { Good }
import ./rules/cues { cue_between }
import ./rules/life { Life, beginning }
import ./rules/pacing { FrameMs, Pace, longest_frame_ms, play_frame }
import ./rules/rafter { HungCord }
import ./rules/story { Story }
import ./rules/tying { Step }
import ./saving { shared_save }

// Thirty pictures a second are plenty for pixels, and spare a battery.
const shortest_frame_ms = 28

// Tabs follow each other, so that one which is behind can't save over a gift.
live saved = shared_save(on.outside_change: follow_save())

pub var story = Story(@saved.life)

pub var pace = if Window.matches_media("(prefers-reduced-motion: reduce)") {
  Pace.paused
} else {
  Pace.steady
}

task keep_time {
  @saved.tell_of_any_loss()
  start(@saved.life)

  var last_frame = (await Window.next_frame()).floor()
  loop {
    now = (await Window.next_frame()).floor()
    ms = (now - last_frame).to_int_clamped(0, longest_frame_ms)
    if ms < shortest_frame_ms { continue }
    last_frame = now
    play(ms)
  }
}

// Only the end of an errand, or Begin again, sends this tab back to a trumpet.
fn follow_save() {
  @saved.tell_of_any_loss()
  life = @saved.life
  has_begun_again = life == beginning
  if life.is_level_with(@story.life) and not has_begun_again {
    @story.take_up(life)
  } else {
    earlier = @story
    start(life)
    @story.keep_cord_out(earlier)
  }
}

fn start(life: Life) {
  @story = Story(life)

  // A page that's paused should still have cords to touch.
  while @pace == :paused and @story.stage == :announced { @story.advance(longest_frame_ms) }
}

pub fn begin_again() {
  @saved.erase()
  start(beginning)
}

fn play(ms: FrameMs) {
  (earlier_stage, chosen_pace) = (@story.stage, @pace)
  change_story((edit it) => play_frame(edit it, chosen_pace, ms))

  has_visitor = @story.stage is :traveler_coming(_) | :heir_coming
  if @pace == :hurried and has_visitor and @story.stage != earlier_stage { @pace = :steady }
}

// A tab that was frozen may have missed another's save. It follows that, and makes its change again
// from there, so that neither is lost.
fn change_story(change: fn(edit Story)) {
  loop {
    earlier = @story
    change(edit @story)
    if save_changes_since(earlier.life) { return sound_changes_since(earlier) }
    @story = earlier
    follow_save()
  }
}

// Returns false if it would have saved over something newer.
fn save_changes_since(earlier: Life) -> Bool {
  @story.life == earlier or @saved.replace(earlier, @story.life)
}

fn sound_changes_since(earlier: Story) {
  if cue_between(earlier, @story) is some(cue) { audio.play(cue) }
}

pub fn touch(good: Good) {
  if not @story.can_touch_bundle() { return }
  change_story((edit it) => it.touch(good))
  end_hurry()
}

pub fn touch_hung(hung: HungCord) {
  change_story((edit it) => it.touch_hung(hung))
  end_hurry()
}

pub fn touch_pass() {
  if @story.cord_out is some(:feeling(feeling)) {
    touch_hung(feeling.hung)
  } else {
    touch(@story.cord_at_hand())
  }
}

pub fn take_out_own_cord() {
  @story.take_out_own_cord()
  end_hurry()
}

pub fn choose(good: Good) { change_story((edit it) => it.choose(good)) }
pub fn take_step(step: Step) { change_story((edit it) => it.take_step(step)) }
pub fn put_away() { @story.put_away() }

fn end_hurry() {
  if @pace == :hurried { @pace = :steady }
}

pub fn toggle(chosen: Pace) {
  if @story.cord_out is not none { return }
  @pace = if @pace == chosen { :steady } else { chosen }
}
