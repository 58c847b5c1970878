// The page's state: the story, and how fast it's going.
import storage
import widgets/toasts
import ./audio
import ./rules/bundle { Good }
import ./rules/cues { cue_between }
import ./rules/life { Life }
import ./rules/pacing { FrameMs, Pace, longest_frame_ms, play_frame }
import ./rules/rafter { HungCord }
import ./rules/save { life_in, read_save }
import ./rules/story { Story }
import ./rules/tying { Step }

// Thirty pictures a second are plenty for pixels, and spare a battery.
const shortest_frame_ms = 28

const save_key = "life"

// Earlier versions of the page saved here. It stands in until this one has saved something, even
// something that can't be read.
live older_save = storage.slot(save_key, Life {}, from_text: life_in)
var had_newer_save = Storage.get(:unsent, save_key) is not none

// Only the :unsent area outlasts a crash. Tabs follow each other, so that one which is behind can't
// save over a gift.
live saved = storage.slot(
  save_key,
  if @had_newer_save { Life {} } else { @older_save.value },
  from_text: life_in,
  area: :unsent,
  on.outside_change: follow_save(),
)

// The save as this tab last read or wrote it, so that no loss is told of twice.
var known_save: Text? = none

pub var story = Story(@saved.value)

pub var pace = if Window.matches_media("(prefers-reduced-motion: reduce)") {
  Pace.paused
} else {
  Pace.steady
}

task keep_time {
  tell_of_any_loss()
  start(@saved.value)

  var last_frame = (await Window.next_frame()).floor()
  loop {
    now = (await Window.next_frame()).floor()
    ms = (now - last_frame).to_int_clamped(0, longest_frame_ms)
    if ms < shortest_frame_ms { continue }
    last_frame = now
    play(ms)
  }
}

// Only the end of an errand, or Begin again, sends this tab back to a trumpet.
fn follow_save() {
  tell_of_any_loss()
  life = @saved.value
  if life.is_level_with(@story.life) and life != Life {} {
    @story.take_up(life)
  } else {
    earlier = @story
    start(life)
    @story.keep_cord_out(earlier)
  }
}

fn start(life: Life) {
  @story = Story(life)

  // A page that's paused should still have cords to touch.
  while @pace == :paused and @story.stage == :announced { @story.advance(longest_frame_ms) }
}

pub fn begin_again() {
  @saved.set(Life {})
  @older_save.set(Life {})
  start(Life {})
}

fn play(ms: FrameMs) {
  (earlier_stage, chosen_pace) = (@story.stage, @pace)
  change_story((edit it) => play_frame(edit it, chosen_pace, ms))

  has_visitor = @story.stage is :traveler_coming(_) | :heir_coming
  if @pace == :hurried and has_visitor and @story.stage != earlier_stage { @pace = :steady }
}

// A tab that was frozen may have missed another's save. It follows that, and makes its change again
// from there, so that neither is lost.
fn change_story(change: fn(edit Story)) {
  loop {
    earlier = @story
    change(edit @story)
    if @story.life == earlier.life or save_changes_since(earlier.life) {
      return sound_changes_since(earlier)
    }

    @story = earlier
    follow_save()
  }
}

// Returns false if it would have saved over something newer.
fn save_changes_since(earlier: Life) -> Bool {
  tell_of_any_loss()
  later = @story.life
  @saved.change(newest => if newest == earlier { newest = copy later })
  if @saved.value != later { return false }
  @known_save = saved_text()
  true
}

fn saved_text() -> Text? {
  Storage.get(:unsent, save_key) else Storage.get(:local, save_key)
}

// A slot gives only what was kept, so this looks at the text itself.
pub fn tell_of_any_loss() {
  text = saved_text() else return
  if @known_save == text { return }
  @known_save = text
  match (read_save(text)?.is_whole, @saved.value == Life {}) {
    (some(true), _) => {}
    (some(false), _) =>
      tell("Part of the save couldn't be read, and was left out. The rest was kept.")
    (none, true) => tell("The save couldn't be read, so the story starts from the beginning.")
    (none, false) =>
      tell("The save couldn't be read, so the story goes on from where this tab was.")
  }
}

action tell(notice: Text) {
  skip if running for notice

  _ = await toasts.show_with_button(notice, "Dismiss", kind: :warning, duration: 0s)
}

fn sound_changes_since(earlier: Story) {
  if cue_between(earlier, @story) is some(cue) { audio.play(cue) }
}

pub fn touch(good: Good) {
  if not @story.can_touch_bundle() { return }
  change_story((edit it) => it.touch(good))
  end_hurry()
}

pub fn touch_hung(hung: HungCord) {
  change_story((edit it) => it.touch_hung(hung))
  end_hurry()
}

pub fn touch_pass() {
  if @story.interlude is some(:feeling(feeling)) {
    touch_hung(feeling.hung)
  } else {
    touch(@story.cord_at_hand())
  }
}

pub fn take_out_own_cord() {
  @story.take_out_own_cord()
  end_hurry()
}

pub fn choose(good: Good) { change_story((edit it) => it.choose(good)) }
pub fn take_step(step: Step) { change_story((edit it) => it.take_step(step)) }
pub fn put_away() { @story.put_away() }

fn end_hurry() {
  if @pace == :hurried { @pace = :steady }
}

pub fn toggle(chosen: Pace) {
  if @story.interlude is not none { return }
  @pace = if @pace == chosen { :steady } else { chosen }
}
