// Keeping his life in the browser, and telling of anything in a save that's lost.
import page { StorageArea }
import storage
import widgets/toasts
import ./rules/life { Life, beginning }
import ./rules/save { life_in, read_save }

const save_key = "life"

// Says which save wins. The page saves in the :unsent area, since only that outlasts a crash.
// Earlier versions saved in :local, which stands in until :unsent has something, even something
// that can't be read.
fn winning_area() -> StorageArea {
  if Storage.get(:unsent, save_key) is none { :local } else { :unsent }
}

fn winning_text() -> Text? { Storage.get(winning_area(), save_key) }

// The life that all tabs share. `on.outside_change` runs when another tab has saved.
pub helper shared_save(on.outside_change) {
  var opened_from = winning_area()
  live older = storage.slot(save_key, beginning, from_text: life_in)

  live current = storage.slot(
    save_key,
    if @opened_from == :local { @older.value } else { beginning },
    from_text: life_in,
    area: :unsent,
    on.outside_change: on.outside_change(),
  )

  // The save as this tab last read or wrote it, so that no loss is told of twice.
  var known_text: Text? = none

  pub live life = @current.value

  // Returns false, and saves nothing, if another tab has saved something newer than `earlier`.
  pub fn replace(earlier: Life, later: Life) -> Bool {
    tell_of_any_loss()
    @current.change(newest => if newest == earlier { newest = copy later })
    if @life != later { return false }
    @known_text = winning_text()
    true
  }

  pub fn erase() {
    @current.set(beginning)
    @older.set(beginning)
  }

  // A slot gives only what was kept, so this looks at the text itself.
  pub fn tell_of_any_loss() {
    text = winning_text() else return
    if @known_text == text { return }
    @known_text = text
    if notice_for(text, @life) is some(notice) { tell(notice) }
  }
}

// `life` is what this tab goes on from, now that it has met the save.
fn notice_for(text: Str, life: Life) -> Text? {
  is_starting_over = life == beginning
  match read_save(text) {
    some(found) if found.is_whole => none
    some(_) => "Part of the save couldn't be read, and was left out. The rest was kept."
    none if is_starting_over => "The save couldn't be read, so the story starts from the beginning."
    none => "The save couldn't be read, so the story goes on from where this tab was."
  }
}

action tell(notice: Text) {
  skip if running for notice

  _ = await toasts.show_with_button(notice, "Dismiss", kind: :warning, duration: 0s)
}
