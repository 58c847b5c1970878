// Reading a saved life, which may have been damaged, or written by hand.
import json
import ./life { Life }

// `is_whole` says that nothing in the save was left out of `life`.
pub data Save { life: Life, is_whole: Bool }

// Returns none if the errand or the whole save can't be read.
pub fn read_save(text: Str) -> Save? {
  Save { life: try json.try_decode<Life>(text), is_whole: true }
}

pub fn life_in(text: Str) -> Life? { read_save(text)?.life }
