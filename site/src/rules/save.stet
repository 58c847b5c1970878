// Reading a saved life, which may have been damaged, or written by hand.
import json { Json, Node }
import ./bundle { Good, Subject }
import ./life { Life }
import ./rafter { HungCord, rafter_room }
import ./tying { OwnCord }

const highest_errand = 1_000_000_000

// `is_whole` says that nothing in the save was left out of `life`.
pub data Save { life: Life, is_whole: Bool }

// Returns none if the errand or the whole save can't be read.
pub fn read_save(text: Str) -> Save? {
  // Whatever the text, his errand is within the limit, and he has each keepsake just once.
  claim if result is some(save) { save.life.errand <= 1_000_000_000 }
  claim if result is some(save) { has_no_repeats(save.life.keepsakes) }

  // A sound save opens whole, and one that opens whole has lost nothing.
  claim if json.decode_saved<Life>(text) returns stored and stored.errand <= 1_000_000_000 {
    result is some(save) and save.is_whole and has_all_of(save.life, stored)
  } else {
    result?.is_whole != true
  }

  sound = decode(text)
  found = sound else try salvage(text)
  if found.errand > highest_errand { return none }
  life = Life { ..found, keepsakes: once_each(found.keepsakes), felt: once_each(found.felt) }
  Save { life, is_whole: sound is not none }
}

spec fn has_no_repeats(keepsakes: [Subject]) -> Bool {
  every later in 0..keepsakes.size {
    every earlier in 0..later { keepsakes[earlier] != keepsakes[later] }
  }
}

spec fn has_all_of(life: Life, stored: Life) -> Bool {
  life == Life { ..stored, keepsakes: life.keepsakes, felt: life.felt }
    and every subject: Subject { life.keepsakes.has(subject) == stored.keepsakes.has(subject) }
    and every good: Good { life.felt.has(good) == stored.felt.has(good) }
}

pub fn life_in(text: Str) -> Life? { read_save(text)?.life }

// This refuses even a name that it doesn't know, since the next save would drop that.
fn decode(text: Str) -> Life? {
  json.decode_saved<Life>(text) catch _ { return none }
}

// Keeps each entry that can be read by itself.
fn salvage(text: Str) -> Life? {
  // A repeated name, or nesting without end, should spoil only the entry that it's in.
  options = json.Options { allow_duplicates: true, keep_deeper_raw: true }
  parsed = json.parse_with(text, options) catch _ { return none }
  if parsed.root().as_object() is none { return none }

  errand = parsed.root().get("errand")
  hung = readable_items<HungCord>(parsed.at("rafter"))
  Life {
    errand: if errand is some(number) { try readable<Size>(number) } else { 0 },
    keepsakes: readable_items<Subject>(parsed.at("keepsakes")),
    felt: readable_items<Good>(parsed.at("felt")),
    tied: readable<OwnCord>(parsed.at("tied")),
    rafter: hung[max(hung.size - rafter_room, 0)..],
  }
}

fn readable<T: Json + Owned>(entry: Node) -> T? {
  entry.decode<T>() catch _ { return none }
}

fn readable_items<T: Json + Owned>(list: Node) -> List<T> {
  (list.as_list() else json.no_items).filter_map(entry => readable<T>(entry))
}

// Keeps each item in its first place.
fn once_each<T: Equal + Copy>(items: [T]) -> List<T> {
  claim every item: T { result.has(item) == items.has(item) }

  var kept = List<T>()
  for item in items {
    if not kept.has(item) { kept.push(item) }
  }

  kept
}
