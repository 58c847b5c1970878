// A runner's years on the pass. This is all that the page saves.
import json { Json }
import ./bundle { Good, Subject }

// We look in on him for one errand in every three years, from when he's 16 until he's 55.
pub const errands_per_life = 14
const years_per_errand = 3
const first_age = 16

const names: List<Text> = ["Waman", "Kusi", "Mayta", "Sinchi", "Rumi", "Usqu", "Katari"]

// The kind of household that a runner grew up in, which decides what he pictures things with.
pub type Home = herder | weaver | fowler

// `errand` goes on counting from one runner to the next. `keepsakes` has the oldest first. `felt`
// has the things whose cords this runner has felt to the end.
pub data Life { errand: Size = 0, keepsakes: List<Subject> = [], felt: List<Good> = [] }
Life is Json

pub fn Life.generation(self) -> Size { @errand / errands_per_life }
pub fn Life.name(self) -> Text { names[@generation() % names.size] }
pub fn Life.age(self) -> Int { first_age + years_per_errand * (@errand % errands_per_life) }
pub fn Life.is_last_errand(self) -> Bool { @errand % errands_per_life == errands_per_life - 1 }
pub fn Life.meets_traveler(self) -> Bool { @age() is 19 | 28 | 40 | 49 }

pub fn Life.home(self) -> Home {
  match @generation() % 3 {
    0 => :herder
    1 => :weaver
    else => :fowler
  }
}

// How long he takes to run from one hut to the next.
pub fn Life.crossing_ms(self) -> Int { 26_000 + 10 * @age() * @age() }

// Says whether two lives are at the same point in the story, whatever he remembers.
pub fn Life.is_level_with(self, other: Life) -> Bool {
  @errand == other.errand and @keepsakes == other.keepsakes
}

pub fn Life.remembers(self, good: Good) -> Bool { @felt.has(good) or @keepsakes.has(:good(good)) }
pub fn Life.remembered(self) -> List<Good> { Good.all.filter(good => @remembers(good)) }

pub fn Life.remember(edit self, good: Good) {
  claim identical(self, Life { ..old self, felt: @felt })
  claim every other: Good {
    @remembers(other) == (other == good or (old self).remembers(other))
  }

  if not @felt.has(good) { @felt.push(good) }
}

pub fn Life.keep(edit self, gift: Subject) {
  claim @errand == old @errand
  claim every subject: Subject {
    @keepsakes.has(subject) == (subject == gift or (old @keepsakes).has(subject))
  }

  if not @keepsakes.has(gift) { @keepsakes.push(gift) }
}

// After his last errand he takes his keepsakes home, and leaves only the newest to the next runner.
pub fn Life.finish_errand(edit self) {
  claim @errand == old @errand + 1
  claim if old @is_last_errand() {
    @age() < old @age() and @crossing_ms() < old @crossing_ms() and @home() != old @home()
  } else {
    @age() > old @age() and @crossing_ms() > old @crossing_ms() and @home() == old @home()
  }

  claim if @generation() == old @generation() { @keepsakes == old @keepsakes }
  claim every subject in @keepsakes { (old @keepsakes).has(subject) }

  // A new runner starts afresh, but for that keepsake.
  claim every good: Good {
    @remembers(good)
      == if old @is_last_errand() {
        (old @keepsakes).last() == Subject.good(good)
      } else {
        (old self).remembers(good)
      }
  }

  if @is_last_errand() {
    if @keepsakes.last() is some(newest) { @keepsakes = [newest] }
    @felt = []
  }

  @errand += 1
}
