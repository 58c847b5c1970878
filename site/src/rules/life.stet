// A runner's years on the pass, and the cords that others left there. This is all that the page
// saves.
import json { Json }
import ./bundle { Good, Subject }
import ./rafter { HungCord, Rafter, hang }
import ./tying { OwnCord, OwnCount, Step }

// We look in on him for one errand in every three years, from when he's 16 until he's 55.
pub const errands_per_life = 14
const years_per_errand = 3
const first_age = 16

const names: List<Text> = ["Waman", "Kusi", "Mayta", "Sinchi", "Rumi", "Usqu", "Katari"]

// The kind of household that a runner grew up in, which decides what he pictures things with.
pub type Home = herder | weaver | fowler

// `errand` goes on counting from one runner to the next. `keepsakes` has the oldest first. `felt`
// has the things whose cords this runner has felt to the end. `tied` is none until he first ties a
// knot or chooses a thing.
pub data Life {
  errand: Size = 0,
  keepsakes: List<Subject> = [],
  felt: List<Good> = [],
  tied: OwnCord? = none,
  rafter: Rafter = [],
}

Life is Json

// Waman at 16, before anything has happened.
pub const beginning = Life {}

pub fn name_of(generation: Size) -> Text { names[generation % names.size] }

pub fn Life.generation(self) -> Size { @errand / errands_per_life }
pub fn Life.name(self) -> Text { name_of(@generation()) }
pub fn Life.age(self) -> Int { first_age + years_per_errand * (@errand % errands_per_life) }
pub fn Life.is_last_errand(self) -> Bool { @errand % errands_per_life == errands_per_life - 1 }
pub fn Life.meets_traveler(self) -> Bool { @age() is 19 | 28 | 40 | 49 }

pub fn Life.home(self) -> Home { home_of(@generation()) }

pub fn home_of(generation: Size) -> Home {
  match generation % 3 {
    0 => :herder
    1 => :weaver
    else => :fowler
  }
}

// How long he takes to run from one hut to the next.
pub fn Life.crossing_ms(self) -> Int { 26_000 + 10 * @age() * @age() }

// Says whether two lives are at the same point in the story, whatever he remembers or has tied.
pub fn Life.is_level_with(self, other: Life) -> Bool {
  @errand == other.errand and @keepsakes == other.keepsakes
}

pub fn Life.remembers(self, good: Good) -> Bool { @felt.has(good) or @keepsakes.has(:good(good)) }

pub fn Life.remembered(self) -> List<Good> {
  claim every good: Good {
    result.has(good) == (@felt.has(good) or @keepsakes.has(:good(good)))
  }

  Good.all.filter(good => @remembers(good))
}

pub fn Life.remember(edit self, good: Good) {
  claim identical(self, Life { ..old self, felt: @felt })
  claim every other: Good {
    @remembers(other) == (other == good or (old self).remembers(other))
  }

  if not @felt.has(good) { @felt.push(good) }
}

// His cord starts bare, and counts the first thing that he remembers.
pub fn Life.own_cord(self) -> OwnCord? {
  claim (result?.count else 0) == @own_count()
  claim if @tied is none and result is some(cord) { @remembers(cord.good) }
  claim if result is none {
    every good: Good { not @remembers(good) }
  }

  @tied else OwnCord { good: try @remembered().first() }
}

pub fn Life.own_count(self) -> OwnCount { @tied?.count else 0 }

pub fn Life.choose(edit self, good: Good) {
  claim identical(self, Life { ..old self, tied: @tied }) and @own_count() == old @own_count()
  claim if @remembers(good) { @tied?.good == good } else { @tied == old @tied }

  if @remembers(good) { @tied = OwnCord { good, count: @own_count() } }
}

pub fn Life.take_step(edit self, step: Step) {
  spec wanted = match step {
    :tie(knot) => old @own_count() + knot.worth
    :untie(knot) => old @own_count() - knot.worth
  }

  claim identical(self, Life { ..old self, tied: @tied })
  claim if old @own_cord() is some(cord) and 0 <= wanted <= 140 {
    @own_count() == wanted and @tied?.good == cord.good
  } else {
    @tied == old @tied
  }

  cord = @own_cord() else return
  count = step.applied_to(cord.count) else return
  @tied = OwnCord { ..cord, count }
}

pub fn Life.keep(edit self, gift: Subject) {
  claim @errand == old @errand
  claim every subject: Subject {
    @keepsakes.has(subject) == (subject == gift or (old @keepsakes).has(subject))
  }

  if not @keepsakes.has(gift) { @keepsakes.push(gift) }
}

// After his last errand he takes his keepsakes home, and leaves only the newest to the next runner.
pub fn Life.finish_errand(edit self) {
  claim @errand == old @errand + 1
  claim if old @is_last_errand() {
    @age() < old @age() and @crossing_ms() < old @crossing_ms() and @home() != old @home()
  } else {
    @age() > old @age() and @crossing_ms() > old @crossing_ms() and @home() == old @home()
  }

  claim if @generation() == old @generation() { @keepsakes == old @keepsakes }
  claim every subject in @keepsakes { (old @keepsakes).has(subject) }

  // A new runner starts afresh, but for that keepsake.
  claim @tied == if old @is_last_errand() { none } else { old @tied }
  claim every good: Good {
    @remembers(good)
      == if old @is_last_errand() {
        (old @keepsakes).last() == Subject.good(good)
      } else {
        (old self).remembers(good)
      }
  }

  // His cord is hung just as he left it, unless it's bare.
  claim if old @is_last_errand() and old @tied is some(left) and left.message() is some(cord) {
    @rafter == hang(old @rafter, HungCord { generation: old @generation(), cord })
  } else {
    @rafter == old @rafter
  }

  // No cord on the rafter ever says something that its runner didn't leave on it.
  claim every hung in @rafter {
    (old @rafter).has(hung)
      or (hung.generation == old @generation()
        and old @tied is some(left)
        and hung.cord.good == left.good
        and hung.cord.count == left.count)
  }

  if @is_last_errand() {
    if @tied?.message() is some(cord) {
      @rafter = hang(@rafter, HungCord { generation: @generation(), cord })
    }

    if @keepsakes.last() is some(newest) { @keepsakes = [newest] }
    @felt = []
    @tied = none
  }

  @errand += 1
}
