// The words that go with the pictures.
import ./bundle { Cord }
import ./calendar { lighting_at, season_at }
import ./guesses { Figure }
import ./cord_out { Attempt, CordOut }
import ./keepsakes { keepsake_for }
import ./knots { max_count }
import ./life { Life, name_of }
import ./reading { Reading }
import ./sights { Shape }
import ./story { Story }

pub fn dateline(story: Story) -> Text {
  light = lighting_at(story.clock_ms).nearest()
  life = story.life_on_show()
  "{life.name()}, aged {life.age()}. {light.title} {season_at(story.clock_ms).title}."
}

pub fn news(story: Story) -> Text {
  if story.cord_out is some(cord_out) { return news_during(cord_out, story.life) }
  name = story.bearer.name()
  match story.stage {
    :announced => "A shell trumpet! Someone is bringing word from {story.bundle.place.title}."
    :carrying => invitation(story)
    :handing_over =>
      "The bundle goes on without him. {name} has never been farther than the next hut."
    :traveler_coming(_) => "Someone is coming over the pass, and for once isn't running."
    :gift_given(gift) => {
      keepsake = keepsake_for(gift)
      "{keepsake.giver} hears what he pictures, and leaves him {keepsake.object}."
    }
    :heir_coming => "The pass has grown longer every year. That was {name}'s last bundle."
    :farewell => "{name} walks down to the village. {story.life.name()}, a {story.life.home().name}'s son, looks up at the same clouds."
    :resting => "He gets his breath back by the fire. The seasons go by."
  }
}

fn invitation(story: Story) -> Text {
  if story.is_counting_bundle() {
    return "His thumb goes down the cord. Touch it to hurry him."
  }

  match story.bundle.cords.size - story.counted.size {
    0 => "He has the whole message by heart. Touch a cord to picture it again."
    1 => "There's one more cord to feel."
    2 => "There are two more cords to feel."
    else =>
      "He runs with a bundle from {story.bundle.place.title}. Touch a cord to count it with him."
  }
}

fn news_during(cord_out: CordOut, life: Life) -> Text {
  match cord_out {
    :tying(tying) => if tying.latest is some(attempt) {
      outcome_of(attempt)
    } else if life.own_count() == 0 {
      "{life.name()}'s own cord is bare. Choose what it counts, and tie some knots."
    } else {
      "This is {life.name()}'s own cord. It will hang on the rafter when he goes."
    }
    :feeling(feeling) => if feeling.try_so_far(life) is some(:holding(_, _)) {
      "{life.name()} tries old {name_of(feeling.hung.generation)}'s guess first."
    } else if feeling.reading.is_done {
      "{life.name()} pictures what {name_of(feeling.hung.generation)} tied, in his own way."
    } else {
      "His thumb goes down {name_of(feeling.hung.generation)}'s cord. Touch it to hurry him."
    }
  }
}

fn outcome_of(attempt: Attempt) -> Text {
  (step, count) = (attempt.step, attempt.count)
  if step.applied_to(count) is none {
    return match step {
      :tie(knot) => "He can't tie a {knot.name}. That would go above {max_count}, which is all that his sky holds."
      :untie(knot) => "He can't untie a {knot.name}. That would go below 0, which is a bare cord."
    }
  }

  exchanges = step.exchanges(count)
  match (step, exchanges.ones_and_ten, exchanges.tens_and_hundred) {
    (:tie(knot), false, false) => "He ties a {knot.name}."
    (:tie(_), true, false) => "He ties a tenth one, and the ten ones become a ten."
    (:tie(_), false, true) => "He ties a tenth ten, and the ten tens become a hundred."
    (:tie(_), true, true) =>
      "He ties a tenth one. Ten ones become a ten, and ten tens become a hundred."
    (:untie(knot), false, false) => "He unties a {knot.name}."
    (:untie(_), true, false) => "He breaks a ten into ten ones, and unties one of them."
    (:untie(_), false, true) => "He breaks a hundred into ten tens, and unties one of them."
    (:untie(_), true, true) =>
      "He breaks a hundred into ten tens, and a ten into ten ones, and unties a one."
  }
}

// Gives the sum so far while he's counting, and then what it was a count of.
pub fn headline(reading: Reading) -> Text {
  if reading.is_done { return quantity(reading.cord) }
  worths = reading.knots[..reading.felt].map(knot => "{knot.worth}")
  "{worths.join(" + ")}…"
}

fn quantity(cord: Cord) -> Text { cord.count.with_noun(cord.good.singular, cord.good.plural) }

// Returns each shape that goes into a figure, once.
pub fn ingredients(figure: Figure) -> List<Shape> {
  var shapes = List<Shape>()
  for piece in figure.pieces {
    if not shapes.has(piece.shape) { shapes.push(piece.shape) }
  }

  shapes
}

pub fn title_of(shape: Shape) -> Text {
  match shape {
    :familiar(thing) => thing.title
    :real(subject) => keepsake_for(subject).object
  }
}

expect quantity(Cord { good: :chili, count: 1 }) == "1 chili"
expect quantity(Cord { good: :chili, count: 102 }) == "102 chilies"
