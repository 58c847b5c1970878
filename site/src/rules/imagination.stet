// What a runner pictures. Every figure in the sky comes from `imagine`, but for the old guesses in
// trying.stet.
import ./bundle { Good, Subject, for_errand }
import ./guesses { Figure, Piece, guess }
import ./keepsakes { keepsake_for }
import ./life { Home, Life }
import ./sights { has_seen, is_around }

pub fn imagine(life: Life, subject: Subject) -> Figure {
  claim every piece in result.pieces { has_seen(life, piece.shape) }
  claim not result.pieces.is_empty()
  claim life.keepsakes.has(subject) == (result.pieces == [Piece { shape: :real(subject) }])

  proof guesses_use_what_is_around(life.home(), subject)
  if not life.keepsakes.has(subject) { return guess(life.home(), subject) }
  Figure { thought: keepsake_for(subject).lesson, pieces: [Piece { shape: :real(subject) }] }
}

proof fn guesses_use_what_is_around(home: Home, subject: Subject) {
  claim every piece in guess(home, subject).pieces {
    piece.shape is :familiar(thing) and is_around(home, thing)
  }
}

// Nothing that goes into his picture of a place goes into his picture of what's counted from it.
pub proof fn the_horizon_never_passes_for_the_count(life: Life, errand: Size) {
  spec bundle = for_errand(errand)
  claim every cord in bundle.cords {
    share_no_piece(imagine(life, :place(bundle.place)), imagine(life, :good(cord.good)))
  }
}

// That goes for a cord that's in no bundle too, which is pictured over its thing's own place.
pub proof fn no_thing_passes_for_its_place(life: Life, good: Good) {
  claim share_no_piece(imagine(life, :place(good.place)), imagine(life, :good(good)))
}

pub spec fn share_no_piece(figure: Figure, other: Figure) -> Bool {
  every piece in figure.pieces {
    every theirs in other.pieces { theirs.shape != piece.shape }
  }
}

pub proof fn a_gift_corrects_only_its_own_part_of_the_sky(
  life: Life,
  gift: Subject,
  subject: Subject,
) {
  claim subject == gift or imagine(having_kept(life, gift), subject) == imagine(life, subject)
}

fn having_kept(take life: Life, gift: Subject) -> Life {
  life.keep(gift)
  life
}

pub proof fn another_home_brings_different_clouds(elder: Life, younger: Life, subject: Subject) {
  require elder.home() != younger.home() and not younger.keepsakes.has(subject)
  claim imagine(elder, subject).pieces != imagine(younger, subject).pieces
}

// Moving a piece isn't enough. One of the two guesses has a thing in it that the other lacks.
pub proof fn another_home_guesses_with_other_things(one: Home, other: Home, subject: Subject) {
  require one != other

  spec (first, second) = (guess(one, subject), guess(other, subject))
  claim has_more_than(first, second) or has_more_than(second, first)
}

spec fn has_more_than(figure: Figure, other: Figure) -> Bool {
  any piece in figure.pieces {
    every theirs in other.pieces { theirs.shape != piece.shape }
  }
}

test "to Waman, fish are llamas with fins, and the sea is a terrace" {
  fish = imagine(Life {}, :good(:fish)).pieces.map(piece => piece.shape)
  expect fish == [:familiar(:llama), :familiar(:leaf), :familiar(:leaf), :familiar(:leaf)]
  expect imagine(Life {}, :place(:sea)).pieces.map(piece => piece.shape) == [:familiar(:terrace)]
}
