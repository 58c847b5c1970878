// The try. When he has felt a hung cord to its end, he first pictures the guess of the runner who
// tied it. After five seconds he drops that, and the clouds change to his own picture.
import ./bundle { Subject }
import ./guesses { Figure, guess }
import ./imagination { imagine, share_no_piece }
import ./life { Life, home_of }
import ./rafter { HungCord }
import ./sights { has_seen }

// These are times from the count's end. The second leaves time for his own picture to form.
const drop_guess_ms = 5000
pub const try_over_ms = 7000

// How far a try has got. `ms` is the time since he took up the old guess, or since he dropped it.
pub type Try = holding(old_guess: Figure, ms: Int) | dropped(old_guess: Figure, ms: Int)

// Returns none if he has nothing to try.
pub fn try_after(life: Life, hung: HungCord, since_count_ms: Int) -> Try? {
  old_guess = try guess_to_try(life, hung)
  if since_count_ms < drop_guess_ms {
    Try.holding(old_guess, since_count_ms)
  } else {
    Try.dropped(old_guess, since_count_ms - drop_guess_ms)
  }
}

// Returns the guess of the runner who tied a cord, if it's one for this runner to try. He can't
// picture a shape that he hasn't seen, and what a traveler has put right for him stays right.
pub fn guess_to_try(life: Life, hung: HungCord) -> Figure? {
  subject = Subject.good(hung.cord.good)
  if life.keepsakes.has(subject) { return none }
  figure = guess(home_of(hung.generation), subject)
  is_picturable = figure.pieces.all(piece => has_seen(life, piece.shape))
  if is_picturable and figure != imagine(life, subject) { figure } else { none }
}

// What he tries is what the old man pictured before any traveler put it right. He tries it whenever
// it's unlike his own picture, unless he has the real thing or hasn't seen all that's in it.
pub proof fn he_tries_the_old_mans_guess(life: Life, elder: Life, hung: HungCord) {
  spec subject = Subject.good(hung.cord.good)

  require elder.generation() == hung.generation and not elder.keepsakes.has(subject)

  spec old_guess = imagine(elder, subject)
  spec is_tried = old_guess.pieces != imagine(life, subject).pieces
    and not life.keepsakes.has(subject)
    and every piece in old_guess.pieces { has_seen(life, piece.shape) }
  claim guess_to_try(life, hung) == if is_tried { some(old_guess) } else { none }
}

// The old guess is pictured over the serving runner's own horizon, and shares no piece with it.
pub proof fn no_old_guess_passes_for_the_place(life: Life, hung: HungCord) {
  claim if guess_to_try(life, hung) is some(tried) {
    share_no_piece(imagine(life, :place(hung.cord.good.place)), tried)
  }
}
