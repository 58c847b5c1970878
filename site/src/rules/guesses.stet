// What each kind of runner makes of each thing that he has only heard of.
import ./bundle { Subject }
import ./life { Home }
import ./sights { Shape, Thing }

pub type Turn = upright | mirrored | upended

// A shape, and where its top left corner goes in a cloud figure's box.
pub data Piece { shape: Shape, x: Int = 0, y: Int = 0, turn: Turn = :upright }

// The first piece is the body, and the rest are stuck on in order.
pub data Figure { thought: Text, pieces: List<Piece> }

fn idea(thought: Str, take pieces: List<Piece>) -> Figure { Figure { thought, pieces } }

fn put(thing: Thing, x: Int, y: Int, turn: Turn = :upright) -> Piece {
  Piece { shape: :familiar(thing), x, y, turn }
}

pub fn guess(home: Home, subject: Subject) -> Figure {
  match home {
    :herder => herders_guess(subject)
    :weaver => weavers_guess(subject)
    :fowler => fowlers_guess(subject)
  }
}

table herders_guess(subject: Subject) -> Figure {
  :place(:sea)      => idea(
    "The sea is wide, lies in rows and feeds everyone. So it's a potato terrace that moves.",
    [put(:terrace, 0, 1)],
  )
  :place(:forest)   => idea("The forest must be grass that no llama ever got round to.", [
    put(:tuft, 0, 0), put(:tuft, 10, 3), put(:staff, 4, 5), put(:staff, 14, 7),
  ])
  :place(:desert)   => idea(
    "The desert is humped, dry and has nothing in it, like his bowl turned over after supper.",
    [
      put(:bowl, 2, 5, turn: :upended),
      put(:bowl, 0, 10, turn: :upended),
      put(:bowl, 7, 9, turn: :upended),
    ],
  )
  :place(:cusco)    => idea(
    "Cusco is a hut with another hut on top. He can't think what more anyone could want.",
    [put(:hut, 0, 7), put(:hut, 8, 8), put(:hut, 3, 0)],
  )
  :good(:fish)      => idea(
    "They go about in herds and are good dried, so they're small llamas, with fins.",
    [put(:llama, 6, 1), put(:leaf, 1, 3), put(:leaf, 1, 8, turn: :upended), put(:leaf, 8, 3)],
  )
  :good(:raft)      => idea(
    "It carries a man over the wet, as a sandal does. He hangs up his cloak to dry on the way.",
    [put(:sandal, 1, 10), put(:staff, 6, 0), put(:cloak, 7, 1)],
  )
  :good(:crab)      => idea(
    "It lives in its own pot and walks off sideways when it's wanted for supper.",
    [
      put(:pot, 4, 4),
      put(:tuft, 1, 8, turn: :upended),
      put(:tuft, 9, 8, turn: :upended),
      put(:moon, 1, 0),
      put(:moon, 13, 0, turn: :mirrored),
    ],
  )
  :good(:monkey)    => idea(
    "A little man who climbs all day, and has the sense to bring his own rope.",
    [put(:farmer, 9, 0), put(:rope, 3, 3)],
  )
  :good(:jaguar)    => idea(
    "A fox that has eaten so well that it's as round and spotted as a potato.",
    [put(:fox, 1, 4), put(:potato, 4, 3)],
  )
  :good(:macaw)     => idea("A red bird that shouts. So would a condor, if it were on fire.", [
    put(:condor, 0, 7), put(:flame, 6, 0),
  ])
  :good(:cotton)    => idea(
    "Wool that grows on a bush. Somebody has worked out how to plant a llama.",
    [put(:llama, 4, 0), put(:tuft, 1, 8), put(:tuft, 9, 8)],
  )
  :good(:pineapple) => idea(
    "A potato so sweet that it has been made a chief, and wears the headdress.",
    [put(:potato, 4, 7), put(:tuft, 5, 1)],
  )
  :good(:chili)     => idea(
    "A fire that's picked by the leaf. He hopes that they pack them carefully.",
    [put(:flame, 7, 5, turn: :upended), put(:leaf, 6, 1)],
  )
  :good(:lord)      => idea(
    "They're called the Big Ears. It must be from listening to the whole empire.",
    [put(:farmer, 6, 1), put(:moon, 3, 0), put(:moon, 11, 0, turn: :mirrored)],
  )
  :good(:litter)    => idea(
    "A seat that's carried about, and never spills a drop of Inca. He feels for the llama.",
    [put(:llama, 6, 2), put(:bowl, 0, 4)],
  )
  :good(:cup)       => idea(
    "Gold is the sweat of the sun, so they must sit him in a bowl until it's full.",
    [put(:bowl, 3, 9), put(:sun, 5, 1)],
  )
}

table weavers_guess(subject: Subject) -> Figure {
  :place(:sea)      => idea(
    "The sea has a fringe and is never finished. It's a belt that's still on the loom.",
    [put(:cloth, 0, 2), put(:cloth, 0, 8)],
  )
  :place(:forest)   => idea(
    "The forest is tall, round on top and all in a tangle, like his aunts' spindles.",
    [put(:spindle, 2, 3), put(:yarn, 1, 0), put(:spindle, 12, 6), put(:yarn, 11, 4)],
  )
  :place(:desert)   => idea(
    "The desert creeps when nobody's looking, like the guinea pigs under the bed.",
    [put(:cavy, 3, 6)],
  )
  :place(:cusco)    => idea("In Cusco the houses stand as close as the teeth of a comb.", [
    put(:hut, 3, 1),
    put(:comb, 0, 9, turn: :upended),
    put(:comb, 7, 9, turn: :upended),
    put(:comb, 14, 9, turn: :upended),
  ])
  :good(:fish)      => idea(
    "Plump, quick and hard to hold: a guinea pig, combing its way through the water.",
    [
      put(:cavy, 6, 4),
      put(:comb, 8, 0, turn: :upended),
      put(:comb, 9, 10),
      put(:leaf, 2, 3),
      put(:leaf, 2, 8, turn: :upended),
    ],
  )
  :good(:raft)      => idea("It's driven by a cloth, so it needs a spindle to make more as it goes.", [
    put(:bowl, 3, 10), put(:spindle, 4, 0), put(:cloak, 8, 1),
  ])
  :good(:crab)      => idea("A ball of yarn that has got hold of both combs and won't give them back.", [
    put(:yarn, 6, 4),
    put(:comb, 0, 2, turn: :upended),
    put(:comb, 13, 2, turn: :upended),
    put(:comb, 6, 10),
  ])
  :good(:monkey)    => idea("A guinea pig that hangs by a thread. Someone ought to help it down.", [
    put(:cavy, 6, 7, turn: :upended),
    put(:rope, 2, 0),
  ])
  :good(:jaguar)    => idea("A very large guinea pig, he's told, with a good many more teeth.", [
    put(:cavy, 5, 4), put(:comb, 13, 9), put(:rope, 0, 0),
  ])
  :good(:macaw)     => idea("A condor that fell in the dye pot, and has complained ever since.", [
    put(:condor, 0, 1), put(:pot, 4, 7),
  ])
  :good(:cotton)    => idea(
    "Yarn that comes up out of the ground already wound. His mother would weep.",
    [put(:yarn, 6, 0), put(:staff, 10, 2), put(:leaf, 5, 9), put(:leaf, 11, 9, turn: :mirrored)],
  )
  :good(:pineapple) => idea(
    "It's crisscrossed and it prickles, like yarn that someone left a comb in.",
    [put(:yarn, 6, 6), put(:comb, 6, 2, turn: :upended)],
  )
  :good(:chili)     => idea("Long, pointed and burning: a spindle that's been spun too fast.", [
    put(:spindle, 8, 1), put(:flame, 7, 0),
  ])
  :good(:lord)      => idea("They wear spools in their ears, which is a sensible place to keep them.", [
    put(:farmer, 6, 1), put(:yarn, 0, 0), put(:yarn, 11, 0),
  ])
  :good(:litter)    => idea(
    "The Inca's feet never touch the ground, so he must go about on a very stiff belt.",
    [put(:cloth, 0, 8), put(:farmer, 6, 0)],
  )
  :good(:cup)       => idea("A pot for dyeing the sun. It has to be done again every morning.", [
    put(:pot, 4, 7), put(:sun, 5, 0),
  ])
}

table fowlers_guess(subject: Subject) -> Figure {
  :place(:sea)      => idea(
    "The sea is white on top and ruffles in the wind. It's feathers, all the way across.",
    [
      put(:feather, 10, 3), put(:feather, 7, 5), put(:feather, 4, 7), put(:feather, 1, 9),
      put(:feather, 10, 9), put(:feather, 7, 11), put(:feather, 0, 11),
    ],
  )
  :place(:forest)   => idea("The forest is a reed bed in which a man is the size of a frog.", [
    put(:reed, 0, 0), put(:reed, 7, 3), put(:reed, 14, 1),
  ])
  :place(:desert)   => idea(
    "The desert sits very still, all humps, and hopes for rain. He has known frogs like that.",
    [put(:frog, 4, 4)],
  )
  :place(:cusco)    => idea(
    "Cusco is where everyone comes home to roost, so even the roofs wear feathers.",
    [put(:hut, 3, 4), put(:feather, 8, 2), put(:feather, 11, 0)],
  )
  :good(:fish)      => idea("A duck that dived, liked it, and never came up.", [
    put(:duck, 5, 2),
    put(:leaf, 1, 3),
    put(:leaf, 1, 8, turn: :upended),
    put(:leaf, 8, 10, turn: :upended),
  ])
  :good(:raft)      => idea("A house that swims. It will be paddling hard underneath.", [
    put(:duck, 6, 5), put(:hut, 1, 0),
  ])
  :good(:crab)      => idea("A frog that hides under a bowl, and pinches whoever lifts it.", [
    put(:frog, 4, 6),
    put(:bowl, 3, 4, turn: :upended),
    put(:moon, 0, 1),
    put(:moon, 14, 1, turn: :mirrored),
  ])
  :good(:monkey)    => idea("It has hands, it jumps and it's rude. That's a frog, with a tail.", [
    put(:frog, 7, 5), put(:rope, 1, 3),
  ])
  :good(:jaguar)    => idea("A fox that has stolen so many eggs that they show through.", [
    put(:fox, 1, 5), put(:egg, 4, 2), put(:egg, 9, 3),
  ])
  :good(:macaw)     => idea("A duck that's dressed for a festival, and has learned to gossip.", [
    put(:duck, 6, 5), put(:feather, 0, 7), put(:feather, 0, 11), put(:leaf, 11, 1),
  ])
  :good(:cotton)    => idea("Down without the duck. The reeds there must line their own nests.", [
    put(:nest, 3, 1), put(:reed, 7, 2),
  ])
  :good(:pineapple) =>
    idea("An egg that was left so long that it sprouted.", [put(:egg, 7, 7), put(:tuft, 6, 1)])
  :good(:chili)     =>
    idea("It looks harmless until it hatches in your mouth.", [put(:egg, 7, 7), put(:flame, 7, 0)])
  :good(:lord)      => idea("Their ears hang to their shoulders. An egg in each would do that.", [
    put(:farmer, 6, 1), put(:egg, 2, 2), put(:egg, 11, 2),
  ])
  :good(:litter)    => idea("A nest for a grown man, who's fed there and doesn't fly.", [
    put(:farmer, 6, 0), put(:nest, 3, 10),
  ])
  :good(:cup)       => idea("It's round, hollow and shining. It must be where the sun is laid.", [
    put(:nest, 3, 9), put(:sun, 5, 1),
  ])
}
