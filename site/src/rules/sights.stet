// Everything that a runner has ever seen. The landscape is furnished from these same lists, so
// whatever turns up in his clouds can also be found somewhere along his road.
import ./bundle { Subject }
import ./life { Home, Life }

pub table Thing | title: Str {
  sun           | "the sun"
  moon          | "the moon"
  condor        | "a condor"
  terrace       | "a terrace"
  hut           | "a hut"
  farmer        | "a farmer"
  llama         | "a llama"
  fox           | "a fox"
  potato        | "a potato"
  leaf          | "a potato leaf"
  tuft          | "a tuft of grass"
  feather       | "a feather"
  flame         | "his fire"
  pot           | "his pot"
  bowl          | "his bowl"
  sandal        | "his sandal"
  cloak         | "his cloak"
  staff         | "his staff"
  rope          | "his rope"
  cavy          | "a guinea pig"
  yarn          | "a ball of yarn"
  spindle       | "a spindle"
  comb          | "a weaver's comb"
  cloth         | "a woven belt"
  duck          | "a duck"
  frog          | "a frog"
  egg           | "an egg"
  reed          | "a reed"
  nest          | "a nest"
}

pub type Shape = familiar(Thing) | real(Subject)

// `x` is measured from the west, and `lift` is the height above the ground there.
pub data Sight { thing: Thing, x: Int, lift: Int }

fn at(x: Int, thing: Thing, lift: Int = 0) -> Sight { Sight { thing, x, lift } }

const overhead: List<Thing> = [:sun, :moon, :condor]

pub const hillside: List<Sight> = [
  at(42, :hut), at(58, :hut), at(300, :llama), at(336, :llama), at(560, :terrace, lift: -3),
  at(584, :farmer), at(598, :hut), at(830, :llama), at(856, :hut),
]

const on_every_road: List<Sight> = [
  at(4, :staff), at(6, :cloak, lift: 5), at(290, :sandal), at(186, :pot), at(200, :flame),
  at(420, :llama), at(446, :llama), at(520, :tuft), at(585, :potato), at(598, :leaf),
  at(605, :leaf), at(700, :tuft), at(790, :feather), at(930, :tuft), at(1010, :fox),
  at(1150, :tuft), at(1270, :llama), at(1380, :tuft), at(1472, :bowl), at(1486, :flame),
  at(1572, :rope),
]

table brought_from(home: Home) -> List<Sight> {
  :herder => [at(330, :llama), at(352, :llama), at(1610, :llama)]
  :weaver => [at(314, :cloth), at(337, :comb), at(348, :spindle), at(360, :yarn), at(380, :cavy)]
  :fowler => [at(316, :nest), at(331, :egg), at(348, :duck), at(364, :reed), at(380, :frog)]
}

pub fn roadside(home: Home) -> List<Sight> { on_every_road + brought_from(home) }

pub fn has_seen(life: Life, shape: Shape) -> Bool {
  match shape {
    :real(subject) => life.keepsakes.has(subject)
    :familiar(thing) => is_around(life.home(), thing)
  }
}

pub table is_around(home: Home, thing: Thing) -> Bool {
  :herder | _ => around_herder.has(thing)
  :weaver | _ => around_weaver.has(thing)
  :fowler | _ => around_fowler.has(thing)
}

// The build works these lists out, which lets the prover look things up in them.
const around_herder = things_around(:herder)
const around_weaver = things_around(:weaver)
const around_fowler = things_around(:fowler)

fn things_around(home: Home) -> List<Thing> {
  sights = hillside + roadside(home)
  Thing.all.filter(thing => overhead.has(thing) or sights.any(sight => sight.thing == thing))
}
