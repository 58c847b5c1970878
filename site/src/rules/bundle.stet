// The invented messages: where each bundle of cords comes from, and what it counts.
import json { Json }
import random
import ./knots { Count, max_count }

// Bundles come from these in turn, so they cross the pass eastward and westward by turns.
pub table Place | title: Str   | is_west: Bool {
  sea           | "the sea"    | true
  forest        | "the forest" | false
  desert        | "the desert" | true
  cusco         | "Cusco"      | false
}

pub table Good | place: Place | singular: Str  | plural: Str {
  fish         | :sea         | "fish"         | "fish"
  raft         | :sea         | "raft"         | "rafts"
  crab         | :sea         | "crab"         | "crabs"
  monkey       | :forest      | "monkey"       | "monkeys"
  jaguar       | :forest      | "jaguar"       | "jaguars"
  macaw        | :forest      | "macaw"        | "macaws"
  cotton       | :desert      | "cotton plant" | "cotton plants"
  pineapple    | :desert      | "pineapple"    | "pineapples"
  chili        | :desert      | "chili"        | "chilies"
  lord         | :cusco       | "lord"         | "lords"
  litter       | :cusco       | "royal litter" | "royal litters"
  cup          | :cusco       | "gold cup"     | "gold cups"
}

// Anything that he pictures, and that a traveler could put right.
pub type Subject = good(Good) | place(Place)

Place is Json
Good is Json
Subject is Json

pub data Cord { key good: Good, count: Count }
pub data Bundle { place: Place, cords: List<Cord> }

Cord is Json

// Returns the bundle for an errand. They're numbered from 0, across all the runners' lives.
pub fn for_errand(errand: Size) -> Bundle {
  place = Place.all[errand % Place.all.size]
  goods = Good.all.filter(good => good.place == place)
  counts = counts_for(errand)
  Bundle {
    place,
    cords: List.filled_by(goods.size, i => Cord { good: goods[i], count: counts[i] }),
  }
}

// Each bundle has a handful, a herd and a multitude, so that its three skies look unalike.
fn counts_for(errand: Size) -> List<Count> {
  if errand == 0 { return [40, 3, 126] }

  var dice = random.new(errand)
  var counts: List<Count> = [1 + dice.below(9), 10 + dice.below(31), max_count - dice.below(100)]
  dice.shuffle(edit counts)
  counts
}
