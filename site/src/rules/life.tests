test "Waman serves from 16 to 55, and meets four travelers" {
  lives = List.filled_by(errands_per_life, errand => Life { errand })
  expect lives.all(life => life.name() == "Waman")
  expect lives[0].age() == 16 and lives[13].age() == 55
  expect lives.filter(life => life.meets_traveler()).map(life => life.errand) == [1, 4, 8, 11]
}

test "the next runner is young, and is left just the newest keepsake" {
  var life = Life { errand: 13, keepsakes: [:good(:fish), :place(:sea)] }
  life.finish_errand()
  expect life.name() == "Kusi" and life.age() == 16 and life.home() == :weaver
  expect life.keepsakes == [:place(:sea)]
}

test "the same gift isn't kept twice" {
  var life = Life {}
  life.keep(:good(:fish))
  life.keep(:good(:fish))
  expect life.keepsakes == [:good(:fish)]
}

test "his cord starts bare, counts only what he remembers, and keeps its knots at a new choice" {
  var life = Life {}
  life.take_step(:tie(:ten))
  expect life == Life {} and life.own_cord() is none

  life = Life { keepsakes: [:good(:jaguar), :place(:sea)], felt: [:monkey] }
  expect life.own_cord() == OwnCord { good: :monkey }
  life.take_step(:tie(:ten))
  life.choose(:fish)
  life.remember(:crab)
  expect life.own_cord() == OwnCord { good: :monkey, count: 10 }
  life.choose(:jaguar)
  life.finish_errand()
  expect life.own_cord() == OwnCord { good: :jaguar, count: 10 }
}
