test "the first bundle is from the sea, and begins with forty fish" {
  expect for_errand(0).place == :sea
  expect for_errand(0).cords[0] == Cord { good: :fish, count: 40 }
}

test "a bundle has three cords from one place, and the next goes the other way" (errand: u32) {
  bundle = for_errand(errand)
  expect bundle.cords.size == 3
  expect bundle.cords.all(cord => cord.good.place == bundle.place)
  expect for_errand(Int(errand) + 1).place.is_west != bundle.place.is_west
}
