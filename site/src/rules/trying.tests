import ./bundle { Cord, Good }
import ./helpers { wamans_fish }

fn things_to_try(life: Life, generation: Size) -> List<Good> {
  Good.all.filter(good => {
    guess_to_try(life, HungCord { generation, cord: Cord { good, count: 1 } }) is not none
  })
}

test "the guess to try is the one that the cord's own runner made" {
  expect guess_to_try(Life { errand: each(14, 28) }, wamans_fish) == imagine(Life {}, :good(:fish))
}

test "he tries a guess just when it's unlike his own, and he has seen all that's in it" {
  // These are a herder's, a weaver's and a fowler's son, and so are runners 0, 1 and 2.
  (sinchi, rumi, usqu) = (Life { errand: 42 }, Life { errand: 56 }, Life { errand: 70 })
  few: List<Good> = [:macaw, :cup]
  expect [sinchi, rumi, usqu].map(life => things_to_try(life, 0)) == [[], Good.all, Good.all]
  expect [sinchi, rumi, usqu].map(life => things_to_try(life, 1)) == [few, [], few]
  expect [sinchi, rumi, usqu].map(life => things_to_try(life, 2)) == [[], [], []]
}

test "a keepsake keeps him from trying a guess at that thing, and at no other" {
  kusi = Life { errand: 14, keepsakes: [:good(:fish), :place(:forest)] }
  expect things_to_try(kusi, 0) == Good.all.filter(good => good != :fish)
}
