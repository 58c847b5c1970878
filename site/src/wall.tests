fn columns(card: Picture, left: Int) -> Picture {
  var half = Picture(100, card.height)
  half.paste_centered(card, card.width / 2 - left, card.height / 2)
  half
}

test "a card has this runner's own guess on the left, and the real thing on the right" {
  fish = Subject.good(:fish)
  herders = before_and_after(Life { keepsakes: [fish] }, fish)
  weavers = before_and_after(Life { errand: 14, keepsakes: [fish] }, fish)
  expect columns(herders, 0) != columns(weavers, 0)
  expect columns(herders, 124) == columns(weavers, 124)
}
