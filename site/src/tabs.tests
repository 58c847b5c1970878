// Tabs that share one life.
import test_tabs { becomes_true, css, wait }
import ./helpers {
  begin_again, blank_tab, click_times, count_shown, feel_to_end, hung_counts, hung_text, hurry,
  hurry_until, is_available, is_paused, knots_shown, road, runner, save_with_rafter, tab_with,
  tab_with_first_bundle, wall, with_fish,
}

with test_tabs

test "a second tab that's running behind takes up the gift, and doesn't save over it" {
  set_time_limit(120s)
  tab = tab_with(`{"errand": 4}`)
  other = blank_tab()
  other.visit("/")
  hurry_until(tab, "leaves him a dried fish")
  hurry_until(other, "He gets his breath back")
  tab.reload()
  expect tab.has_text(css(".dateline"), "aged 34.")
  for either in [tab, other] { expect wall(either) == ["a dried fish"] }
}

test "a tab that never heard of another's gift takes it up, and doesn't save over it" {
  set_time_limit(120s)

  // The first thing that it has to save is a new memory, or else the end of its errand.
  tab = tab_with(each(`{"errand": 3}`, `{"errand": 3, "felt": ["lord"]}`))
  tab.store(:unsent, "life", with_fish, is_heard: false)
  tab.click(hurry)
  expect becomes_true(30s, () => not tab.has_text(css(".dateline"), "aged 25."))
  expect tab.stored(:unsent, "life") == with_fish
  expect wall(tab) == ["a dried fish"]
  expect tab.has_text(css(".dateline"), "aged 31.")
}

test "when two tabs are given different gifts at once, the one that was saved first stays" {
  set_time_limit(120s)
  (first, second) = (tab_with(`{"errand": 4}`), tab_with(`{"errand": 4}`))
  wait(4s)
  first.click("Feel the cord of fish")
  second.click("Feel the cord of crabs")
  for tab in [first, second] { tab.click(hurry) }
  expect becomes_true(30s, () => [first, second].any(tab => tab.count(css(".wall li")) == 1))
  gifts = wall(first) + wall(second)
  wait(1s)
  first.reload()
  for tab in [first, second] { expect gifts.all(gift => wall(tab) == [gift]) }
}

test "a new memory is saved at once, and doesn't send another tab back to its trumpet" {
  set_time_limit(120s)
  (tab, other) = (tab_with_first_bundle(), tab_with_first_bundle())
  click_times(tab, "Feel the cord of rafts", 5)
  expect tab.stored(:unsent, "life") == `{"errand":0,"keepsakes":[],"felt":["raft"],"rafter":[]}`
  wait(1s)
  expect other.has_text(css(".news"), "He runs with a bundle")

  begin_again(tab)
  wait(1s)
  expect other.has_text(css(".news"), "A shell trumpet!")
}

test "a tab that never heard of another's memory keeps both that and its own gift" {
  set_time_limit(120s)
  tab = tab_with(`{"errand": 4}`)
  hurry_until(tab, "for once isn't running")
  tab.store(:unsent, "life", `{"errand":4,"felt":["fish","crab"]}`, is_heard: false)
  wait(8s)
  expect tab.has_text(css(".news"), "leaves him a dried fish")
  expect tab.stored(:unsent, "life")
    == `{"errand":5,"keepsakes":[{"good":"fish"}],"felt":["fish","crab"],"rafter":[]}`
}

const five_jaguars =
  `{"errand":2,"keepsakes":[{"good":"jaguar"}],"tied":{"good":"jaguar","count":5}}`

test "two tabs tie the same cord, and neither one's runner loses his place" {
  set_time_limit(120s)
  (first, second) = (tab_with(five_jaguars), tab_with(five_jaguars))
  first.click("Tie a cord")
  wait(19s)
  second.click("Pause")
  wait(1s)
  (spot, words) = (road(second), second.texts(css(".dateline, .news")))
  first.click("Tie a ten")
  wait(1s)
  expect (road(second), second.texts(css(".dateline, .news"))) == (spot, words)
  second.click("Tie a cord")
  expect count_shown(second) == "15 jaguars"

  for tab in [second, first, second] { tab.click("Tie a one") }
  wait(1s)
  for tab in [first, second] {
    expect (count_shown(tab), knots_shown(tab)) == ("18 jaguars", [0, 1, 8])
  }
}

test "a tab that never heard of another's knot or errand adds its own knot to them" {
  set_time_limit(120s)
  (errand, age) = each((2, 22), (3, 25))
  tab = tab_with(five_jaguars)
  tab.click("Tie a cord")
  tab.store(
    :unsent,
    "life",
    five_jaguars.replace("2", "{errand}").replace("5", "15"),
    is_heard: false,
  )
  tab.click("Tie a one")
  expect count_shown(tab) == "16 jaguars" and tab.has_text(css(".dateline"), "aged {age}.")
}

test "his cord stays out when another tab ends an errand, but not after a farewell or a new start" {
  set_time_limit(120s)
  tab = tab_with(five_jaguars)
  tab.click("Pause")
  tab.click("Tie a cord")
  tab.store(:unsent, "life", five_jaguars.replace("2", "3"))
  expect count_shown(tab) == "5 jaguars" and tab.has_text(css(".dateline"), "aged 25.")
  tab.store(:unsent, "life", each(`{"errand":14,"keepsakes":[{"good":"jaguar"}]}`, `{}`))
  expect count_shown(tab) == "" and tab.has_text(css(".news"), "He runs with a bundle")
}

test "a paused tab follows another tab's errand, and stays paused" {
  set_time_limit(120s)
  (first, second) = (tab_with(`{"errand":2}`), tab_with(`{"errand":2}`))
  wait(4s)
  first.click("Pause")
  hurry_until(second, "He gets his breath back")
  second.click("Pause")
  expect runner(first) == "Waman, aged 25" and is_paused(first)
  expect first.has_text(css(".news"), "He runs with a bundle from Cusco.")

  words = first.screen()
  wait(30s)
  expect first.screen() == words
  first.click("Feel the cord of gold cups")
  expect becomes_true(10s, () => count_shown(first) == "29 gold cups")
}

test "another tab's farewell puts a hung cord away, and leaves it on the rafter" {
  set_time_limit(120s)
  save = save_with_rafter(`"errand":27`, [hung_text(0, "fish", 5)])
  (first, second) = (tab_with(save), tab_with(save))
  feel_to_end(first, "Feel Waman's cord of fish")
  expect first.is_visible("Put it away")
  hurry_until(second, "That was Kusi's last bundle.")
  expect becomes_true(10s, () => second.has_text(css(".news"), "Kusi walks down to the village"))
  expect runner(first) == "Mayta, aged 16"
  expect first.is_visible("A shell trumpet! Someone is bringing word from the sea.")
  expect not first.is_visible("Put it away") and not is_available(first, "Tie a cord")
  expect first.texts(css(".rafter li")) == ["Waman's fish"] and hung_counts(first) == [5]
}
