import test_tabs { BrowserTab, becomes_true, css, wait }
import ./helpers {
  begin_again, click_times, count_shown, feel_to_end, herd_size, hung_counts, hung_text, hurry,
  hurry_until, is_available, is_inside, is_paused, knots_shown, notices, offered, road, runner,
  save_with_rafter, tab_with, wall,
}

with test_tabs

const feel_fish = "Feel Waman's cord of fish"

test "Waman leaves 102 fish on the rafter, where they outlast Kusi's knots and a reload" {
  set_time_limit(120s)
  tab = tab_with(`{"errand":13,"keepsakes":[{"good":"fish"},{"good":"macaw"}]}`)
  tab.click("Tie a cord")
  expect offered(tab) == ["fish", "macaws"] and count_shown(tab) == ""
  tab.click("Tie a hundred")
  click_times(tab, "Tie a one", 2)
  expect count_shown(tab) == "102 fish" and tab.texts(css("#count li")) == ["a dried fish"]
  tab.click("Put it away")
  hurry_until(tab, "That was Waman's last bundle.")
  expect tab.has_text(css(".rafter"), "tie a cord of his own") and hung_counts(tab) == []
  expect not is_available(tab, "Tie a cord")
  wait(8s)
  expect tab.texts(css(".rafter")) == ["On the rafter Waman's fish"] and hung_counts(tab) == [102]
  expect not is_available(tab, "Tie a cord") and not is_available(tab, feel_fish)

  hurry_until(tab, "He gets his breath back")
  tab.click("Pause")
  tab.click("Tie a cord")
  expect offered(tab) == ["macaws"] and tab.has_text(css(".news"), "Kusi's own cord is bare")
  for sum in ["…", "100…", "100 + 1…", "100 + 1 + 1…", "102 fish"] {
    tab.click(feel_fish)
    expect count_shown(tab) == sum
  }

  wait(7s)
  expect tab.texts(css(".ingredients li"))
    == ["a guinea pig", "a weaver's comb", "a potato leaf", "a woven belt"]
  expect knots_shown(tab) == [1, 0, 2]
  tab.click("Tie a cord")
  expect offered(tab) == ["fish", "macaws"]
  tab.type("What it counts", "fish")
  click_times(tab, "Tie a one", 7)
  expect count_shown(tab) == "7 fish" and hung_counts(tab) == [102]
  tab.reload()
  expect hung_counts(tab) == [102]
}

const with_fish_hung = save_with_rafter(`"errand":14`, [hung_text(0, "fish", 102)])

test "touching a hung cord brings it and the whole pass into view" {
  set_time_limit(120s)
  (width, height) = each((360, 640), (844, 390), (1280, 800))
  tab = tab_with(with_fish_hung, width: width, height: height)
  tab.focus("Begin again")
  expect tab.bounding_box(css("#pass")).y < -200.0
  tab.click(feel_fish)
  for box in tab.bounding_boxes(css("#pass, #close-up, .news, .cord-out-controls button")) {
    expect is_inside(box, width, height) and min(box.width, box.height) >= 40.0
  }
}

test "a hung cord is hurried by keyboard or by the pass, and stays out through another tab's errand" {
  set_time_limit(120s)
  tab = tab_with(with_fish_hung)
  tab.click(hurry)
  tab.press_in(feel_fish, "enter")
  tab.press("enter")
  tab.click(css("#pass"))
  expect count_shown(tab) == "100 + 1…" and not is_available(tab, "Tie a cord")
  tab.store(:unsent, "life", with_fish_hung.replace("14", "15"))
  wait(4s)
  expect count_shown(tab) == "102 fish"
  wait(5s)
  tab.click(css("#pass"))
  expect count_shown(tab) == "…"
  tab.press_in("Put it away", "enter")
  expect tab.has_text(css(".news"), "A shell trumpet!")
    and tab.attribute(hurry, "aria-pressed") == "false"
  tab.reload()
  expect is_available(tab, "Tie a cord")
}

// Seven runners have left 2 to 8 pineapples.
const full_rafter = List.filled_by(7, runner => hung_text(runner, "pineapple", runner + 2))

test "an eighth cord moves the others along the rafter, and Begin again clears them all" {
  set_time_limit(120s)
  rest = `"errand":111,"felt":["crab"],"tied":{"good":"crab","count":139}`
  tab = tab_with(save_with_rafter(rest, full_rafter))
  expect hung_counts(tab) == [2, 3, 4, 5, 6, 7, 8]
  hurry_until(tab, "walks down to the village")
  expect hung_counts(tab) == [3, 4, 5, 6, 7, 8, 139]
  labels = tab.texts(css(".rafter li"))
  expect (labels[0], labels[5], labels[6])
    == ("Kusi's pineapples", "Katari's pineapples", "Waman's crabs")

  begin_again(tab)
  for _ in 0..2 {
    expect hung_counts(tab) == [] and not is_available(tab, "Tie a cord")
    tab.reload()
  }
}

test "with a full rafter and a cord to tie, nothing breaks under random clicks and reloads" {
  set_time_limit(120s)
  tab_with(save_with_rafter(`"errand":111,"felt":["crab"]`, full_rafter)).run_random_steps(40)
}

// Returns the news, the count, its pieces, and the pieces of its place.
fn words(tab: BrowserTab) -> List<Text> { tab.texts(css(".news, #count h2, .ingredients li")) }
fn thought(tab: BrowserTab) -> Text { tab.texts(css("#count p")).join("") }

const kusi_tries = "Kusi tries old Waman's guess first."
const kusi_pictures = "Kusi pictures what Waman tied, in his own way."

fn expect_llamas(tab: BrowserTab, count: Str) {
  expect words(tab) == [kusi_tries, count, "a llama", "a potato leaf", "a woven belt"]
  expect thought(tab)
    == "They go about in herds and are good dried, so they're small llamas, with fins."
}

fn expect_guinea_pigs(tab: BrowserTab, count: Str) {
  expect words(tab)
    == [kusi_pictures, count, "a guinea pig", "a weaver's comb", "a potato leaf", "a woven belt"]
  expect thought(tab).starts_with("Plump, quick and hard to hold")
}

test "Kusi tries Waman's llamas first, and then keeps to his own guinea pigs" {
  set_time_limit(120s)
  tab = tab_with(with_fish_hung)
  feel_to_end(tab, feel_fish)
  wait(3s)
  expect_llamas(tab, "102 fish")
  for time in [5s, 1m] {
    wait(time)
    expect_guinea_pigs(tab, "102 fish")
  }
}

test "Mayta tries Waman's jaguars and Kusi's macaws, both over his own reeds" {
  set_time_limit(120s)
  rafter = [hung_text(0, "jaguar", 7), hung_text(1, "macaw", 23)]
  tab = tab_with(save_with_rafter(`"errand":28`, rafter))
  feel_to_end(tab, "Feel Waman's cord of jaguars")
  wait(3s)
  expect words(tab)
    == ["Mayta tries old Waman's guess first.", "7 jaguars", "a fox", "a potato", "a reed"]
  wait(5s)
  expect words(tab)[1..] == ["7 jaguars", "a fox", "an egg", "a reed"]

  feel_to_end(tab, "Feel Kusi's cord of macaws")
  wait(3s)
  expect words(tab)
    == ["Mayta tries old Kusi's guess first.", "23 macaws", "a condor", "his pot", "a reed"]
  wait(5s)
  expect words(tab)[1..] == ["23 macaws", "a duck", "a feather", "a potato leaf", "a reed"]
}

test "Sinchi guesses as Waman did, so he has nothing to try" {
  set_time_limit(120s)
  tab = tab_with(save_with_rafter(`"errand":42`, [hung_text(0, "fish", 40)]))
  feel_to_end(tab, feel_fish)
  wait(3s)
  news = "Sinchi pictures what Waman tied, in his own way."
  expect words(tab) == [news, "40 fish", "a llama", "a potato leaf", "a terrace"]
  expect herd_size(tab) == 40
  tab.click("Feel the cord of fish")
  expect count_shown(tab) == "…"
}

test "Kusi tries the guess that Waman had before he was given a real fish" {
  set_time_limit(120s)
  tab = tab_with(`{"errand":13,"keepsakes":[{"good":"fish"},{"good":"macaw"}]}`)
  tab.click("Tie a cord")
  click_times(tab, "Tie a one", 5)
  expect tab.texts(css("#count h2, #count li")) == ["5 fish", "a dried fish"]
  tab.click("Put it away")
  hurry_until(tab, "That was Waman's last bundle.")
  hurry_until(tab, "He gets his breath back")
  tab.click("Pause")
  keepsakes = wall(tab)
  expect keepsakes.size == 1 and keepsakes[0].contains("an elderly macaw")

  feel_to_end(tab, feel_fish)
  wait(3s)
  expect_llamas(tab, "5 fish")
  wait(5s)
  expect_guinea_pigs(tab, "5 fish")
  for _ in 0..2 {
    expect wall(tab) == keepsakes and hung_counts(tab) == [5]
    tab.reload()
  }
}

test "touches do nothing until Kusi's own picture has formed, and then he tries Waman's again" {
  set_time_limit(120s)
  tab = tab_with(with_fish_hung)
  feel_to_end(tab, feel_fish)
  cord = each(feel_fish, "Feel the cord of fish")
  wait(1s)
  tab.click(cord)
  wait(2s)
  tab.click(css("#pass"))
  expect_llamas(tab, "102 fish")
  wait(2s)
  tab.click(cord)
  wait(3s)
  expect_guinea_pigs(tab, "102 fish")

  tab.click(css("#pass"))
  expect count_shown(tab) == "…"
  expect becomes_true(10s, () => count_shown(tab) == "102 fish")
  wait(3s)
  expect_llamas(tab, "102 fish")
  wait(5s)
  expect_guinea_pigs(tab, "102 fish")
}

test "his own cord skips the old guess, and a try leaves the paused pass where it was" {
  set_time_limit(120s)
  tab = tab_with(with_fish_hung)
  wait(6s)
  tab.click("Pause")
  (spot, hour) = (road(tab), tab.texts(css(".dateline")))

  feel_to_end(tab, feel_fish)
  wait(3s)
  expect_llamas(tab, "102 fish")
  tab.click("Tie a cord")
  expect offered(tab) == ["fish"]
  always(
    () => not tab.has_text(css(".thoughts"), "a llama"),
    () => {
      click_times(tab, "Tie a one", 3)
      wait(2s)
    },
  )

  expect words(tab)[1..]
    == ["3 fish", "a guinea pig", "a weaver's comb", "a potato leaf", "a woven belt"]
  tab.click("Put it away")
  wait(2s)
  expect (road(tab), tab.texts(css(".dateline"))) == (spot, hour)
  expect is_paused(tab)
}

test "on a phone, the pass, the news and the cord stay in view and keep still through a try" {
  set_time_limit(120s)
  (width, height) = each((360, 640), (844, 390))
  tab = tab_with(with_fish_hung, width: width, height: height)
  parts = css("#pass, .news, #close-up, #cord-out, .cord-out-controls button")
  feel_to_end(tab, feel_fish)
  wait(3s)
  expect_llamas(tab, "102 fish")
  at_first = tab.bounding_boxes(parts)
  expect at_first.size == 6 and at_first.all(box => is_inside(box, width, height))
  wait(5s)
  expect_guinea_pigs(tab, "102 fish")
  expect tab.bounding_boxes(parts) == at_first
}

test "beginning again during a try leaves Waman paused, with his first bundle and nothing else" {
  set_time_limit(120s)
  tab = tab_with(save_with_rafter(`"errand":14`, [hung_text(0, "fish", 5)]))
  tab.click("Pause")
  feel_to_end(tab, feel_fish)
  expect_llamas(tab, "5 fish")
  begin_again(tab)
  expect runner(tab) == "Waman, aged 16" and is_paused(tab) and notices(tab) == []
  expect ["fish", "rafts", "crabs"].all(things => is_available(tab, "Feel the cord of {things}"))
  expect not tab.is_visible("Put it away") and not is_available(tab, "Tie a cord")
  expect hung_counts(tab) == []
}

test "a lone one hangs as a figure of eight, so 121 crabs aren't taken for 122" {
  set_time_limit(120s)
  rafter = [hung_text(0, "lord", 1), hung_text(1, "crab", 121), hung_text(2, "crab", 122)]
  tab = tab_with(save_with_rafter(`"errand":42`, rafter))
  expect hung_counts(tab) == [1, 121, 122]
  feel_to_end(tab, "Feel Kusi's cord of crabs")
  expect runner(tab) == "Sinchi, aged 16"
  expect count_shown(tab) == "121 crabs" and knots_shown(tab) == [1, 2, 1]
}

test "a try during a paused rest goes back to that rest, and to the bundle's count" {
  set_time_limit(120s)
  tab = tab_with(save_with_rafter(`"errand":14`, [hung_text(0, "fish", 23)]))
  hurry_until(tab, "He gets his breath back")
  tab.click("Pause")
  resting = words(tab)
  expect count_shown(tab) == "29 cotton plants"

  feel_to_end(tab, feel_fish)
  wait(3s)
  expect_llamas(tab, "23 fish")
  expect herd_size(tab, rows: 3) == 23
  wait(5s)
  expect_guinea_pigs(tab, "23 fish")
  expect herd_size(tab, rows: 3) == 23
  tab.click("Put it away")
  expect words(tab) == resting and is_paused(tab)
}
