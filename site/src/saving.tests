// What the browser keeps, and what's made of a save that's damaged.
import test_tabs { BrowserTab, TabStorageArea, becomes_true, css, wait }
import ./helpers {
  begin_again, blank_tab, count_shown, hung_counts, hung_text, hurry, hurry_until, is_available,
  is_inside, notices, offered, road, runner, save_with_rafter, tab_with, wall, with_fish,
}

with test_tabs

test "an errand, a gift, a farewell and a fresh start each outlast a browser that's killed" {
  set_time_limit(120s)
  (errand, news, dateline, keepsakes) = each(
    (3, some("He gets his breath back"), "Waman, aged 28.", ""),
    (4, some("leaves him a dried fish"), "Waman, aged 31.", "a dried fish"),
    (13, some("walks down to the village"), "Kusi, aged 16.", ""),
    (15, none, "Waman, aged 16.", ""),
  )

  tab = tab_with("\{\"errand\": {errand}}")
  on_disk = tab.stored(:local, "life")
  if news is some(words) { hurry_until(tab, words) } else { begin_again(tab) }

  // A test can't kill the browser, so it does what that would: undoes the last minute of :local.
  for key in tab.stored_keys(:local) { tab.store(:local, key, none, is_heard: false) }
  tab.store(:local, "life", on_disk, is_heard: false)
  tab.close()

  reopened = blank_tab()
  reopened.visit("/")
  expect reopened.has_text(css(".dateline"), dateline)
  expect wall(reopened).join(", ") == keepsakes
}

test "a life that an earlier version saved goes on, until it's forgotten" {
  set_time_limit(120s)
  tab = blank_tab()
  tab.store(:local, "life", with_fish)
  tab.visit("/")
  expect tab.has_text(css(".dateline"), "Waman, aged 31.")
  hurry_until(tab, "He gets his breath back")
  tab.reload()
  expect tab.has_text(css(".dateline"), "Waman, aged 34.")
  expect wall(tab) == ["a dried fish"]

  begin_again(tab)
  expect tab.stored(:local, "life") == `{"errand":0,"keepsakes":[],"felt":[],"rafter":[]}`
}

test "the story goes on, with its gifts, until the browser has room to save it" {
  set_time_limit(120s)
  tab = tab_with(`{"errand": 4}`)
  tab.set_storage_full(true)
  hurry_until(tab, "leaves him a dried fish")
  tab.click(hurry)
  expect becomes_true(30s, () => tab.has_text(css(".dateline"), "aged 34."))
  expect wall(tab) == ["a dried fish"]

  tab.set_storage_full(false)
  expect becomes_true(30s, () => tab.has_text(css(".dateline"), "aged 37."))
  expect tab.stored(:unsent, "life")
    == `{"errand":7,"keepsakes":[{"good":"fish"}],"felt":["fish","monkey","cotton"],"rafter":[]}`
}

test "beginning again has to be confirmed, and outlasts a reload" {
  tab = tab_with(`{"errand": 15}`)
  tab.click("Begin again")
  tab.click("Cancel")
  expect tab.has_text(css(".dateline"), "Kusi, aged 19.")
  begin_again(tab)
  expect tab.has_text(css(".dateline"), "Waman, aged 16.")
  tab.reload()
  expect tab.has_text(css(".dateline"), "Waman, aged 16.")
}

test "the first errand is saved, even over a save that can't be read" {
  set_time_limit(120s)
  tab = tab_with(each(none, some("knots")))
  hurry_until(tab, "He gets his breath back")
  expect tab.stored(:unsent, "life") == `{"errand":1,"keepsakes":[],"felt":["fish"],"rafter":[]}`
}

const left_out = "Part of the save couldn't be read, and was left out. The rest was kept."
const started_over = "The save couldn't be read, so the story starts from the beginning."

const with_horses = save_with_rafter(`"errand":28,"keepsakes":[{"good":"fish"}]`, [
  hung_text(0, "fish", 23), hung_text(1, "horse", 5),
])

fn expect_all_but_the_horses(tab: BrowserTab) {
  expect runner(tab) == "Mayta, aged 16" and wall(tab) == ["a dried fish"]
  expect tab.texts(css(".rafter li")) == ["Waman's fish"] and hung_counts(tab) == [23]
}

test "a cord of horses is left out with a notice, and saving goes on from the rest" {
  set_time_limit(120s)
  (width, height) = each((360, 640), (844, 390), (1280, 800))
  tab = tab_with(with_horses, width: width, height: height)
  expect_all_but_the_horses(tab)
  expect notices(tab) == [left_out] and is_inside(tab.bounding_box(css(".toast")), width, height)
  wait(4s)
  notice = tab.bounding_box(css(".toast"))
  expect not tab.bounding_boxes(css(".controls, .close-up, .news"))
    .any(part => part.overlaps(notice))
  tab.click("Dismiss")
  expect notices(tab) == []
  parts = tab.bounding_boxes(css("#pass, .news, .cords button, .cords span"))
  expect parts.size == 8 and parts.all(part => is_inside(part, width, height))

  tab.click("Feel the cord of fish")
  wait(3s)
  expect count_shown(tab) == "2 fish" and notices(tab) == []
  tab.reload()
  expect_all_but_the_horses(tab)
  expect notices(tab) == []
}

test "a bad keepsake, memory, cord of his own and hung cord are each left out" {
  set_time_limit(120s)
  tab = tab_with(
    `{"errand":14,"keepsakes":["horse",{"good":"macaw"}],"felt":["horse","crab"],"tied":{"good":"crab","count":141},"rafter":[{"generation":0,"cord":{"good":"fish","count":0}}]}`
  )

  expect runner(tab) == "Kusi, aged 16" and wall(tab) == ["an elderly macaw"]
  expect hung_counts(tab) == [] and notices(tab) == [left_out]
  tab.click("Tie a cord")
  expect tab.has_text(css(".news"), "own cord is bare") and offered(tab) == ["crabs", "macaws"]
}

test "a save whose only keepsake is bad keeps its errand, and the notice outlasts the next save" {
  set_time_limit(120s)
  tab = tab_with(`{"errand":2,"keepsakes":["horse"]}`)
  expect runner(tab) == "Waman, aged 22" and wall(tab) == [] and notices(tab) == [left_out]
  wait(20s)
  expect tab.stored(:unsent, "life") == `{"errand":2,"keepsakes":[],"felt":["cotton"],"rafter":[]}`
  expect notices(tab) == [left_out]
}

test "a dismissed notice comes back until something is saved, and a cord that was kept is hung" {
  set_time_limit(120s)
  tab = tab_with(`{"errand":13,"felt":["horse"],"tied":{"good":"crab","count":9}}`)
  expect notices(tab) == [left_out] and not is_available(tab, "Tie a cord")
  tab.click("Pause")
  tab.click("Dismiss")
  expect notices(tab) == []
  tab.reload()
  expect notices(tab) == [left_out]

  hurry_until(tab, "walks down to the village")
  tab.reload()
  expect runner(tab) == "Kusi, aged 16" and notices(tab) == []
  expect tab.texts(css(".rafter li")) == ["Waman's crabs"] and hung_counts(tab) == [9]
}

test "a save that can't be read starts the story from the beginning, and the page says so" {
  set_time_limit(120s)
  tab = tab_with(each("knots", `{"errand":-3}`))
  expect runner(tab) == "Waman, aged 16" and notices(tab) == [started_over]
}

test "a first visit has no notice, and nor has a sound save" {
  set_time_limit(120s)
  tab = tab_with(each(none, some(`{"errand":3,"keepsakes":[{"good":"fish"}]}`)))
  expect notices(tab) == []
}

const went_on = "The save couldn't be read, so the story goes on from where this tab was."

// A tab that's frozen doesn't hear of another's save.
type Way = at_opening | from_an_earlier_version | heard | unheard

test "however a damaged save reaches a tab, it's told of just once, and before it's saved over" {
  set_time_limit(4m)
  (way, is_readable) = (each(Way.all), each(true, false))
  damaged = if is_readable { `{"errand":2,"felt":["horse"]}` } else { "knots" }
  area = if way == :from_an_earlier_version { TabStorageArea.local } else { TabStorageArea.unsent }
  tab = tab_with(if area == :local { none } else { some(`{"errand":2}`) })
  tab.store(area, "life", damaged, is_heard: way == :heard)
  if way is :at_opening | :from_an_earlier_version { tab.reload() }

  (notice, age) = match (is_readable, way) {
    (true, _) => (left_out, 22)
    (false, :heard | :unheard) => (went_on, 22)
    (false, _) => (started_over, 16)
  }

  expect becomes_true(30s, () => notices(tab) != [] or tab.stored(area, "life") != damaged)
  expect notices(tab) == [notice] and runner(tab) == "Waman, aged {age}"
  tab.click("Dismiss")
  hurry_until(tab, "He gets his breath back")
  expect notices(tab) == []
  tab.reload()
  expect notices(tab) == [] and runner(tab) == "Waman, aged {age + 3}"
}

test "an earlier version's save doesn't stand in for one that can't be read" {
  set_time_limit(120s)
  tab = tab_with("knots")
  tab.store(:local, "life", `{"errand":5}`, is_heard: false)
  tab.reload()
  expect runner(tab) == "Waman, aged 16" and notices(tab) == [started_over]
}

test "two tabs that open a damaged save are both told, and share what was kept" {
  set_time_limit(120s)
  (first, second) = (tab_with(with_horses), tab_with(with_horses))
  for tab in [first, second] { tab.click("Tie a cord") }
  for tab in [first, second, first] { tab.click("Tie a one") }
  wait(1s)
  for tab in [first, second] {
    expect_all_but_the_horses(tab)
    expect count_shown(tab) == "3 fish" and notices(tab) == [left_out]
  }
}

test "damaged saves that keep coming don't pile up notices" {
  set_time_limit(120s)
  tab = tab_with(with_horses)
  for count in 6..9 {
    tab.store(:unsent, "life", with_horses.replace("5", "{count}"))
  }

  expect notices(tab) == [left_out]
}

test "a repeated keepsake counts once, in its first place, with no notice" {
  set_time_limit(120s)
  tab = tab_with(`{"errand":13,"keepsakes":[{"good":"fish"},{"good":"macaw"},{"good":"fish"}]}`)
  expect wall(tab) == ["a dried fish", "an elderly macaw"] and notices(tab) == []
  hurry_until(tab, "walks down to the village")
  expect runner(tab) == "Kusi, aged 16" and wall(tab) == ["an elderly macaw"] and notices(tab) == []
}

test "an errand above 1,000,000,000 can't be read" {
  set_time_limit(120s)
  tab = tab_with(each(`{"errand":1000000001}`, `{"errand":72057594037927936}`))
  expect runner(tab) == "Waman, aged 16" and notices(tab) == [started_over]
}

test "the story goes on from errand 1,000,000,000, and a reload says that it's past the limit" {
  set_time_limit(4m)
  tab = tab_with(`{"errand":1000000000}`)
  expect runner(tab) == "Rumi, aged 34" and notices(tab) == []
  wait(3m)
  expect runner(tab) == "Rumi, aged 43" and notices(tab) == []
  spot = road(tab)
  wait(10s)
  expect road(tab) != spot
  tab.reload()
  expect runner(tab) == "Waman, aged 16" and notices(tab) == [started_over]
}

test "nothing breaks under random clicks in a life that can be read, but that no play could make" {
  set_time_limit(120s)
  unborn = hung_text(72_057_594_037_927_936, "cup", 140)
  rest = `"errand":13,"felt":["fish","fish"],"tied":{"good":"crab","count":9}`
  tab = tab_with(save_with_rafter(rest, [unborn, unborn]))
  expect hung_counts(tab) == [140, 140] and notices(tab) == []
  tab.click("Tie a cord")
  expect count_shown(tab) == "9 crabs"
  tab.run_random_steps(40)
}
