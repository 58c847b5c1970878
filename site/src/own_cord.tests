import test_tabs { BoundingBox, BrowserTab, becomes_true, css, wait }
import ./helpers {
  click_times, count_shown, herd_size, hurry, hurry_until, is_available, is_inside, is_paused,
  knots_shown, offered, road, tab_with,
}

with test_tabs

fn controls(tab: BrowserTab) -> List<BoundingBox> {
  tab.bounding_boxes(css("#own-cord button, #own-cord select, .cord-out-controls button"))
}

fn expect_all_in_view(tab: BrowserTab, width: Int, height: Int) {
  boxes = controls(tab)
  expect boxes.size == 8
  for box in boxes + tab.bounding_boxes(css("#pass, .news, #close-up")) {
    expect is_inside(box, width, height)
  }

  for box in boxes {
    expect min(box.width, box.height) >= 40.0
      and boxes.filter(other => other.overlaps(box)) == [box]
  }
}

test "a visitor ties fish up to 140 and back, with every control in view and keeping still" {
  set_time_limit(120s)
  (width, height) = each((1280, 800), (360, 640), (844, 390))
  tab = tab_with(none, width: width, height: height)
  tab.fire_event("Tie a cord", "click")
  expect not is_available(tab, "Tie a cord") and not tab.is_visible("Put it away")
  wait(4s)
  click_times(tab, "Feel the cord of fish", 5)
  expect not is_available(tab, "Tie a cord")
  tab.click("Feel the cord of fish")
  opener = tab.bounding_box("Tie a cord")
  expect is_inside(opener, width, height) and min(opener.width, opener.height) >= 40.0

  tab.click("Tie a cord")
  wait(1s)
  expect offered(tab) == ["fish"] and tab.is_visible("Put it away")
  expect (knots_shown(tab), herd_size(tab), count_shown(tab)) == ([0, 0, 0], 0, "")
  at_first = controls(tab)
  tab.click("Untie a one")
  expect tab.has_text(css(".news"), "That would go below 0")
  tab.type("What it counts", "fish")
  click_times(tab, "Tie a ten", 2)
  click_times(tab, "Tie a one", 3)
  wait(2s)
  expect tab.texts(css(".thoughts h2")) == ["23 fish", "from the sea"]
  expect herd_size(tab, rows: 3) == 23
  expect tab.texts(css(".ingredients li")) == ["a llama", "a potato leaf", "a terrace"]

  steps: List<(Text, Int, Text, List<Int>, Text)> = [
    ("Tie a one", 7, "30 fish", [0, 3, 0], "ten ones become a ten"),
    ("Untie a one", 1, "29 fish", [0, 2, 9], "breaks a ten into ten ones"),
    ("Tie a hundred", 1, "129 fish", [1, 2, 9], "He ties a hundred."),
    ("Tie a ten", 1, "139 fish", [1, 3, 9], "He ties a ten."),
    ("Tie a ten", 1, "139 fish", [1, 3, 9], "above 140"),
    ("Tie a one", 1, "140 fish", [1, 4, 0], "ten ones become a ten"),
    ("Tie a one", 1, "140 fish", [1, 4, 0], "above 140"),
    ("Untie a ten", 4, "100 fish", [1, 0, 0], "He unties a ten."),
    ("Untie a one", 1, "99 fish", [0, 9, 9], "a hundred into ten tens, and a ten into ten ones"),
    ("Untie a hundred", 1, "99 fish", [0, 9, 9], "below 0"),
  ]

  for (control, times, count, knots, news) in steps {
    click_times(tab, control, times)
    expect (count_shown(tab), knots_shown(tab)) == (count, knots)
    expect tab.has_text(css(".news"), news) and controls(tab) == at_first
    expect_all_in_view(tab, width, height)
  }
}

test "putting his cord away goes back to a paused count, which still decides the gift" {
  set_time_limit(120s)
  tab = tab_with(`{"errand": 1}`)
  wait(6s)
  tab.click("Pause")
  click_times(tab, "Feel the cord of monkeys", 9)
  expect count_shown(tab) == "7 monkeys"
  click_times(tab, "Feel the cord of jaguars", 4)
  (spot, hour) = (road(tab), tab.texts(css(".dateline")))

  tab.click("Tie a cord")
  expect offered(tab) == ["monkeys"]
  click_times(tab, "Tie a one", 5)
  tab.click(css("#pass"))
  tab.fire_event(hurry, "click")
  wait(60s)
  expect count_shown(tab) == "5 monkeys"
  tab.click("Put it away")
  expect count_shown(tab) == "10 + 10 + 10…" and is_paused(tab)
  expect becomes_true(10s, () => count_shown(tab) == "83 jaguars")
  expect (road(tab), tab.texts(css(".dateline"))) == (spot, hour)

  tab.click("Tie a cord")
  expect count_shown(tab) == "5 monkeys"
  tab.click("Put it away")
  hurry_until(tab, "for once isn't running")
  expect road(tab) != spot and not is_available(tab, "Tie a cord")
  wait(8s)
  expect tab.has_text(css(".news"), "leaves him a carved jaguar")
  expect not is_available(tab, "Tie a cord")

  // On the next errand it's as he left it.
  hurry_until(tab, "from the desert")
  tab.click("Tie a cord")
  expect count_shown(tab) == "5 monkeys"
  tab.type("What it counts", "jaguars")
  expect count_shown(tab) == "5 jaguars" and tab.texts(css("#count li")) == ["a carved jaguar"]
  tab.reload()
  tab.click("Tie a cord")
  expect count_shown(tab) == "5 jaguars" and offered(tab) == ["monkeys", "jaguars"]
  expect tab.value("What it counts") == "jaguar"
}

test "his cord stops a pass that's hurrying, which then goes on at its usual pace" {
  set_time_limit(120s)
  tab = tab_with(`{"errand": 2, "felt": ["fish"]}`)
  tab.click(hurry)
  wait(1s)
  tab.click("Tie a cord")
  spot = road(tab)
  wait(10s)
  expect road(tab) == spot and not is_available(tab, hurry) and not is_available(tab, "Pause")
  tab.click("Put it away")
  wait(1s)
  expect road(tab) != spot and tab.count(css("[aria-pressed=true]")) == 0
}

test "a cord can be tied by keyboard, which keeps its place" {
  set_time_limit(120s)
  tab = tab_with(`{"felt": ["fish", "crab"]}`)
  tab.press_in("Tie a cord", "enter")
  for key in ["tab", "tab", "enter", "tab", "space", "tab", "tab", "tab", "enter", "tab", "down"] {
    tab.press(key)
  }

  expect count_shown(tab) == "91 crabs"
  for key in ["tab", "enter"] { tab.press(key) }
  expect tab.is_focused("Tie a cord")
}
