// Pause and Hurry.
import test_tabs { becomes_true, css, wait }
import ./helpers {
  blank_tab, count_shown, hurry, is_paused, runner, tab_with, tab_with_first_bundle, wall,
}

with test_tabs

test "while the pass is paused he keeps the bundle, and its cords can still be counted" {
  set_time_limit(120s)
  tab = tab_with_first_bundle()
  tab.click("Pause")
  tab.click("Feel the cord of crabs")
  wait(60s)
  expect count_shown(tab) == "126 crabs"
  expect tab.texts(css(".dateline")) == ["Waman, aged 16. Dawn at sowing time."]
  tab.click("Pause")
  wait(8s)
  expect tab.texts(css(".dateline")) == ["Waman, aged 16. Day at sowing time."]
}

test "paused at the far hut, he keeps the bundle after his count, until Pause is let go" {
  set_time_limit(120s)
  tab = blank_tab()
  tab.visit("/")
  expect becomes_true(5s, () => tab.has_text(css(".news"), "He runs with a bundle"))
  wait(27s)
  tab.click("Feel the cord of crabs")
  wait(3s)
  expect count_shown(tab).ends_with("…")
  tab.click("Pause")
  wait(20s)
  expect count_shown(tab) == "126 crabs"
  expect tab.texts(css(".cords span")) == ["fish", "rafts", "crabs"]
  tab.click("Feel the cord of rafts")
  wait(4s)
  expect count_shown(tab) == "3 rafts"
  tab.click("Pause")
  wait(1s)
  expect tab.has_text(css(".news"), "The bundle goes on without him.")
}

test "someone who asks for less motion gets a still pass, with a bundle to feel" {
  tab = blank_tab()
  tab.set_reduced_motion(true)
  tab.visit("/")
  expect is_paused(tab)
  tab.click("Feel the cord of rafts")
  wait(4s)
  expect count_shown(tab) == "3 rafts"
}

test "hurrying stops at a touch, or when a visitor comes" {
  set_time_limit(120s)
  tab = tab_with_first_bundle()
  tab.click(hurry)
  expect tab.attribute(hurry, "aria-pressed") == "true"
  tab.click("Feel the cord of rafts")
  expect tab.attribute(hurry, "aria-pressed") == "false"
  tab.click(hurry)
  expect becomes_true(20s, () => tab.has_text(css(".news"), "for once isn't running"))
  expect tab.attribute(hurry, "aria-pressed") == "false"
  expect tab.texts(css(".dateline")) == ["Waman, aged 19. Day in the rains."]
}

test "a hurry goes past 40 if he has both of its gifts, and on to the inspector at 49" {
  set_time_limit(120s)
  tab = tab_with(`{"errand":8,"keepsakes":[{"good":"fish"},{"place":"sea"}]}`)
  tab.click(hurry)
  expect becomes_true(60s, () => tab.has_text(css(".news"), "for once isn't running"))
  expect runner(tab) == "Waman, aged 49" and tab.attribute(hurry, "aria-pressed") == "false"
  wait(8s)
  expect tab.is_visible("An inspector hears what he pictures, and leaves him a small gold lord.")
  expect wall(tab) == ["a dried fish", "a wave carved in blue stone", "a small gold lord"]
}
