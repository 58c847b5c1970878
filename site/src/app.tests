import test_tabs { BrowserTab, becomes_true, css, wait }
import ./helpers {
  begin_again, blank_tab, click_times, count_shown, herd_size, hurry, hurry_until, is_wool_at,
  runner, tab_with, tab_with_first_bundle, wall, with_fish,
}
import ./rules/cues { Cue }

with test_tabs

test "touching the fish cord gathers ten clouds for each knot, until there are forty" {
  set_time_limit(120s)
  tab = tab_with_first_bundle()
  tab.click("Feel the cord of fish")
  wait(1s)
  expect herd_size(tab) == 10
  expect count_shown(tab) == "10…"
  wait(5s)
  expect herd_size(tab) == 40
  expect tab.texts(css(".thoughts h2")) == ["40 fish", "from the sea"]
  expect tab.texts(css("#count li")) == ["a llama", "a potato leaf"]
  expect tab.has_text(css("#count"), "small llamas, with fins")
  expect tab.has_text(css("#place"), "a potato terrace that moves")
  expect tab.texts(css(".news")) == ["There are two more cords to feel."]
}

test "nothing that's listed for Mayta's two fish is listed for his sea" {
  set_time_limit(120s)
  tab = tab_with(`{"errand": 28}`)
  wait(4s)
  tab.click("Feel the cord of fish")
  wait(3s)
  expect tab.texts(css(".thoughts h2")) == ["2 fish", "from the sea"]
  (fish, sea) = (tab.texts(css("#count li")), tab.texts(css("#place li")))
  expect not fish.is_empty() and not sea.is_empty()
  expect fish.filter(thing => sea.has(thing)) == []
}

test "each button lies over its own cord" {
  tab = tab_with_first_bundle()
  panel = tab.bounding_box(css("#close-up"))
  reds = ["fish", "rafts", "crabs"].map(name => {
    button = tab.bounding_box("Feel the cord of {name}")
    tab.color_at(css("#close-up"), button.x + button.width / 2.0 - panel.x, 44.0).r
  })

  expect reds == [0xe8, 0xc9, 0x6c]
}

test "touching a cord again hurries him, and touching another drops the count" {
  set_time_limit(120s)
  tab = tab_with_first_bundle()
  click_times(tab, "Feel the cord of crabs", 5)
  expect count_shown(tab) == "100 + 10 + 10 + 1…"
  tab.press_in("Feel the cord of rafts", "enter")
  wait(4s)
  expect count_shown(tab) == "3 rafts"
  expect tab.texts(css(".news")) == ["There are two more cords to feel."]
}

test "one hurrying touch too many doesn't wipe out the forty fish" {
  set_time_limit(120s)
  tab = tab_with_first_bundle()
  target = each("Feel the cord of fish", css("#pass"))

  // One touch starts him, four reach the knots, and the sixth finds the end of the cord.
  for _ in 0..7 {
    tab.click(target)
    wait(250ms)
  }

  expect count_shown(tab) == "40 fish"
}

test "a trumpet comes first, and there's no cord to feel until the bundle arrives" {
  tab = blank_tab()
  tab.visit("/")
  expect tab.texts(css(".dateline")) == ["Waman, aged 16. Dawn at sowing time."]
  expect tab.is_visible("A shell trumpet! Someone is bringing word from the sea.")
  tab.fire_event(css(".cords button:first-child"), "click")
  wait(4s)
  expect tab.count(css("#count")) == 0
  expect tab.texts(css(".cords span")) == ["fish", "rafts", "crabs"]
}

test "a traveler's fish corrects the sky, and it's still corrected after a reload" {
  set_time_limit(120s)
  tab = tab_with(`{"errand": 4}`)
  hurry_until(tab, "for once isn't running")
  expect tab.texts(css("#count li")) == ["a llama", "a potato leaf"]
  expect tab.count(css(".wall li")) == 0
  wait(8s)
  expect tab.has_text(css(".news"), "leaves him a dried fish")
  expect tab.has_text(css(".dateline"), "Waman, aged 28.")
  expect tab.texts(css(".ingredients li")) == ["a dried fish", "a terrace"]
  tab.reload()
  expect wall(tab) == ["a dried fish"]
  expect tab.has_text(css(".dateline"), "Waman, aged 31.")

  // The fish's belly shows on the wall by the west hut, which is where the next errand ends.
  hurry_until(tab, "He gets his breath back")
  expect is_wool_at(tab, "#pass", 123, 232)
}

test "after his last errand, a younger runner makes something else of the same count" {
  set_time_limit(120s)
  tab = tab_with(`{"errand": 13}`)
  hurry_until(tab, "That was Waman's last bundle.")
  count = count_shown(tab)
  expect tab.texts(css("#count li")) == ["a farmer", "his rope"]
  wait(8s)
  expect tab.has_text(css(".dateline"), "Kusi, aged 16.")
  expect count_shown(tab) == count
  expect tab.texts(css("#count li")) == ["a guinea pig", "his rope"]
}

test "the boy is handed the real monkey, and has to guess at the forest again" {
  set_time_limit(120s)
  tab = tab_with(`{"errand":13,"keepsakes":[{"place":"forest"},{"good":"monkey"}]}`)
  captions = css(".thoughts h2, .ingredients li")
  hurry_until(tab, "That was Waman's last bundle.")
  expect tab.texts(captions)
    == ["44 monkeys", "an orphaned monkey", "from the forest", "a palm seedling"]
  wait(10s)
  expect runner(tab) == "Kusi, aged 16" and wall(tab) == ["an orphaned monkey"]
  expect tab.texts(captions)
    == ["44 monkeys", "an orphaned monkey", "from the forest", "a spindle", "a ball of yarn"]
}

test "it fits a phone, with cords that are wide enough for a finger" {
  tab = tab_with_first_bundle()
  tab.resize(360, 740)
  expect not tab.overflows_horizontally(css("html"))
  expect tab.bounding_box("Feel the cord of fish").width >= 44.0
}

test "touching the pass itself goes through the cords in turn" {
  tab = tab_with_first_bundle()
  click_times(tab, css("#pass"), 6)
  expect count_shown(tab) == "40 fish"
  wait(2s)
  click_times(tab, css("#pass"), 5)
  expect count_shown(tab) == "3 rafts"
}

test "the sound is off until it's asked for, and a count goes on as usual with it" {
  tab = tab_with_first_bundle()
  expect tab.attribute("Sound", "aria-pressed") == "false"
  tab.click("Sound")
  expect tab.attribute("Sound", "aria-pressed") == "true"
  tab.click("Feel the cord of rafts")
  wait(4s)
  expect count_shown(tab) == "3 rafts"
}

type Listener {}

Listener is Speaker {
  fn play(self, _cue: Cue) {}
  fn hush(self) {}
}

fn heard() -> List<Cue> { Speaker.play.calls.map(call => call.args.cue) }

test "with the sound on, each knot is heard, and then the vision" with Speaker = Listener {} {
  tab = tab_with_first_bundle()
  expect heard() == []
  tab.click("Sound")
  click_times(tab, "Feel the cord of rafts", 2)
  wait(4s)
  expect heard() == [:trumpet, :knot(:one), :knot(:one), :knot(:one), :vision]
}

test "a trumpet sounds after Begin again, or after another tab's save" with Speaker = Listener {} {
  set_time_limit(120s)
  tab = tab_with_first_bundle()
  tab.click("Sound")
  expect heard() == [:trumpet]
  if each(true, false) {
    begin_again(tab)
  } else {
    // It waits until the tab is in view.
    tab.hide()
    tab.store(:unsent, "life", with_fish)
    wait(1s)
    expect heard() == [:trumpet]
    tab.show()
  }

  wait(2s)
  expect tab.has_text(css(".news"), "A shell trumpet!")
  expect heard() == [:trumpet, :trumpet]
}

test "turning the sound off cuts the trumpet short" with Speaker = Listener {} {
  tab = tab_with_first_bundle()
  tab.click("Sound")
  expect Speaker.hush.calls.size == 0
  tab.click("Sound")
  expect Speaker.hush.calls.size == 1
  tab.click("Feel the cord of rafts")
  wait(4s)
  expect heard() == [:trumpet]
}

test "nothing breaks under random clicks and reloads" {
  set_time_limit(120s)
  tab_with_first_bundle().run_random_steps(40)
}
