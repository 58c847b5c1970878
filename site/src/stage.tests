import test_tabs { BoundingBox, BrowserTab, css, wait }
import ./helpers {
  count_shown, herd_size, hung_text, hurry_until, is_inside, is_wool_at, save_with_rafter, tab_with,
  wall,
}

with test_tabs

fn tab_on(errand: Int, width: Int, height: Int) -> BrowserTab {
  tab_with("\{\"errand\": {errand}}", width: width, height: height)
}

fn pass_and_cords(tab: BrowserTab) -> List<BoundingBox> {
  tab.bounding_boxes(css("#pass, #close-up, .cords button"))
}

test "on a phone that's on its side, the pass and the cords keep still from dawn to night" {
  set_time_limit(120s)
  tab = tab_on(2, 844, 390)
  at_first = pass_and_cords(tab)
  var datelines = Set<Text>()
  for _ in 0..30 {
    datelines.add(tab.texts(css(".dateline"))[0])
    wait(2s)
    expect pass_and_cords(tab) == at_first
  }

  for light in ["Dawn", "Day", "Dusk", "Night"] {
    expect datelines.any(dateline => dateline.ends_with("{light} at harvest."))
  }
}

const windows = List.filled_by(24, step => (360 + 40 * step, 800))
  + [(360, 640), (640, 360), (740, 360), (844, 390), (932, 430), (1920, 1080)]

fn layouts(tab: BrowserTab) -> List<List<BoundingBox>> {
  windows.map(((width, height)) => {
    tab.resize(width, height)
    pass_and_cords(tab)
  })
}

test "at any width, no dateline and no news moves the pass or the cords" {
  set_time_limit(6m)

  // Between them these have every stage, the longest season, and a long name and a short one.
  tab = tab_on(each(4, 13), 1280, 800)
  at_first = layouts(tab)
  var words = List<Text>()
  while not tab.has_text(css(".news"), "He gets his breath back") {
    wait(3s)
    latest = tab.texts(css(".dateline, .news"))
    if latest == words { continue }
    words = latest

    var shifted = List<(Int, Int)>()
    for index, layout in layouts(tab) {
      if layout != at_first[index] { shifted.push(windows[index]) }
    }

    expect shifted == []
  }
}

test "at 1280 by 800 the canvases are at twice their size, between the header and the news" {
  tab = tab_on(2, 1280, 800)
  expect tab.bounding_boxes(css("main > header, #pass, #close-up")) == [
    BoundingBox { x: 32.0, y: 0.0, width: 1216.0, height: 48.0 },
    BoundingBox { x: 32.0, y: 48.0, width: 960.0, height: 540.0 },
    BoundingBox { x: 992.0, y: 48.0, width: 256.0, height: 540.0 },
  ]

  news = tab.bounding_box(css(".news"))
  expect (news.x, news.y, news.width) == (32.0, 588.0, 1216.0)
}

// Returns the parts of the stage that a window of this size cuts off. The close-up has the
// numerals.
fn cut_off(tab: BrowserTab, width: Int, height: Int) -> List<Text> {
  parts: List<Text> = ["#pass", ".news", "#close-up", ".cords button", ".cords span"]
  parts.filter(part => not tab.bounding_boxes(css(part)).all(box => is_inside(box, width, height)))
}

test "a phone shows all 32 pineapples and their cord together, with no scrolling" {
  set_time_limit(120s)
  (width, height) = each((360, 640), (844, 390))
  tab = tab_on(2, width, height)
  wait(4s)
  expect tab.has_text(css(".news"), "Touch a cord")
  expect cut_off(tab, width, height) == []

  untouched = pass_and_cords(tab)
  tab.tap("Feel the cord of pineapples")
  wait(6s)
  expect pass_and_cords(tab) == untouched and cut_off(tab, width, height) == []
  expect count_shown(tab) == "32 pineapples"

  expect herd_size(tab) == 32

  // These are the tops of the 3 and the 2.
  expect [64, 72].all(x => is_wool_at(tab, "#close-up", x, 230))
}

const phones = [(360, 640), (375, 667), (360, 740), (390, 844), (430, 932)].flat_map(
  ((short, long)) => [(short, long), (long, short)]
)

test "either way up, a phone shows every bundle's cords, fit for a finger and plainly named" {
  set_time_limit(120s)
  tab = tab_on(each(0..4), 360, 640)
  wait(4s)
  for (width, height) in phones {
    tab.resize(width, height)
    expect (width, height, cut_off(tab, width, height)) == (width, height, [])
    expect not tab.overflows_horizontally(css("html, .dateline, .close-up"))

    panel = tab.bounding_box(css("#close-up"))
    numerals_end = panel.y + panel.height * 240.0 / 270.0
    names = tab.bounding_boxes(css(".cords span"))
    for index, cord in tab.bounding_boxes(css(".cords button")) {
      name = names[index]
      expect cord.width >= 40.0
      expect name.height >= 12.0 and name.y >= numerals_end
      expect (name.x + name.width / 2.0 - cord.x - cord.width / 2.0).abs() < 1.0

      padded = BoundingBox { ..name, x: name.x - 4.0, width: name.width + 8.0 }
      expect names.filter(other => other.overlaps(padded)) == [name]
    }
  }
}

test "either way up, a phone has room for the longest news, beside the pictures and the buttons" {
  set_time_limit(120s)
  tab = tab_on(13, 360, 640)
  hurry_until(tab, "walks down to the village")
  for (width, height) in phones {
    tab.resize(width, height)
    parts = tab.bounding_boxes(css("h1, .dateline, header button, #pass, #close-up, .news"))
    for part in parts {
      expect is_inside(part, width, height)
      expect parts.filter(other => other.overlaps(part)) == [part]
    }
  }
}

test "on a phone, no touched cord's outline crosses a name" {
  set_time_limit(120s)
  (width, height) = each((360, 640), (844, 390))
  tab = tab_on(2, width, height)
  wait(4s)
  for index, good in ["cotton plants", "pineapples", "chilies"] {
    tab.tap("Feel the cord of {good}")
    outline = tab.bounding_boxes(css(".cords .outline"))[index]
    names = tab.bounding_boxes(css(".cords span"))
    expect outline.width >= 40.0 and outline.height >= 240.0 and names.size == 3

    // A name rises by four pixels when it beckons.
    expect names.all(name => name.y - 4.0 > outline.y + outline.height)
  }
}

// A place in the window.
data Point { x: F64, y: F64 }

// A finger lands on whatever is uppermost at that place.
fn tap_at(tab: BrowserTab, point: Point) {
  page = tab.bounding_box(css("main"))
  tab.finger_down(css("main"), point.x - page.x, point.y - page.y)
  tab.finger_up()
}

fn first_and_last_letters(tab: BrowserTab, name: Str) -> List<Point> {
  box = tab.bounding_box(css(".cords span", text: name))
  [box.x + 3.0, box.x + box.width - 3.0].map(x => Point { x, y: box.y + box.height / 2.0 })
}

test "a tap on either end of a name feels that name's cord" {
  set_time_limit(120s)
  (width, height) = each((360, 640), (844, 390), (820, 1180))
  end = each(0, 1)
  tab = tab_on(2, width, height)
  wait(4s)
  tab.click("Pause")
  cords: List<(Text, Text)> = [
    ("cotton plants", "1 cotton plant"),
    ("pineapples", "32 pineapples"),
    ("chilies", "122 chilies"),
  ]

  for (name, count) in cords {
    tap_at(tab, first_and_last_letters(tab, name)[end])
    wait(6s)
    expect count_shown(tab) == count
  }
}

test "a tap on the end of the royal litters brings the toy litter" {
  set_time_limit(120s)
  tab = tab_on(11, 360, 640)
  wait(4s)
  tap_at(tab, first_and_last_letters(tab, "royal litters")[1])
  wait(4s)
  expect count_shown(tab) == "3 royal litters"
  hurry_until(tab, "for once isn't running")
  wait(8s)
  expect tab.has_text(css(".news"), "leaves him a toy litter")
  tab.reload()
  expect wall(tab) == ["a toy litter"]
}

// `point_at` fails the test if anything else would get a touch at that point.
fn expect_nothing_over(tab: BrowserTab, target: Str) {
  box = tab.bounding_box(target)
  for x in [1.0, box.width - 1.0] {
    for y in [1.0, box.height - 1.0] { tab.point_at(target, x, y) }
  }
}

// Between them these have every layout, and names on one line and on two.
const phones_to_desks = [
  (320, 568), (360, 640), (720, 1280), (568, 320), (844, 390), (721, 800), (820, 1180), (1160, 800),
  (1920, 1080),
]

test "in any window, a touch anywhere on a bundle's cord or on its name reaches that cord" {
  set_time_limit(6m)
  tab = tab_on(each(0..4), 360, 640)
  wait(4s)
  tab.click("Pause")

  // The names keep still once a cord has been touched.
  tab.click(css("#pass"))
  wait(20s)
  for (width, height) in phones_to_desks {
    tab.resize(width, height)
    expect tab.bounding_boxes(css(".cords button")).all(cord => cord.width >= 40.0)
    for cord in 1..=3 {
      expect_nothing_over(tab, css(".cords button:nth-child({cord}) span"))
      expect_nothing_over(tab, css(".cords button:nth-child({cord}) .outline"))
    }
  }
}

test "in any window, a hung cord's name is within its own button, and is clear when it's out" {
  set_time_limit(120s)
  rafter = ["cotton", "pineapple", "litter"].map(good => hung_text(0, good, 5))
  tab = tab_with(save_with_rafter(`"errand":14`, rafter))
  tab.click("Feel Waman's cord of cotton plants")
  for (width, height) in phones_to_desks {
    tab.resize(width, height)
    cords = tab.bounding_boxes(css(".rafter button"))
    expect cords.all(cord => cords.filter(other => other.overlaps(cord)) == [cord])
    expect not tab.overflows_horizontally(css(".rafter button"))
    expect_nothing_over(tab, css("#cord-out span"))
  }
}
