import test_tabs { BoundingBox, BrowserTab, TestColor, becomes_true, css, open_blank_tab }

with test_tabs

pub const hurry = "Hurry to the next visitor"

pub fn tab_with(life: Str?, width: Int = 1280, height: Int = 800) -> BrowserTab {
  tab = open_blank_tab()
  tab.resize(width, height)
  if min(width, height) < 500 { tab.add_touch_screen() }
  tab.set_frame_rate(4)
  tab.visit("/")
  tab.store(:unsent, "life", life, is_heard: false)
  tab.reload()
  tab
}

pub fn hurry_until(tab: BrowserTab, news: Str) {
  tab.click(hurry)
  expect becomes_true(30s, () => tab.has_text(css(".news"), news))
}

pub fn is_inside(box: BoundingBox, width: Int, height: Int) -> Bool {
  box.x >= 0.0
    and box.y >= 0.0
    and box.x + box.width <= F64(width)
    and box.y + box.height <= F64(height)
}

// Says whether one of a canvas's own pixels is white, however large it's shown.
pub fn is_wool_at(tab: BrowserTab, canvas: Str, x: Int, y: Int) -> Bool {
  zoom = tab.bounding_box(css(canvas)).height / 270.0
  tab.color_at(css(canvas), (F64(x) + 0.5) * zoom, (F64(y) + 0.5) * zoom)
    == TestColor { r: 0xf8, g: 0xf0, b: 0xdc, a: 255 }
}

// Looks at each patch of sky that a herd can have. Its rows of ten are centered in the sky.
pub fn herd_size(tab: BrowserTab, rows: Int = 4) -> Int {
  top = 23 + 17 * (4 - rows)
  patches = List.filled_by(10 * rows, index => (33 + index % 10 * 46, top + index / 10 * 34))
  patches.count(((x, y)) => [-3, 0, 4].any(aside => is_wool_at(tab, "#pass", x + aside, y)))
}

// Counts the white hundreds, tens and turns on the middle cord. It can't read a figure of eight.
pub fn knots_shown(tab: BrowserTab) -> List<Int> {
  [(43, 10, 1), (67, 10, 9), (170, 5, 9)].map(((top, spacing, room)) => {
    List
      .filled_by(room, index => top + spacing * index)
      .count(y => is_wool_at(tab, "#close-up", 69, y))
  })
}

// Reads each hung cord from its pixels, along a line that's beside the cord but crosses its knots.
pub fn hung_counts(tab: BrowserTab) -> List<Int> {
  List.filled_by(tab.count(css(".rafter li")), index => {
    drawing = css(".rafter li:nth-child({index + 1}) canvas")
    zoom = tab.bounding_box(drawing).width / 63.0
    [(100, 46, 10, 1), (10, 70, 10, 9), (1, 170, 5, 9)].sum(((worth, top, spacing, room)) => {
      heights = List.filled_by(room, knot => F64(top + spacing * knot) + 0.5)
      worth * heights.count(y => tab.color_at(drawing, 33.5 * zoom, y * zoom).r > 0x50)
    })
  })
}

// The road goes by as he runs, and changes color with the hour.
pub fn road(tab: BrowserTab) -> List<TestColor> {
  List.filled_by(
    24,
    index => tab.color_at(css("#pass"), F64(38 * index), F64(470 + index % 6 * 10)),
  )
}

pub fn is_available(tab: BrowserTab, control: Str) -> Bool {
  tab.attribute(control, "aria-disabled") != "true"
}

pub fn offered(tab: BrowserTab) -> List<Text> { tab.texts(css("option")) }
pub fn count_shown(tab: BrowserTab) -> Text { tab.texts(css("#count h2")).join("") }

pub fn click_times(tab: BrowserTab, control: Str, times: Int) {
  for _ in 0..times { tab.click(control) }
}
