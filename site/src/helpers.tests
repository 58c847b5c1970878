import test_tabs { BoundingBox, BrowserTab, TestColor, becomes_true, css, open_blank_tab, wait }

with test_tabs

pub const hurry = "Hurry to the next visitor"

// Waman at 31, with a dried fish on his wall.
pub const with_fish = `{"errand":5,"keepsakes":[{"good":"fish"}]}`

pub fn blank_tab(width: Int = 1280, height: Int = 800) -> BrowserTab {
  tab = open_blank_tab()
  tab.resize(width, height)
  if min(width, height) < 500 { tab.add_touch_screen() }
  tab.set_frame_rate(4)
  tab
}

// A test can reach the :unsent area only while the page is open.
pub fn tab_with(life: Str?, width: Int = 1280, height: Int = 800) -> BrowserTab {
  tab = blank_tab(width: width, height: height)
  tab.visit("/")
  tab.store(:unsent, "life", life, is_heard: false)
  tab.reload()
  tab
}

pub fn tab_with_first_bundle() -> BrowserTab {
  tab = blank_tab()
  tab.visit("/")
  wait(4s)
  tab
}

// Returns a hung cord as it's saved. It doesn't use the page's own encoder, which could change.
pub fn hung_text(generation: Int, good: Str, count: Int) -> Text {
  "\{\"generation\":{generation},\"cord\":\{\"good\":\"{good}\",\"count\":{count}}}"
}

// Returns a save with these cords on its rafter. `rest` has its other fields.
pub fn save_with_rafter(rest: Str, cords: [Text]) -> Text {
  "\{{rest},\"rafter\":[{cords.join(",")}]}"
}

pub fn begin_again(tab: BrowserTab) {
  tab.click("Begin again")
  tab.click("Forget it all")
}

pub fn hurry_until(tab: BrowserTab, news: Str) {
  tab.click(hurry)
  expect becomes_true(30s, () => tab.has_text(css(".news"), news))
}

pub fn is_inside(box: BoundingBox, width: Int, height: Int) -> Bool {
  box.x >= 0.0
    and box.y >= 0.0
    and box.x + box.width <= F64(width)
    and box.y + box.height <= F64(height)
}

// A canvas on the page. Each of its own pixels covers `zoom` of the screen's.
data Canvas { tab: BrowserTab, target: Text, zoom: F64 }

fn canvas_in(tab: BrowserTab, selector: Str) -> Canvas {
  target = css(selector)
  height = tab.attribute(target, "height")?.to_float() else panic("that isn't a canvas")
  Canvas { tab, target, zoom: tab.bounding_box(target).height / height }
}

fn Canvas.at(self, x: Int, y: Int) -> TestColor {
  @tab.color_at(@target, (F64(x) + 0.5) * @zoom, (F64(y) + 0.5) * @zoom)
}

const wool = TestColor { r: 0xf8, g: 0xf0, b: 0xdc, a: 255 }

// Says whether one of a canvas's own pixels is white, however large it's shown.
pub fn is_wool_at(tab: BrowserTab, canvas: Str, x: Int, y: Int) -> Bool {
  canvas_in(tab, canvas).at(x, y) == wool
}

// A cloud is white at one of these, from the middle of its patch of sky, however it has drifted.
// The lower ones are beneath a plain cloud, and are for a figure that's dark in the middle.
const probes = [(-3, 0), (4, 0), (-3, 4), (0, 4), (4, 4)]

// Looks at each patch of sky that a herd can have. Its rows of ten are centered in the sky.
pub fn herd_size(tab: BrowserTab, rows: Int = 4) -> Int {
  (pass, top) = (canvas_in(tab, "#pass"), 19 + 17 * (4 - rows))
  patches = List.filled_by(10 * rows, index => (33 + index % 10 * 46, top + index / 10 * 34))
  patches.count(((x, y)) => probes.any(((aside, down)) => pass.at(x + aside, y + down) == wool))
}

// The row of pixels at the top of each knot that a cord can have. That row of a knot is unbroken,
// and reaches at least two pixels to each side of the cord's middle.
const hundred_rows = [43]
const ten_rows = List.filled_by(9, knot => 67 + 10 * knot)
const turn_rows = List.filled_by(9, turn => 169 + 5 * turn)

// A figure of eight starts higher than a long knot, and hangs over the rows of its first two turns.
const figure_of_eight_row = 167

// Returns a cord's hundreds, tens and ones. A lone one has to be a figure of eight.
fn read_knots(has_knot_at: fn(Int) -> Bool) -> List<Int> {
  is_figure_of_eight = has_knot_at(figure_of_eight_row)
  turns = turn_rows[if is_figure_of_eight { 2 } else { 0 }..].count(has_knot_at)
  expect if is_figure_of_eight { turns == 0 } else { turns != 1 }
  ones = if is_figure_of_eight { 1 } else { turns }
  [hundred_rows.count(has_knot_at), ten_rows.count(has_knot_at), ones]
}

// Reads the knots that have turned white, down the middle of the close view's middle cord.
pub fn knots_shown(tab: BrowserTab) -> List<Int> {
  (close_up, middle) = (canvas_in(tab, "#close-up"), 69)
  read_knots(y => close_up.at(middle, y) == wool)
}

// Every dye has more red than this, and the dark around a cord has less.
const least_red = 0x50

// A hung cord is the same color as its knots, so this reads down a line that's just beside it.
pub fn hung_counts(tab: BrowserTab) -> List<Int> {
  beside_cord = 33
  List.filled_by(tab.count(css(".rafter li")), index => {
    drawing = canvas_in(tab, ".rafter li:nth-child({index + 1}) canvas")
    digits = read_knots(y => drawing.at(beside_cord, y).r > least_red)
    100 * digits[0] + 10 * digits[1] + digits[2]
  })
}

// The road goes by as he runs, and changes color with the hour.
pub fn road(tab: BrowserTab) -> List<TestColor> {
  List.filled_by(
    24,
    index => tab.color_at(css("#pass"), F64(38 * index), F64(470 + index % 6 * 10)),
  )
}

pub fn is_available(tab: BrowserTab, control: Str) -> Bool {
  tab.attribute(control, "aria-disabled") != "true"
}

pub fn runner(tab: BrowserTab) -> Text { tab.texts(css(".dateline"))[0].cut('.').0 }
pub fn is_paused(tab: BrowserTab) -> Bool { tab.attribute("Pause", "aria-pressed") == "true" }
pub fn notices(tab: BrowserTab) -> List<Text> { tab.texts(css(".toast span")) }
pub fn wall(tab: BrowserTab) -> List<Text> { tab.texts(css(".wall li")) }
pub fn offered(tab: BrowserTab) -> List<Text> { tab.texts(css("option")) }
pub fn count_shown(tab: BrowserTab) -> Text { tab.texts(css("#count h2")).join("") }

// Touches a cord on the rafter, and waits until its count has just ended.
pub fn feel_to_end(tab: BrowserTab, cord: Str) {
  tab.click(cord)
  expect becomes_true(10s, () => not count_shown(tab).ends_with("…"))
}

pub fn click_times(tab: BrowserTab, control: Str, times: Int) {
  for _ in 0..times { tab.click(control) }
}
