import test_tabs { BrowserTab, becomes_true, css, wait }
import ./helpers { click_times, count_shown, hurry_until, is_available, offered, tab_with }

with test_tabs

// Reads each hung cord from its pixels, along a line that's beside the cord but crosses its knots.
fn hung_counts(tab: BrowserTab) -> List<Int> {
  List.filled_by(tab.count(css(".rafter li")), index => {
    drawing = css(".rafter li:nth-child({index + 1}) canvas")
    zoom = tab.bounding_box(drawing).width / 63.0
    [(100, 46, 10, 1), (10, 70, 10, 9), (1, 170, 5, 9)].sum(((worth, top, spacing, room)) => {
      heights = List.filled_by(room, knot => F64(top + spacing * knot) + 0.5)
      worth * heights.count(y => tab.color_at(drawing, 33.5 * zoom, y * zoom).r > 0x50)
    })
  })
}

test "Waman leaves 102 fish on the rafter, where they outlast Kusi's knots and a reload" {
  set_time_limit(120s)
  tab = tab_with(`{"errand":13,"keepsakes":[{"good":"fish"},{"good":"macaw"}]}`)
  tab.click("Tie a cord")
  expect offered(tab) == ["fish", "macaws"] and count_shown(tab) == ""
  tab.click("Tie a hundred")
  click_times(tab, "Tie a one", 2)
  expect count_shown(tab) == "102 fish" and tab.texts(css("#count li")) == ["a dried fish"]
  tab.click("Put it away")
  hurry_until(tab, "That was Waman's last bundle.")
  expect tab.has_text(css(".rafter"), "tie a cord of his own") and hung_counts(tab) == []
  expect not is_available(tab, "Tie a cord")
  wait(8s)
  expect tab.texts(css(".rafter")) == ["On the rafter Waman's fish"] and hung_counts(tab) == [102]
  expect not is_available(tab, "Tie a cord")

  hurry_until(tab, "He gets his breath back")
  tab.click("Tie a cord")
  expect offered(tab) == ["macaws"] and tab.has_text(css(".news"), "Kusi's own cord is bare")
  tab.click("Tie a ten")
  tab.reload()
  expect hung_counts(tab) == [102]
}

// Seven runners have left 2 to 8 pineapples.
const full_rafter = List
  .filled_by(
    7,
    runner => "\{\"generation\":{runner},\"cord\":\{\"good\":\"pineapple\",\"count\":{runner + 2}}}",
  )
  .join(",")

test "an eighth cord moves the others along the rafter, and Begin again clears them all" {
  set_time_limit(120s)
  tied = `{"good":"crab","count":139}`
  tab = tab_with("\{\"errand\":111,\"felt\":[\"crab\"],\"tied\":{tied},\"rafter\":[{full_rafter}]}")
  expect hung_counts(tab) == [2, 3, 4, 5, 6, 7, 8]
  hurry_until(tab, "walks down to the village")
  expect hung_counts(tab) == [3, 4, 5, 6, 7, 8, 139]
  labels = tab.texts(css(".rafter li"))
  expect (labels[0], labels[5], labels[6])
    == ("Kusi's pineapples", "Katari's pineapples", "Waman's crabs")

  tab.click("Begin again")
  tab.click("Forget it all")
  for _ in 0..2 {
    expect hung_counts(tab) == [] and not is_available(tab, "Tie a cord")
    tab.reload()
  }
}
