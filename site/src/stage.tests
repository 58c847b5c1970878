import test_tabs { BoundingBox, BrowserTab, css, open_blank_tab, wait }

with test_tabs

fn tab_on(errand: Int, width: Int, height: Int) -> BrowserTab {
  tab = open_blank_tab()
  tab.resize(width, height)
  tab.set_frame_rate(4)
  tab.visit("/")
  tab.store(:unsent, "life", "\{\"errand\": {errand}}", is_heard: false)
  tab.reload()
  tab
}

fn pass_and_cords(tab: BrowserTab) -> List<BoundingBox> {
  tab.bounding_boxes(css("#pass, #close-up, .cords button"))
}

test "on a phone that's on its side, the pass and the cords keep still from dawn to night" {
  set_time_limit(120s)
  tab = tab_on(2, 844, 390)
  at_first = pass_and_cords(tab)
  var datelines = Set<Text>()
  for _ in 0..30 {
    datelines.add(tab.texts(css(".dateline"))[0])
    wait(2s)
    expect pass_and_cords(tab) == at_first
  }

  for light in ["Dawn", "Day", "Dusk", "Night"] {
    expect datelines.any(dateline => dateline.ends_with("{light} at harvest."))
  }
}
