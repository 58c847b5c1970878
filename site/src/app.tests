import test_tabs { TestColor, css, open_tab, wait }

with test_tabs

test "the page opens on a dawn sky" {
  tab = open_tab("/")
  wait(100ms)
  expect tab.color_at(css("#pass"), 1.0, 1.0) == TestColor { r: 0x3f, g: 0x4c, b: 0x82, a: 255 }
}
