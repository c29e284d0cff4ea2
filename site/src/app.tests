import test_tabs { css, open_tab }

with test_tabs

test "the page opens on the first race's 32 cells" {
  tab = open_tab("/")
  expect tab.is_visible("Sunday Morning")
  expect tab.attribute(css("#board .facets"), "d")?.bytes.count(byte => byte == 'Z') == 32
}
