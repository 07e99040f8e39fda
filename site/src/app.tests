import test_tabs { css, open_tab }

with test_tabs

test "a first visit shows the example family's two weeks" {
  tab = open_tab("/")
  expect tab.is_visible("Juno’s nights")
  expect (tab.count(css(".night")), tab.count(css(".night.unrecorded"))) == (14, 2)
}
