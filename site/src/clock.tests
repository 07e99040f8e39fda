import test_tabs { css, open_blank_tab, wait }

with test_tabs

test "the fortnight moves on while the page is open, by the clock on the wall" {
  tab = open_blank_tab()
  tab.set_time_zone("Asia/Tokyo")  // It's 6 pm there.
  tab.visit("/")
  expect tab.count(css(".night")) == 14
  wait(61m)
  expect tab.texts(css(".night .name")).last() == "Tonight"
  wait(14h)
  names = tab.texts(css(".night .name"))
  expect (names.size, names[0], names[13]) == (14, "Tue 16", "Mon 1")
}
