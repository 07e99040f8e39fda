import test_tabs { css, open_tab }

with test_tabs

test "a first visit shows the example family's two weeks" {
  tab = open_tab("/")
  expect tab.is_visible("Juno’s nights")
  expect (tab.count(css(".night")), tab.count(css(".night.unrecorded"))) == (14, 2)
}

test "the example's plan is drawn beneath its nights" {
  tab = open_tab("/")
  expect tab.texts(css("#duty .block")) == ["Sam", "Maya"]
  expect tab.texts(css("#place-second .block")) == ["Away", "Up", "In bed", "Up", "Away"]
  expect tab.texts(css("#feeds .block")) == ["Either", "Only Maya"]
  expect tab.count(css("#duty .clash")) == 1
  expect tab.is_visible("Sam is away from 7 pm to 8 pm, but is on duty.")
}
