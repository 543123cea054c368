import test_tabs { css, open_tab }

with test_tabs

test "the first visit shows the sample's web" {
  tab = open_tab("/")
  expect tab.texts(css(".total dd")) == ["32", "116", "13", "3"]
  expect tab.count(css(".player")) == 11
}
