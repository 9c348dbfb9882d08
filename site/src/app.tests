import test_tabs { css, open_tab }

with test_tabs

test "the house has nine rooms, eleven open doors and four residents" {
  tab = open_tab("/")
  expect tab.count(css(".room-name")) == 9 and tab.count(css(".actor")) == 4
  expect tab.count(css(".door")) == 11 and tab.count(css(".door.shut")) == 0
}
