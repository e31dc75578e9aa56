import test_tabs { css, open_tab }

with test_tabs

test "the page opens on a sample song" {
  tab = open_tab("/")
  expect tab.count(css(".head")) == 46 and tab.count(css(".breath")) == 5
  expect tab.texts(css(".meter")) == ["6", "8"]
}
