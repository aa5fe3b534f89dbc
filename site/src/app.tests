import test_tabs { css, open_tab }

with test_tabs

test "a first visit shows the example shelf" {
  tab = open_tab("/")
  expect tab.texts(css(".room h2")) == ["Kitchen window", "Living room", "Bathroom"]
  expect tab.count(css(".pot")) == 13
}
