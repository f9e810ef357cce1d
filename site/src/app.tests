import test_tabs { css, open_tab }

test "the page draws a figure" with test_tabs {
  tab = open_tab("/")
  expect tab.count(css(".part-box")) == 4 and tab.count(css(".part-arrow")) == 6
  expect tab.name_of(css(".part-moved")) == "a->next → new, just set"
}
