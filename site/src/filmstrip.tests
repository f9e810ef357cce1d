import test_tabs { css, open_tab }
import ./helpers { titles }

with test_tabs

test "the strip has a marked picture of each step, which leads to it" {
  tab = open_tab("/")
  expect tab.texts(css(".caption .sign")) == ["✓", "✓", "✗", "✓", "✓"]
  expect tab.texts(css("#frame-4 .part-box text")) == tab.texts(css("#frame-3 .part-box text"))
  expect tab.count(css("#frame-0 .part-moved")) == 0 and tab.count(css("#frame-1 .part-moved")) == 1
  tab.click("Step 4: b->prev = new")
  expect titles(tab, "#after .part-moved") == ["b->prev → new, just set"]
  expect tab.attribute(css("#frame-4"), "aria-current") == "step"
}

test "the arrow keys step through, and stop at the ends" {
  tab = open_tab("/")
  for _ in 0..3 { tab.press("right") }
  expect tab.texts(css(".stage h2")) == ["b->prev = new"]
  for _ in 0..5 { tab.press("left") }
  expect tab.texts(css(".stage h2")) == ["Start"]
}

test "the arrow keys are left to the editor and to the divider" {
  tab = open_tab("/")
  tab.press_in("Sketch", "left")
  tab.press_in(css("[role=separator]"), "left")
  expect tab.texts(css(".stage h2")) == ["a->next = new"]
}
