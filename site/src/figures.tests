import test_tabs { css, open_tab, wait }
import ./examples { Example }
import ./helpers { paste_sketch }

with test_tabs

test "the two figures zoom together" {
  tab = open_tab("/")
  width = tab.bounding_box(css("#before .drawing")).width
  tab.press_in(css("#after [tabindex='0']"), "+")
  wait(1s)
  expect tab.bounding_box(css("#before .drawing")).width > 1.2 * width
  expect tab.bounding_box(css("#before .drawing")).width
    == tab.bounding_box(css("#after .drawing")).width
}

test "an arrow key in a figure takes just one step" {
  tab = open_tab("/")
  tab.press_in(css("#after [tabindex='0']"), "right")
  expect tab.texts(css(".stage h2")) == ["new->next = b"]
}

test "a tall or a wide figure fits its place" {
  tab = open_tab("/")
  for example in [Example.rotate, Example.free] {
    paste_sketch(tab, example.text)
    place = tab.bounding_box(css("#after"))
    for box in tab.bounding_boxes(css("#after .part-box")) {
      expect place.y < box.y and box.y + box.height < place.y + place.height
      expect place.x < box.x and box.x + box.width < place.x + place.width
    }
  }
}
