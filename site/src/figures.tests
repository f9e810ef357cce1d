import test_tabs { css, open_tab, wait }
import ./examples { Example }
import ./helpers { paste_sketch, sketch_of }
import ./model { damaging, marks_by_hand, marks_in }

with test_tabs

test "the two figures zoom together" {
  tab = open_tab("/")
  width = tab.bounding_box(css("#before .drawing")).width
  tab.press_in(css("#after [tabindex='0']"), "+")
  wait(1s)
  expect tab.bounding_box(css("#before .drawing")).width > 1.2 * width
  expect tab.bounding_box(css("#before .drawing")).width
    == tab.bounding_box(css("#after .drawing")).width
}

test "an arrow key in a figure takes just one step" {
  tab = open_tab("/")
  tab.press_in(css("#after [tabindex='0']"), "right")
  expect tab.texts(css(".stage h2")) == ["new->next = b"]
}

test "a tall or a wide figure fits its place" {
  tab = open_tab("/")
  for example in [Example.rotate, Example.free] {
    paste_sketch(tab, example.text)
    place = tab.bounding_box(css("#after"))
    for box in tab.bounding_boxes(css("#after .part-box")) {
      expect place.y < box.y and box.y + box.height < place.y + place.height
      expect place.x < box.x and box.x + box.width < place.x + place.width
    }
  }
}

test "the moved arrow runs from the row that was written to its target's edge" {
  tab = open_tab("/")

  // The row of a->next ends at (54, 36), and the name of new has its right edge at (54, 156).
  expect tab.attribute(css("#after .part-moved path:nth-of-type(1)"), "d")
    == "M54 36L65 36Q72 36 72 43L72 149Q72 156 65 156L65 156"
  expect tab.attribute(css("#after .part-moved path:nth-of-type(1)"), "stroke") == "#1d5fe0"
  expect tab.texts(css("#after .part-box text"))[10..] == ["new", "root", "next", "?", "prev"]
}

test "Before, After and the filmstrip each have their own step's marks" {
  set_time_limit(120s)
  tab = open_tab("/")
  paste_sketch(tab, sketch_of(damaging))
  expected = marks_by_hand(damaging)
  for step in reverse 1..expected.size {
    for (figure, marks) in [
      ("#before", expected[step - 1]),
      ("#after", expected[step]),
      ("#frame-{step}", expected[step]),
    ] {
      expect marks_in(tab.texts(css("{figure} .part-box text"))) == marks
      expect tab.count(
        css("{figure} :is(.part-arrow, .part-moved) [fill='none'][stroke='#cf2138']")
      ) == marks.count(mark => mark.ends_with("dangling"))
    }

    tab.click("Previous step")
  }
}
