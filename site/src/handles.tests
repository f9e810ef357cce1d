import test_tabs { BrowserTab, css, open_blank_tab, open_tab, wait }
import ./examples { Example }
import ./helpers { lists_with, paste_sketch, ring_with }

with test_tabs

const drawing = "#after svg.drawing"

// The box of `new` is at (-6, 12) on the grid, which is (-54, 144) in the drawing.
fn pick_up_new(tab: BrowserTab) {
  tab.point_at(css(drawing), 0.0, 156.0)
  tab.pointer_down()
}

test "dropping a box pins it, and leaves the cursor where it was" {
  tab = open_tab("/")
  pick_up_new(tab)
  tab.point_at(css(drawing), 90.0, 180.0)
  expect tab.attribute(css(".landing"), "x") == "36" and tab.value("Sketch") == Example.insert.text
  tab.pointer_up()
  expect tab.value("Sketch") == "{Example.insert.text}\nplace new 4 14\n"
  expect tab.attribute(css("[data-box=new]"), "x") == "36" and tab.count(css(".landing")) == 0
  expect tab.texts(css(".stage h2")) == ["a->next = new"]
  tab.press("right")
  expect tab.texts(css(".stage h2")) == ["new->next = b"]
  tab.reload()
  expect tab.attribute(css("[data-box=new]"), "y") == "168"
}

test "a box that's dropped on another lands beside it" {
  tab = open_tab("/")
  pick_up_new(tab)
  tab.point_at(css(drawing), 0.0, 36.0)
  tab.pointer_up()
  expect tab.value("Sketch").ends_with("place new -6 10\n")
}

test "a click, or a drag that's called off, changes nothing" {
  tab = open_tab("/")
  pick_up_new(tab)
  tab.pointer_up()
  pick_up_new(tab)
  tab.point_at(css(drawing), 90.0, 180.0)
  tab.press("escape")
  tab.pointer_up()
  tab.finger_down(css(drawing), 0.0, 156.0)
  tab.finger_move(css(drawing), 90.0, 180.0)
  tab.cancel_touch()
  expect tab.value("Sketch") == Example.insert.text and tab.count(css(".landing")) == 0
}

// Where a box is in the drawing.
fn spot_of(tab: BrowserTab, box: Str) -> (Int, Int) {
  [x, y] = ["x", "y"].filter_map(name => tab.attribute(css("[data-box={box}]"), name)?.to_int())
    else panic("a handle has a corner")
  (x, y)
}

// Moves `a` four units down the grid, and expects it to stay there.
fn drag_a_down(tab: BrowserTab) {
  (x, y) = spot_of(tab, "a")
  tab.point_at(css(drawing), F64(x + 40), F64(y + 12))
  tab.pointer_down()
  tab.point_at(css(drawing), F64(x + 40), F64(y + 60))
  tab.pointer_up()
  expect spot_of(tab, "a") == (x, y + 48)
}

test "a place line inside a comment moves no box, and a drag leaves it alone" {
  tab = open_tab("/")
  paste_sketch(tab, ring_with([]))
  unpinned = spot_of(tab, "a")
  sketch = ring_with(["/*", "place a 0 12", "*/"])
  paste_sketch(tab, sketch)
  expect spot_of(tab, "a") == unpinned
  drag_a_down(tab)
  expect tab.value("Sketch") == "{sketch}\n\nplace a 3 4\n"
}

test "a box stays where it's dropped, even if the sketch ends in an open comment" {
  tab = open_tab("/")
  paste_sketch(tab, ring_with(["/* unfinished", "a->next = NULL"]))
  drag_a_down(tab)
  expect tab.value("Sketch") == ring_with(["place a 3 4", "/* unfinished", "a->next = NULL"])
}

test "dropping a box partway through a call stays at that store" {
  tab = open_tab("/")
  paste_sketch(tab, lists_with(["", "item new", "list_add(&new->link, &head);"]))
  tab.click("Previous step")
  pick_up_new(tab)
  tab.point_at(css(drawing), 90.0, 180.0)
  tab.pointer_up()
  wait(100ms)
  expect tab.value("Sketch").ends_with("place new 4 14\n")
  expect tab.texts(css("hgroup .portion")) == ["3 of 4: new->prev = head"]
}

const touched = ring_with(["a->prev = head"])

fn open_touch_screen(width: Int, height: Int = 800) -> BrowserTab {
  tab = open_blank_tab()
  tab.add_touch_screen()
  tab.resize(width, height)
  tab.visit("/")
  paste_sketch(tab, touched)
  tab
}

// `from` and `by` are in the drawing's own pixels.
fn slide_finger(tab: BrowserTab, from: (Int, Int), by: (Int, Int)) {
  tab.finger_down(css(drawing), F64(from.0), F64(from.1))
  tab.finger_move(css(drawing), F64(from.0 + by.0), F64(from.1 + by.1))
  tab.finger_up()
  wait(500ms)
}

test "a finger drags a box straight down, or straight up" {
  set_time_limit(120s)
  tab = open_touch_screen(each(390, 1200))
  for units in [4, -4] {
    paste_sketch(tab, touched)
    (x, y) = spot_of(tab, "a")
    slide_finger(tab, (x + 40, y + 12), (0, 12 * units))
    expect tab.value("Sketch") == "{touched}\n\nplace a 3 {units}\n"
  }
}

test "in every direction, a finger moves a record or a pointer just as a mouse does" {
  set_time_limit(120s)
  tab = open_touch_screen(each(390, 1200))
  sketch = "{touched}\nroot p = a\nplace a 20 0, p 20 -20"
  for box in ["a", "p"] {
    for by in [(0, 48), (0, -48), (36, 0), (-36, 0), (18, 48), (-18, -48), (54, -24), (-54, 24)] {
      paste_sketch(tab, sketch)
      (x, y) = spot_of(tab, box)
      tab.point_at(css(drawing), F64(x + 40), F64(y + 12))
      tab.pointer_down()
      tab.point_at(css(drawing), F64(x + 40 + by.0), F64(y + 12 + by.1))
      tab.pointer_up()
      by_mouse = tab.value("Sketch")

      paste_sketch(tab, sketch)
      step = tab.texts(css(".stage h2"))
      slide_finger(tab, (x + 40, y + 12), by)
      expect (box, by, spot_of(tab, box)) == (box, by, (x + by.0, y + by.1))
      expect tab.value("Sketch") == by_mouse and tab.texts(css(".stage h2")) == step
    }
  }
}

test "a finger that starts beside the boxes swipes from step to step" {
  tab = open_touch_screen(each(390, 1200))
  expect tab.texts(css(".stage h2")) == ["a->prev = head"]
  slide_finger(tab, (-100, 90), (220, 0))
  expect tab.texts(css(".stage h2")) == ["Start"] and tab.value("Sketch") == touched
}

test "a finger that starts beside the boxes scrolls a page that's too tall" {
  tab = open_touch_screen(390, height: 400)
  top = tab.bounding_box(css(".stage")).y
  slide_finger(tab, (0, 12), (0, -100))
  expect tab.bounding_box(css(".stage")).y < top - 20.0 and tab.value("Sketch") == touched
}
