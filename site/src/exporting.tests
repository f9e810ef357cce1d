import test_tabs { BrowserTab, becomes_true, css, open_tab, wait }
import ./examples { Example }
import ./figure { Diagram }
import ./grid { Point }
import ./helpers { paste_sketch }
import ./sketch { read_sketch }
import ./story { tell }

with test_tabs

test "the SVG has every step, with the sketch's own text escaped" {
  tab = open_tab("/")
  paste_sketch(tab, "{Example.insert.text}a->prev = b // <b>&</b>")
  tab.click("Export")
  tab.click("Download SVG")
  [file] = tab.downloads() else panic("one file")
  expect file.name == "inserting-into-a-ring-published-too-early.svg"
  expect file.text().count("<title>Step ") == 5 and file.text().count(">✗ broken<") == 2
  expect file.text().contains(">&lt;b&gt;&amp;&lt;/b&gt;<")
}

test "the PNG follows the arrangement, at twice its size" {
  tab = open_tab("/")
  tab.click("Export")
  tab.type("Arrangement", "In a column")
  wait(100ms)
  tab.click("Download PNG")
  expect tab.downloads().size == 1
  png = tab.downloads()[0].body
  width = tab.bounding_box(css("#strip")).width
  expect png[1..4] == "PNG".bytes and F64(png.be32(16) else 0) == 2.0 * width
  expect tab.bounding_box(css("#strip")).height > 3.0 * width
}

test "an empty sketch can't be exported" {
  tab = open_tab("/")
  expect tab.is_enabled("Export")
  tab.type("Sketch", "")
  expect tab.is_disabled("Export")
}

test "the plain text that's shown is what's copied and saved" {
  tab = open_tab("/")
  tab.click("Export")
  tab.click("Plain text")
  expect tab.has_text(css("pre"), "Step 2: a->next = new [broken]")
  tab.click("Download text")
  tab.click("Copy")
  expect becomes_true(1s, () => tab.is_visible("Copied the figures."))
  expect tab.copied() == tab.downloads()[0].text()
  expect tab.downloads()[0].text().contains("Step 2: a->next = new [broken]\n")
}

test "the canvas has the strip's boxes, highlights and words" {
  set_time_limit(120s)
  tab = open_tab("/")
  tab.click("Export")
  tab.type("Arrangement", "In a column")
  wait(100ms)

  // These are the origins of the figures for steps 1 and 2, where (0, 36) is in the row of a->next.
  layers = Strip(Diagram(tell(read_sketch(Example.insert.text))), 1).layers
  (first, second) = (layers[4].offset, layers[6].offset)
  expect red_at(tab, first, 10, 36) == 0xff and red_at(tab, second, 10, 36) == 0xe0
  expect any x in -44..-14 { red_at(tab, first, x, 36) < 0x80 }
}

fn red_at(tab: BrowserTab, origin: Point, x: Int, y: Int) -> Int {
  tab.color_at(css("#strip"), F64(origin.x + x), F64(origin.y + y)).r
}
