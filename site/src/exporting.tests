import test_tabs { becomes_true, css, open_tab, wait }
import ./examples { Example }
import ./grid { Point }
import ./helpers { diagram_of, layers_of, lists_with, paste_sketch, ring_with, sketch_of }
import ./model { damaging, marks_by_hand }
import ./pixel_reader { has_ink, is_near, png_has_ink, red_at }
import ./png_reader { decode_png }
import ./shapes { Label, to_pixel, to_pixels }
import ./text_reader { figures_in }

with test_tabs

fn side_of(svg: Str, name: Str) -> Int {
  (svg.cut_text("{name}=\"").1 else "").cut('"').0.to_int() else panic("an SVG has a {name}")
}

// Such as "Steps 2 to 5".
fn headings_in_svg(svg: Str) -> List<Text> {
  svg.split_text("<title>")[1..]
    .map(rest => Text(rest.cut('<').0))
    .filter(title => title.starts_with("Start") or title.starts_with("Step"))
}

test "the SVG has every step, with the sketch's own text escaped" {
  tab = open_tab("/")
  paste_sketch(tab, "{Example.insert.text}a->prev = b // <b>&</b>")
  tab.click("Export")
  tab.click("Download SVG")
  [file] = tab.downloads() else panic("one file")
  expect file.name == "inserting-into-a-ring-published-too-early.svg"
  expect file.text().count("<title>Step ") == 5 and file.text().count(">✗ broken<") == 2
  expect file.text().contains(">&lt;b&gt;&amp;&lt;/b&gt;<")
}

test "the SVG has a figure for each store of a call" {
  tab = open_tab("/")
  paste_sketch(tab, lists_with(["let n = kmalloc(item)", "list_add(&n->link, &head);"]))
  tab.click("Export")
  tab.click("Download SVG")
  [file] = tab.downloads() else panic("one file")
  expect file.text().count("<title>Start<") == 1 and file.text().count("<title>Step ") == 5
  expect file.text().contains(">2 of 4: item#1-&gt;next = a<")
}

test "the PNG follows the arrangement, at twice its size" {
  tab = open_tab("/")
  tab.click("Export")
  tab.type("Arrangement", "In a column")
  wait(100ms)
  tab.click("Download PNG")
  expect tab.downloads().size == 1
  png = tab.downloads()[0].body
  width = tab.bounding_box(css("#strip")).width
  expect png[1..4] == "PNG".bytes and F64(png.be32(16) else 0) == 2.0 * width
  expect tab.bounding_box(css("#strip")).height > 3.0 * width
}

const warning = ".export .alert"

test "the dialog warns of a shrunken PNG, for as long as the arrangement makes one" {
  set_time_limit(120s)
  tab = open_tab("/")
  paste_sketch(tab, ring_with(List.filled(80, "a->next = head")))
  tab.click("Export")
  for _ in 0..2 {
    tab.type("Arrangement", "Three across")
    expect tab.count(css(warning)) == 0
    tab.type("Arrangement", "In a row")
    expect tab.texts(css(warning)) == [
      "This strip is too large for a PNG, which would be shrunk to 51% of its size. Download the SVG, or try another arrangement.",
    ]
  }
}

// These lie on each side of the limit on a PNG's width, on its height and on its area.
table Bulk  | steps: Int | place: Str        | arrangement: Str | is_shrunk: Bool {
  wide      | 40         | ""                | "In a row"       | false
  too_wide  | 41         | ""                | "In a row"       | true
  tall      | 10         | "place a 0 96"    | "In a column"    | false
  too_tall  | 11         | "place a 0 96"    | "In a column"    | true
  large     | 8          | "place a 100 100" | "Three across"   | false
  too_large | 9          | "place a 100 100" | "Three across"   | true
}

test "there's a warning just when the downloaded PNG is smaller than the downloaded SVG" {
  set_time_limit(120s)
  for bulk in Bulk.all {
    // Each has a browser of its own, since one got no more files after ten in quick succession.
    tab = open_tab("/", browser: bulk.name)
    paste_sketch(tab, ring_with(List.filled(bulk.steps, "a->next = head") + [bulk.place]))
    tab.click("Export")
    tab.type("Arrangement", bulk.arrangement)
    wait(100ms)
    is_warned = tab.count(css(warning)) == 1
    tab.click("Download PNG")
    tab.click("Download SVG")
    [png, svg] = tab.downloads() else panic("two files")
    (width, height) = (Int(png.body.be32(16) else 0), Int(png.body.be32(20) else 0))
    is_smaller = width < side_of(svg.text(), "width") or height < side_of(svg.text(), "height")
    expect width > 0 and (bulk, is_smaller, is_warned) == (bulk, bulk.is_shrunk, bulk.is_shrunk)
    tab.close()
  }
}

test "an empty sketch can't be exported" {
  tab = open_tab("/")
  expect tab.is_enabled("Export")
  tab.type("Sketch", "")
  expect tab.is_disabled("Export")
}

test "the plain text that's shown is what's copied and saved" {
  tab = open_tab("/")
  tab.click("Export")
  tab.click("Plain text")
  expect tab.has_text(css("pre"), "Step 2: a->next = new [broken]")
  tab.click("Download text")
  tab.click("Copy")
  expect becomes_true(1s, () => tab.is_visible("Copied the figures."))
  expect tab.copied() == tab.downloads()[0].text()
  expect tab.downloads()[0].text().contains("Step 2: a->next = new [broken]\n")
}

test "the canvas has the strip's boxes, highlights and words" {
  set_time_limit(120s)
  tab = open_tab("/")
  tab.click("Export")
  tab.type("Arrangement", "In a column")
  wait(100ms)

  // These are the origins of the figures for steps 1 and 2, where (0, 36) is in the row of a->next.
  panels = Strip(diagram_of(Example.insert.text), 1).panels
  (first, second) = (panels[1].figure.offset, panels[2].figure.offset)
  expect red_at(tab, first, 10, 36) == 0xff and red_at(tab, second, 10, 36) == 0xe0
  expect any x in -44..-14 { red_at(tab, first, x, 36) < 0x80 }
}

test "the PNG's canvas has every mark's word, from its first letter to its last" {
  set_time_limit(120s)
  tab = open_tab("/")
  paste_sketch(tab, sketch_of(damaging))
  tab.click("Export")
  tab.type("Arrangement", "In a column")
  wait(100ms)
  tab.click("Download PNG")
  strip = Strip(diagram_of(sketch_of(damaging)), 1)
  expect tab.bounding_box(css("#strip")).width == F64(strip.width)
  for step, marks in marks_by_hand(damaging) {
    layer = strip.panels[step].figure
    words = layer.parts
      .flat_map(part => part.labels)
      .filter(label => label.text is "lost" | "freed" | "dangling")
    expect words.size == marks.size
    for word in words {
      for letter in 0..word.text.size {
        expect (step, word.text, letter, has_ink(tab, layer.offset, word, letter))
          == (step, word.text, letter, true)

        // The start has no marks, so this shows that the ink is the word's own.
        if letter == 1 {
          expect not has_ink(tab, strip.panels[0].figure.offset, word, letter)
        }
      }
    }
  }
}

test "the PNG's canvas has ink for each of the strip's labels, and the head of every arrow" {
  set_time_limit(120s)
  tab = open_tab("/")
  paste_sketch(tab, Example.free.text)
  tab.click("Export")
  tab.type("Arrangement", "In a column")
  wait(100ms)
  diagram = diagram_of(Example.free.text)
  strip = Strip(diagram, 1)
  expect tab.bounding_box(css("#strip")).width == F64(strip.width)
  for layer in layers_of(strip) {
    for word in layer.parts.flat_map(part => part.labels) {
      letter = word.text.char_list().find_where(char => char is 'a'..='z' | 'A'..='Z') else continue
      expect (word.text, has_ink(tab, layer.offset, word, letter)) == (word.text, true)
    }
  }

  for step, snapshot in diagram.story.snapshots {
    for arrow in diagram.figure(snapshot).arrows {
      (before, tip) = (arrow.path[arrow.path.size - 2], arrow.path[arrow.path.size - 1])
      at = strip.panels[step].figure.offset.plus(to_pixel(tip)).plus(before.minus(tip), times: 8)
      color = tab.color_at(css("#strip"), F64(at.x), F64(at.y))
      expect color.g < 0x80 and is_near(color, :red) == arrow.is_dangling
    }
  }
}

test "the downloaded PNG is the whole strip, and its own pixels have the marks" {
  set_time_limit(120s)
  tab = open_tab("/")
  paste_sketch(tab, ring_with(["kfree(a)"]))
  tab.click("Export")
  tab.type("Arrangement", "In a column")
  wait(100ms)
  tab.click("Download PNG")
  [file] = tab.downloads() else panic("one file")
  png = decode_png(file.body)
  diagram = diagram_of(ring_with(["kfree(a)"]))
  strip = Strip(diagram, 1)
  expect (png.width, png.rows.size) == (2 * strip.width, 2 * strip.height)

  // It ends with the red edge of the step's card, and then the margin.
  expect is_near(png.color_at(strip.width, png.rows.size - 32), :red)
  expect png.rows[png.rows.size - 1].all(byte => byte == 0xff)

  // A mark is at the right of its row: "freed" beside a's name, and "dangling" at head's next.
  (start, step) = (strip.panels[0].figure.offset, strip.panels[1].figure.offset)
  for (text, size, id, row) in [("freed", 11, 1, 0), ("dangling", 10, 0, 1)] {
    box = to_pixels(diagram.floor.box(id))
    at = Point { x: box.right() - 8, y: box.y + 24 * row + 12 }
    word = Label { at, text, color: :red, size, align: :end }
    for letter in 0..text.size {
      expect (
        text,
        letter,
        png_has_ink(png, step, word, letter),
        png_has_ink(png, start, word, letter),
      ) == (text, letter, true, false)
    }
  }
}

test "the files that are downloaded have every mark" {
  tab = open_tab("/")
  paste_sketch(tab, sketch_of(damaging))
  tab.click("Export")
  tab.click("Download SVG")
  tab.click("Plain text")
  tab.click("Download text")
  [svg, text] = tab.downloads().map(file => file.text()) else panic("two files")
  marks = marks_by_hand(damaging).flat_map(of_step => of_step)
  for (word, in_ascii) in [("lost", "LOST"), ("freed", "FREED"), ("dangling", "!!")] {
    count = marks.count(mark => mark.ends_with(word))
    expect svg.count(">{word}</text>") == count

    // The key at the top has a !! of its own.
    expect (text.cut_text("Start").1 else "").count(in_ascii) == count
  }
}

test "one choice of figures serves the preview and all three files" {
  set_time_limit(120s)
  sketch = lists_with(["let n = kmalloc(item)", "list_add(&n->link, &head);"])
  tab = open_tab("/")
  paste_sketch(tab, sketch)
  tab.click("Export")
  tab.type("Arrangement", "In a column")
  expect tab.value("Figures") == "every_store"
  tab.type("Figures", "One per line")
  wait(100ms)

  // A row is blue if its pointer stands out. These are a's next, and its prev, which store 1 set.
  diagram = diagram_of(sketch)
  strip = Strip(diagram, 1, :one_per_line)
  box = to_pixels(
    diagram.floor.box(diagram.story.last().memory.find("a") else panic("it has an a"))
  )
  expect [36, 60].map(y => red_at(tab, strip.panels[2].figure.offset, box.middle(), box.y + y))
    == [0xff, 0xe0]

  tab.click("Download PNG")
  tab.click("Download SVG")
  tab.click("Plain text")
  expect tab.value("Figures") == "one_per_line"
  tab.click("Download text")
  [png, svg, text] = tab.downloads() else panic("three files")
  expect headings_in_svg(svg.text()) == ["Start", "Step 1", "Steps 2 to 5"]
  expect figures_in(text.text()).map(figure => figure.heading())
    == ["Start", "Step 1", "Steps 2 to 5"]
  expect Int(png.body.be32(20) else 0) == 2 * side_of(svg.text(), "height")

  tab.type("Figures", "Every store")
  expect tab.has_text(css("pre"), "Step 5: list_add(&n->link, &head); [holds]\n4 of 4")
  tab.click("Picture")
  tab.click("Download SVG")
  expect headings_in_svg(tab.downloads()[3].text())
    == ["Start", "Step 1", "Step 2", "Step 3", "Step 4", "Step 5"]
}

test "the warning follows the choice of figures, which lasts as long as the arrangement" {
  set_time_limit(120s)
  tab = open_tab("/")
  paste_sketch(tab, lists_with(List.filled(13, "list_move(&a->link, &done);")))
  tab.click("Export")
  tab.click("Download SVG")
  expect headings_in_svg(tab.downloads()[0].text()).size == 79 and tab.count(css(warning)) == 1
  tab.type("Figures", "One per line")
  expect tab.count(css(warning)) == 0

  tab.click("Close")
  expect tab.count(css("nav[aria-label=Steps] button")) == 79
  tab.click("Export")
  expect tab.value("Figures") == "one_per_line" and tab.count(css(warning)) == 0
  tab.click("Download SVG")
  headings = headings_in_svg(tab.downloads()[1].text())
  expect headings.size == 14 and headings.last() == "Steps 73 to 78"

  tab.type("Arrangement", "In a column")
  tab.reload()
  tab.click("Export")
  expect (tab.value("Figures"), tab.value("Arrangement")) == ("every_store", "threes")
}

test "a break inside a call reaches all three files, with one figure for each line" {
  set_time_limit(120s)
  sketch = lists_with(["list_splice_init(&head, &done);"])
  tab = open_tab("/")
  paste_sketch(tab, sketch)
  expect tab.texts(css(".margin .sign")) == ["✗", "✗"]
  tab.click("Export")
  tab.type("Figures", "One per line")
  wait(100ms)
  tab.click("Download PNG")
  tab.click("Download SVG")
  tab.click("Plain text")
  tab.click("Download text")
  [png, svg, text] = tab.downloads() else panic("three files")
  expect svg.text().count(">✗ broken<") == 1 and svg.text().contains("mended later")
  expect text.text().count("[broken]") == 1 and text.text().contains("mended later")

  // The verdict, and then the first row of the sentence.
  card = Strip(diagram_of(sketch), 3, :one_per_line).panels[1].card
  pixels = decode_png(png.body)
  for label in card.parts[0].labels[2..4] {
    expect label.color == :red and png_has_ink(pixels, card.offset, label, 2)
  }
}
