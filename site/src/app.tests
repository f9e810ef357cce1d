import test_tabs { css, open_tab, wait }
import ./examples { Example }
import ./helpers { paste_sketch, ring_with, titles }

with test_tabs

test "the page opens at the step that breaks the list, and shows it before and after" {
  tab = open_tab("/")
  expect tab.texts(css(".stage hgroup")) == ["Step 2 of 4 · line 16 a->next = new"]
  expect titles(tab, "#after .part-box") == ["head, root", "a", "b", "new, root, next = ?"]
  expect titles(tab, "#after .part-moved") == ["a->next → new, just set"]
  expect titles(tab, "#after .part-ghost") == ["Before this step: a->next → b"]
  unmoved: List<Text> = ["a->prev → head", "b->next → head", "b->prev → a", "new->prev → a"]
  expect titles(tab, "#after .part-arrow") == ["head->next → a", "head->prev → b"] + unmoved
  expect titles(tab, "#before .part-arrow")
    == ["head->next → a", "head->prev → b", "a->next → b"] + unmoved
  expect tab.texts(css(".findings li")) == [
    "a->next was b, and is now new.",
    "“head loops by next” is broken. A reader goes head → a → new → uninitialized.",
  ]
  tab.click("After only")
  expect tab.count(css("#before")) == 0
}

test "the figure follows the caret" {
  tab = open_tab("/")
  tab.press_in("Sketch", "down")
  wait(100ms)
  expect titles(tab, "#after .part-moved") == ["new->next → b, just set"]
  tab.press("ctrl+home")
  wait(100ms)
  expect tab.texts(css(".stage h2")) == ["Start"] and tab.is_disabled("Previous step")
}

test "the caret picks up where the buttons left the cursor" {
  tab = open_tab("/")
  tab.click("Previous step")
  tab.press_in("Sketch", "enter")
  expect tab.value("Sketch").contains("new->prev = a\n\na->next = new")
}

test "each line's mark is level with that line" {
  tab = open_tab("/")
  expect tab.texts(css(".margin .sign")) == ["✗", "✓", "✓", "✓", "✗", "✓", "✓"]
  marks = tab.bounding_boxes(css(".margin button"))
  for index, line in [11, 12, 13, 15, 16, 17, 18] {
    expect marks[index].y == tab.bounding_box(css(".code-line[data-line='{line}']")).y
  }
}

test "no box moves on the screen from one step to the next" {
  tab = open_tab("/")
  paste_sketch(tab, Example.push.text)
  last = tab.bounding_boxes(css("#after .part-box > path:first-of-type"))
  expect last.size == 6
  for _ in 0..3 {
    tab.click("Previous step")
    boxes = tab.bounding_boxes(css("#after .part-box > path:first-of-type"))
    expect boxes == last[..boxes.size]
  }
}

test "a free marks the lost records and every dangling pointer, in the figure and the margin" {
  tab = open_tab("/")
  paste_sketch(tab, Example.free.text)
  expect tab.has_text(css(".findings"), "Crash. Use after free: b has been freed.")
  expect titles(tab, "#after .part-box")
    == ["a", "b, freed", "c, lost", "d, lost, next = NULL", "first", "victim"]
  expect titles(tab, "#after .part-arrow")
    == ["a->next → b, dangling", "c->next → d", "first → a", "victim → b, dangling"]
  expect tab.count(css(".margin .is-lost")) == 2 and tab.count(css(".margin .is-dangling")) == 2
  tab.click("Line 13: The expectations hold.")
  expect titles(tab, "#after .part-box") == ["a", "b", "c", "d, next = NULL", "first", "victim"]
}

test "an empty sketch says how to begin, and a mistake is marked" {
  tab = open_tab("/")
  tab.type("Sketch", "")
  expect tab.has_text(css(".stage"), "There's nothing to draw yet.")
  tab.type("Sketch", "// é\nnode é")
  expect tab.is_visible("Line 2: Expected an = or a record's name, but found “é”.")
}

test "the page fits a phone, with the figure above the text" {
  tab = open_tab("/")
  tab.resize(360, 740)
  wait(100ms)
  expect not tab.overflows_horizontally(css("html"))
  figure = tab.bounding_box(css("#after"))
  expect figure.height > 140.0 and figure.y + figure.height < tab.bounding_box(css(".editor")).y
  tab.press_in("Sketch", "down")
  wait(100ms)
  expect tab.texts(css(".stage h2")) == ["new->next = b"]
}

test "nothing that a person might do at random breaks the page" {
  set_time_limit(120s)
  open_tab("/").run_random_steps(60)
}

test "the largest sketch, tangled and spread as far as it goes, is still drawn" {
  set_time_limit(120s)
  var lines: List<Text> = [`struct node { next, prev, up }`, "root r0", "expect r0 loops"]
  for i in 0..40 {
    lines.push("node r{i} \{ next = r{(i + 1) % 40}, prev = r{i * 7 % 40}, up = r{i * 11 % 40} }")
  }

  lines.push("place r0 -150 -150, r1 150 150, r2 150 -150, r3 -150 150")
  for i in 0..79 { lines.push("r{i % 40}->up = r{(i * i + 3) % 40}") }
  lines.push("r37->next = r36")
  tab = open_tab("/")
  paste_sketch(tab, lines.join("\n"))
  expect tab.count(css("#after .part-box")) == 40 and tab.count(css("#after .part-arrow")) == 119
  expect tab.has_text(css(".findings"), "r36 → r37 → r36, and round forever.")
}

test "malloc, RCU_INIT_POINTER and a small null are understood" {
  tab = open_tab("/")
  paste_sketch(tab, ring_with(["let n = malloc(node)", "RCU_INIT_POINTER(n->next, null);"]))
  expect tab.texts(css(".margin .sign")) == ["✓", "✓", "✓"]
  expect titles(tab, "#after .part-box").has("node#1, next = NULL, prev = ?")
  expect tab.texts(css(".findings li")) == ["node#1->next was uninitialized, and is now NULL."]
}

test "the README's example goes as it says, from the sketch to the export and the mend" {
  set_time_limit(120s)
  tab = open_tab("/")
  sketch = `
    // Inserting into a ring
    struct node { next }
    node head { next = a }, a { next = head }
    root head

    expect head loops by next

    let new = kmalloc(node)
    head->next = new  // Readers can now see new.
    new->next = a
    `
  paste_sketch(tab, sketch)
  expect tab.texts(css(".margin .sign")) == ["✗", "✓", "✗", "✓"]
  expect tab.is_visible("Line 9 breaks “head loops by next”. Line 10 mends it.")
  tab.click("Show")
  expect titles(tab, "#after .part-moved") == ["head->next → node#1, just set"]
  expect titles(tab, "#after .part-box").has("a, lost")
  expect tab.has_text(css(".findings"), "A reader goes head → node#1 → uninitialized.")
  tab.click("Export")
  tab.click("Download SVG")
  [file] = tab.downloads() else panic("one file")
  expect file.name == "inserting-into-a-ring.svg"
  expect file.text().count(">✓ holds<") == 3 and file.text().count(">✗ broken<") == 1
  tab.click("Close")
  tab.click("Move it")
  expect tab.is_visible("Every expectation holds.")
}
