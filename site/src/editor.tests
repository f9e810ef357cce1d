import test_tabs { css, open_tab, wait }
import ./examples { Example }
import ./helpers { paste_sketch, ring_with }

with test_tabs

test "the page marks the lines of each example as worked out by hand" {
  set_time_limit(120s)
  tab = open_tab("/")
  for (example, marks) in [
    (Example.delete, "✓✗✓ ✓✓✗✗✓✓"),
    (Example.free, "✗✗ ✓✗!"),
    (Example.push, "✗✗ ✓✗✓"),
    (Example.reverse_list, "✓✓ ✓✓✓✓ ✓✓✓✓ ✓✓✓✓"),
    (Example.rotate, "✓✓✓ ✓✓✓✓"),
    (Example.move, "✓✓✓✓ ✓✓"),
    (Example.replace, "✓✗ ✓✓✗✓"),
  ] {
    paste_sketch(tab, example.text)
    expect tab.texts(css(".margin .sign")).join("") == marks.replace(" ", "")
  }
}

test "the page judges every kind of expectation, both ways" {
  tab = open_tab("/")
  sketch = `
    struct node { next, prev }
    node a { next = b }, b { prev = a }, c { next = c, prev = POISON }
    root a, c, p = NULL
    expect a visits a, b
    expect a reaches NULL
    expect prev mirrors next from a
    expect c loops
    expect p == NULL
    expect c->prev != NULL
    expect nothing dangling
    expect a visits a
    expect c reaches NULL
    expect prev mirrors next from c
    expect a loops
    expect p != NULL
    expect c->prev == ?
    `
  paste_sketch(tab, sketch)
  expect tab.texts(css(".margin .sign")).join("") == "✓".repeat(7) + "✗".repeat(6)
}

test "in a long sketch, the cursor's line stays in view and level with its text" {
  tab = open_tab("/")
  paste_sketch(tab, Example.blank.text + "a->next = b\n".repeat(69) + "a->next = a")
  for _ in 0..2 {
    wait(100ms)
    (editor, band) = (tab.bounding_box(css(".editor")), tab.bounding_box(css("#cursor-line")))
    expect editor.y <= band.y and band.y + band.height / 2.0 <= editor.y + editor.height
    expect tab.bounding_boxes(css(".code-line")).any(line => line.y == band.y)
    tab.click("Start")
  }
}

test "a click on a line shows its step, and one below the text goes to the end" {
  tab = open_tab("/")
  tab.point_at("Sketch", 300.0, 10.0 + 14.5 * 20.0)
  tab.pointer_down()
  tab.pointer_up()
  wait(100ms)
  expect tab.texts(css(".stage h2")) == ["new->prev = a"]
  tab.point_at(css(".editor"), 300.0, 500.0)
  tab.pointer_down()
  tab.pointer_up()
  wait(100ms)
  expect tab.is_focused("Sketch") and tab.texts(css(".stage h2")) == ["b->prev = new"]
}

test "the margin tells a lost record from a dangling pointer" {
  tab = open_tab("/")
  paste_sketch(tab, "{Example.blank.text}a->next = NULL\na->next = b\nfree(b)")
  expect tab.count(css(".margin .is-lost")) == 1 and tab.count(css(".margin .is-dangling")) == 1
  expect tab.count(css("[aria-label^='Line 11:'] .is-lost")) == 1
  expect tab.count(css("[aria-label^='Line 13:'] .is-dangling")) == 1
}

test "an update that follows a comment on its line is carried out and marked" {
  tab = open_tab("/")
  sketch = `
    struct node { next }
    node head { next = a }, a { next = head }
    root head
    expect head loops by next
    let new = kmalloc(node)
    /* 1 */ head->next = new;
    /* 2 */ new->next = a;
    `
  paste_sketch(tab, sketch)
  expect tab.texts(css(".margin .sign")).join("") == "✗✓✗✓"
  expect tab.texts(css(".summary [role=status]"))
    == ["Line 6 breaks “head loops by next”. Line 7 mends it."]
  expect tab.texts(css(".stage hgroup")) == ["Step 3 of 3 · line 7 new->next = a;"]
}

test "an update inside a comment of several lines doesn't run, and one after it does" {
  tab = open_tab("/")
  paste_sketch(tab, ring_with(["/*", " * The old code:", "a->next = NULL;", " */ a->prev = head"]))
  expect tab.texts(css(".summary [role=status]")) == ["Every expectation holds."]
  expect tab.texts(css(".margin .sign")) == ["✓", "✓"]
  expect tab.texts(css(".stage hgroup")) == ["Step 1 of 1 · line 9 a->prev = head"]
}

test "a /* opens nothing inside another comment, and is a mistake if it's never closed" {
  tab = open_tab("/")
  paste_sketch(tab, ring_with(["a->prev = head // see /* below", "a->next = NULL"]))
  expect tab.texts(css(".summary [role=status]")) == ["Line 7 breaks “head loops by next”."]
  expect tab.texts(css(".margin .sign")) == ["✗", "✓", "✗"]
  paste_sketch(tab, ring_with(["/* unfinished", "a->next = NULL"]))
  expect tab.texts(css(".summary [role=status]"))
    == ["Line 6 has a mistake. This /* is never closed, so all that follows is a comment."]
  expect tab.texts(css(".margin .sign")) == ["✓", "?"] and tab.is_disabled("Next step")
}

test "a conditional is a mistake, and the lines between still run" {
  tab = open_tab("/")
  paste_sketch(tab, ring_with([
    "#ifdef CONFIG_DEBUG_LIST",
    "a->prev = LIST_POISON2",
    "#endif",
    "# if in doubt, ask",
  ]))

  refusal = "Conditionals aren't understood, so every branch runs. Keep just the one that's meant."
  expect tab.texts(css(".summary [role=status]")) == ["Line 6 has a mistake. {refusal}"]
  expect tab.texts(css(".margin .sign")) == ["✓", "?", "✓", "?"]
  expect tab.is_visible("Line 8: {refusal}")
  expect tab.texts(css(".stage hgroup")) == ["Step 1 of 1 · line 7 a->prev = LIST_POISON2"]
}

test "after a crash, the margin says what wasn't checked and what wasn't run" {
  tab = open_tab("/")
  paste_sketch(tab, ring_with([
    "expect a->prev == head at end",
    "a->prev->next = a",
    "a->prev = head",
  ]))
  expect tab.count(css(".margin button")) == 4
  for label in [
    "Line 5: It's never broken.",
    "Line 6: It isn't checked, because of the crash.",
    "Line 7: Crash. a->prev is NULL, so it can't be followed.",
    "Line 8: It isn't run, because of the crash above.",
  ] {
    expect (label, tab.is_visible(label)) == (label, true)
  }

  expect tab.texts(css(".findings li"))[0] == "It stops before it can change anything."
}
