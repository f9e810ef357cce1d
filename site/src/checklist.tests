import test_tabs { BrowserTab, css, open_tab, role }
import ./examples { Example }
import ./helpers { lists_with, paste_sketch, ring_with, titles }

with test_tabs

test "each expectation shows how it stands at the cursor" {
  tab = open_tab("/")
  expect tab.texts(css(".checklist li .sign")) == ["✗", "–", "✓"]
  expect tab.count(css("li:first-child .pip-broken.current:nth-child(3)")) == 1
  expect tab.count(css(".pip-broken")) == 1 and tab.count(css(".pip-holds")) == 10
  tab.click("Next step")
  tab.click("Next step")
  expect tab.texts(css(".checklist li .sign")) == ["✓", "✓", "✓"]
}

test "the summary leads back to the line that goes wrong" {
  tab = open_tab("/")
  expect tab.texts(css(".summary [role=status]"))
    == ["Line 16 breaks “head loops by next”. Line 17 mends it."]
  expect not tab.is_visible("Show")
  tab.click("Next step")
  tab.click("Show")
  expect tab.texts(css(".stage h2")) == ["a->next = new"]
}

test "a broken reader's way is drawn unasked, and a sound one's on request" {
  tab = open_tab("/")
  expect titles(tab, "#after .part-trail") == ["A reader meets head, a, new"]
  expect tab.texts(css("#after .part-trail text")) == ["1", "2", "3"]
  expect titles(tab, "#after .part-highlight") == ["Followed: head->next → a, a->next → new"]
  expect titles(tab, "#before .part-trail").is_empty()
  tab.click("Trace head loops by next")
  expect titles(tab, "#before .part-trail") == ["A reader meets head, a, b"]
  tab.click("Trace head loops by next")
  expect titles(tab, "#before .part-trail").is_empty()
}

test "a reader stops at her goal, and the trace goes when its line does" {
  tab = open_tab("/")
  paste_sketch(tab, Example.delete.text)
  tab.click("Line 13: The expectations hold.")
  tab.click("Trace reader reaches head by next")
  expect titles(tab, "#after .part-trail") == ["A reader meets a, b, head"]
  expect titles(tab, "#after .part-highlight") == ["Followed: a->next → b, b->next → head"]
  paste_sketch(tab, Example.blank.text)
  expect titles(tab, "#after .part-trail").is_empty()
}

test "taking the advice mends the sketch, and the field's Undo takes that back" {
  tab = open_tab("/")
  expect tab.is_visible("Moving line 16 below line 17 keeps every expectation at every step.")
  tab.click("Move it")
  expect tab.value("Sketch")
    .ends_with("new->next = b\na->next = new  // Readers can now see new.\nb->prev = new\n")
  expect tab.texts(css(".summary")) == ["✓ Every expectation holds."]
  expect tab.texts(css(".stage hgroup")) == ["Step 3 of 4 · line 17 a->next = new"]
  tab.press("ctrl+z")
  expect tab.value("Sketch") == Example.insert.text and tab.is_visible("Move it")
}

test "an uninitialized pointer passes no comparison, unless it's asked about with ?" {
  tab = open_tab("/")
  paste_sketch(tab, ring_with([
    "let new = kmalloc(node)",
    "new->next = a",
    "expect new->next != NULL",
    "expect new->next == new->prev",
    "expect head->next != new->prev",
    "expect new reaches new->prev",
    "expect new->prev == ?",
    "expect new->next != ?",
  ]))

  expect tab.texts(css(".checklist li .sign")).join("") == "✓" + "✓✗✗✗✓✓"
  tab.click("Previous step")
  expect tab.texts(css(".checklist li .sign")).join("") == "✓" + "✗✗✗✗✓✗"
  expect tab.has_text(css(".stage"), "“new->next != NULL” is broken. new->next is uninitialized")
}

test "a line that's moved takes the whole of its comment, and lands outside any other" {
  tab = open_tab("/")
  allocate = "let new = kmalloc(node)"
  publish = "/*\n * Readers can now see new.\n */ head->next = new"
  fill_in = "new->next = a /* It was\na->next = NULL */"
  paste_sketch(tab, ring_with([allocate, publish, fill_in]))
  expect tab.is_visible("Moving line 9 below line 10 keeps every expectation at every step.")
  tab.click("Move it")
  expect tab.value("Sketch") == ring_with([allocate, fill_in, publish])
  expect tab.texts(css(".summary")) == ["✓ Every expectation holds."]
  expect tab.texts(css(".stage hgroup")) == ["Step 3 of 3 · line 11 head->next = new"]
}

// The sign and the words in each row but the first, which is the ring's own expectation.
fn rows(tab: BrowserTab) -> List<Text> { tab.texts(css(".checklist li:not(:first-child)")) }

test "a reader who starts at her goal is said to be already there" {
  tab = open_tab("/")
  paste_sketch(tab, ring_with([
    "root reader = head",
    "expect reader reaches head",
    "expect reader->next reaches head",
    "a->next = NULL",
    "reader = a",
  ]))

  expect rows(tab) == ["✗ reader reaches head", "✗ reader->next reaches head"]
  tab.click("Previous step")
  expect rows(tab) == ["✓ reader reaches head already there", "✗ reader->next reaches head"]
  tab.click("Previous step")
  expect rows(tab) == ["✓ reader reaches head already there", "✓ reader->next reaches head"]
}

test "just a reaches that holds with no hop, of a record, is already there" {
  tab = open_tab("/")
  wanted: List<Text> = [
    "✓ head reaches p already there",
    "✓ p reaches q by prev already there",
    "✓ a->next reaches head already there",
    "✓ p reaches a",
    "✓ head reaches head",
    "✓ p == head",
    "✓ null_one reaches NULL",
    "✓ poisoned reaches POISON",
    "✓ unset reaches ?",
    "✗ stale reaches gone",
    "✗ null_one->next reaches head",
    "– p reaches head at end",
    "– late reaches head",
  ]

  declarations: List<Str> = [
    "node gone",
    "root p = head, q = head, stale = gone, null_one = NULL, poisoned = POISON, unset = ?",
  ]

  checks = wanted.map(row => "expect {(row.cut(' ').1 else "").trim_suffix(" already there")}")
  paste_sketch(tab, "{ring_with(declarations)}\n{checks.join("\n")}\nfree(gone)\nlet late = head")
  tab.click("Previous step")
  expect rows(tab) == wanted
  tab.click("Next step")
  expect rows(tab)[wanted.size - 2..]
    == ["✓ p reaches head at end already there", "✓ late reaches head already there"]
}

test "the summary leads to the store at fault, and the sketch opens there" {
  tab = open_tab("/")
  lines: List<Str> = ["let n = kmalloc(item)", "list_add(&n->link, &head);"]
  paste_sketch(tab, lists_with(lines + ["expect prev mirrors next from head"]))
  expect tab.texts(css(".margin .sign")) == ["✓", "✓", "✗", "✗"]

  // The second time, the cursor is on that line already.
  for _ in 0..2 {
    tab.click("Show")
    expect tab.texts(css("hgroup .portion")) == ["1 of 4: a->prev = item#1"]
    expect not tab.is_visible("Show")
    tab.click("Next step")
  }

  tab.reload()
  expect tab.texts(css("hgroup .portion")) == ["1 of 4: a->prev = item#1"]
  paste_sketch(tab, lists_with(lines + ["expect prev mirrors next from head between lines"]))
  expect tab.texts(css(".summary")) == ["✓ Every expectation holds."]
}

test "taking the advice moves a whole call" {
  tab = open_tab("/")
  paste_sketch(tab, lists_with(["kfree(b);", "list_del(&b->link);"]))
  expect tab.texts(css(".margin .sign")) == ["✗", "✗", "!"]
  tab.click("Move it")
  expect tab.value("Sketch") == lists_with(["list_del(&b->link);", "kfree(b);"])
  expect tab.is_visible("Step 5 of 5 · line 9") and tab.is_visible("Every expectation holds.")
}

test "the summary keeps each arrow on one row, at any width" {
  set_time_limit(120s)
  tab = open_tab("/")

  // The path is too long for one row, so it has to wrap somewhere.
  path = "head{"->next".repeat(12)}"
  paste_sketch(tab, lists_with(["expect {path} == done"]))
  summary = css(".summary [role=status]")
  expect tab.texts(summary) == ["“{path} == done” is broken from the start."]
  for width in 300..400 by 5 {
    tab.resize(width, 800)
    rows = tab.bounding_boxes(css(".summary .arrow")).map(box => (box.height / 20.0).round())
    expect rows == List.filled(12, 1.0) and not tab.overflows_horizontally(summary)
  }
}

test "LIST_POISON1 and LIST_POISON2 differ, and POISON equals either" {
  tab = open_tab("/")
  wanted: List<Text> = [
    "✓ b->next == LIST_POISON1", "✓ b->prev == LIST_POISON2", "✓ b->next != b->prev",
    "✓ b->next == POISON", "✓ b->prev == POISON", "✓ b reaches LIST_POISON1",
    "✗ b->next == LIST_POISON2", "✗ b->next == b->prev", "✗ b->prev != POISON",
    "✗ b reaches LIST_POISON2",
  ]

  checks = wanted.map(row => "expect {row.cut(' ').1 else ""} at end")
  sketch = "{lists_with(["list_del(&b->link);"])}\n{checks.join("\n")}"
  paste_sketch(tab, sketch)
  expect rows(tab) == wanted.map(row => "{row} at end")
  expect tab.texts(css(".findings li"))[..2] == [
    "b->prev was a, and is now LIST_POISON2.",
    "“b->next == LIST_POISON2 at end” is broken. b->next is LIST_POISON1.",
  ]
  expect titles(tab, "#after .part-box").has("b, lost, next = POISON, prev = POISON")
  expect tab.texts(css("#after .part-box text")).count(word => word == "POISON") == 2

  for line in ["b->prev = b->next", "b->prev = POISON"] {
    paste_sketch(tab, "{sketch}\n{line}")
    expect rows(tab).has("✓ b->next == b->prev at end")
  }
}
