import test_tabs { BrowserTab, css, open_tab, wait }
import ./helpers { lists_with, paste_sketch, ring_with, titles }

with test_tabs

test "the filmstrip has a marked picture of each step, which leads to it" {
  tab = open_tab("/")
  expect tab.texts(css(".caption .sign")) == ["✓", "✓", "✗", "✓", "✓"]
  expect tab.texts(css("#frame-4 .part-box text")) == tab.texts(css("#frame-3 .part-box text"))
  expect tab.count(css("#frame-0 .part-moved")) == 0 and tab.count(css("#frame-1 .part-moved")) == 1
  tab.click("Step 4: b->prev = new")
  expect titles(tab, "#after .part-moved") == ["b->prev → new, just set"]
  expect tab.attribute(css("#frame-4"), "aria-current") == "step"
}

test "the arrow keys step through, and stop at the ends" {
  tab = open_tab("/")
  for _ in 0..3 { tab.press("right") }
  expect tab.texts(css(".stage h2")) == ["b->prev = new"]
  for _ in 0..5 { tab.press("left") }
  expect tab.texts(css(".stage h2")) == ["Start"]
}

test "the arrow keys are left to the editor and to the divider" {
  tab = open_tab("/")
  tab.press_in("Sketch", "left")
  tab.press_in(css("[role=separator]"), "left")
  expect tab.texts(css(".stage h2")) == ["a->next = new"]
}

const adding: List<Str> = ["let n = kmalloc(item)", "list_add(&n->link, &head);"]
const portion = ".stage hgroup .portion"

test "the cursor on a call shows its last store, and each store has a card" {
  tab = open_tab("/")
  paste_sketch(tab, lists_with(adding))
  expect tab.texts(css(".stage hgroup"))
    == ["Step 5 of 5 · line 9 list_add(&n->link, &head); 4 of 4: head->next = item#1"]
  expect tab.count(css("#after .part-box")) == 7 and tab.is_visible("Every expectation holds.")
  expect tab.texts(css("#frame-3 :is(.caption, .portion)"))
    == ["✓ list_add(&n->link, &head);", "2 of 4: item#1->next = a"]
  tab.press_in("Before and after", "left")
  expect tab.texts(css(portion)) == ["3 of 4: item#1->prev = head"]
  tab.click("Step 3: list_add(&n->link, &head); 2 of 4: item#1->next = a")
  expect titles(tab, "#after .part-moved") == ["item#1->next → a, just set"]
  expect titles(tab, "#before .part-arrow").has("a->prev → item#1")
  tab.focus("Sketch")
  wait(100ms)
  expect tab.texts(css(portion)) == ["4 of 4: head->next = item#1"]
}

test "the buttons and the keys visit every step, and no box moves on the way" {
  set_time_limit(120s)
  tab = open_tab("/")
  paste_sketch(tab, lists_with([
    "list_del_rcu(b)",
    "kfree(b)",
    "list_splice(&done, &head)",
    "list_add(b, &done)",
    "list_del(a)",
  ]))

  portions = [
    "", "1 of 3: c->prev = a", "2 of 3: a->next = c", "3 of 3: b->prev = LIST_POISON2", "",
    "done is empty, so nothing is spliced.", "1 of 4: done->prev = b", "2 of 4: b->next = done",
  ]
  boxes = tab.bounding_boxes(css("#after .handle"))
  expect boxes.size == 5
  for wanted in reverse portions[..portions.size - 1] {
    tab.click("Previous step")
    expect tab.texts(css(portion)).join("") == wanted
    expect tab.bounding_boxes(css("#after .handle")) == boxes
  }

  for wanted in portions[1..] {
    tab.press_in("Before and after", "right")
    expect tab.texts(css(portion)).join("") == wanted
  }

  expect tab.is_disabled("Next step") and tab.texts(css(".margin .sign")).join("") == "✓✓✓✓!·"
}

fn steps_without_pictures(tab: BrowserTab) -> List<Int> {
  List
    .filled_by(tab.count(css("nav[aria-label=Steps] button")), step => step)
    .filter(step => tab.count(css("#frame-{step} .drawing")) == 0)
}

test "a card that's more than 12 steps from the cursor has no picture" {
  tab = open_tab("/")
  paste_sketch(tab, ring_with(List.filled(14, "a->prev = head")))
  expect steps_without_pictures(tab) == [0, 1] and tab.count(css("nav .drawing")) == 13
  tab.click(css("#frame-0"))
  expect steps_without_pictures(tab) == [13, 14]
  expect tab.texts(css(".figures .hint"))
    == ["Put the cursor on an update to see it before and after."]
}
