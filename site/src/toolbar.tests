import test_tabs { BrowserTab, becomes_true, css, open_tab, role, wait }
import ./helpers { paste_sketch }

with test_tabs

const mine = "// Mine\nstruct node \{ next }\nnode é\nnode a"

fn choose(tab: BrowserTab, item: Str) {
  tab.click("Open")
  tab.click(item)
}

test "an example opens at its first trouble, or else at its first step" {
  tab = open_tab("/")
  choose(tab, "Delete under a reader")
  expect tab.texts(css(".stage h2")) == ["a->next = LIST_POISON1"]
  choose(tab, "Reverse a list")
  expect tab.texts(css(".stage h2")) == ["let cur = todo"]
  tab.reload()
  expect tab.value("Sketch") == Example.reverse_list.text
}

test "a sketch outlasts a reload, and the opening of another" {
  tab = open_tab("/")
  paste_sketch(tab, mine)
  tab.reload()
  expect tab.value("Sketch") == mine
  choose(tab, "Rotate a tree")
  tab.click("Open")
  expect tab.texts(role(:menuitemradio)) == ["Mine"]
  tab.click("Mine")
  expect tab.value("Sketch") == mine
}

test "an edit that the field makes itself is saved too" {
  tab = open_tab("/")
  paste_sketch(tab, "  node")
  tab.press("enter")
  tab.press("tab")
  written = tab.value("Sketch")
  expect written.starts_with("  node\n  ")
  tab.reload()
  expect tab.value("Sketch") == written
}

test "a sketch can be deleted, and brought back" {
  tab = open_tab("/")
  paste_sketch(tab, mine)
  choose(tab, "Delete this sketch")
  expect tab.value("Sketch") == Example.blank.text
  tab.click("Undo")
  tab.reload()
  expect tab.value("Sketch") == mine
}

test "two tabs share a sketch that both have open, and don't disturb each other's otherwise" {
  set_time_limit(120s)
  first = open_tab("/")
  paste_sketch(first, mine)
  second = open_tab("/")
  paste_sketch(second, "{mine}, b")
  expect becomes_true(1s, () => first.value("Sketch") == "{mine}, b")
  choose(second, "A new sketch")
  paste_sketch(second, "// Other")
  wait(100ms)
  expect first.value("Sketch") == "{mine}, b"
  paste_sketch(first, "{mine}, c")
  wait(100ms)
  second.click("Open")
  expect second.texts(role(:menuitemradio)) == ["Mine", "Other"]
}

test "a link opens the sketch elsewhere, and doesn't come back over later edits" {
  tab = open_tab("/")
  paste_sketch(tab, mine)
  tab.click("Copy link")
  expect becomes_true(1s, () => tab.is_visible("Copied a link to this sketch."))
  fragment = (tab.copied() else "").cut('#').1 else panic("a link has a fragment")
  other = open_tab("/#{fragment}", browser: "reviewer")
  expect other.value("Sketch") == mine
  paste_sketch(other, "{mine}, b")
  other.reload()
  expect other.value("Sketch") == "{mine}, b"
}

test "a damaged link says so" {
  tab = open_tab("/#sketch=a")
  expect tab.is_visible("That link has been damaged, so it couldn't be opened.")
  expect tab.value("Sketch") == Example.insert.text
}

test "a link that has been cut short says so, and gives no verdict on what's left" {
  // The link's last 32 characters have the line that breaks the ring.
  ring = "struct node \{ next }\nnode a \{ next = a }\nroot a\nexpect a loops\n"
  fragment = fragment_for("{ring}WRITE_ONCE(a->next,NULL)")
  tab = open_tab("/#{fragment[..fragment.size - 32]}")
  expect tab.value("Sketch") == Example.insert.text
  expect tab.is_visible("That link has been damaged, so it couldn't be opened.")
}

test "the sketch can still be edited when nothing can be saved" {
  tab = open_tab("/")
  tab.set_storage_full(true)
  paste_sketch(tab, mine)
  expect tab.value("Sketch") == mine and tab.count(css("#after .part-box")) == 1
}

test "edits that couldn't be saved are still there after a look at another sketch" {
  tab = open_tab("/")
  paste_sketch(tab, mine)
  tab.set_storage_full(true)
  paste_sketch(tab, "{mine}, b")
  choose(tab, "Rotate a tree")
  choose(tab, "Mine")
  expect tab.value("Sketch") == "{mine}, b"
}

test "a link's lines are read as the editor shows them, however they end" {
  text = "struct node \{ next }\r\nnode a\rroot a\rexpect a->next == NULL\n// Then\ra->next = a"
  tab = open_tab("/#{fragment_for(text)}")
  expect tab.value("Sketch").lines().size == 6
  expect tab.texts(css(".summary [role=status]")) == ["Line 6 breaks “a->next == NULL”."]
}

test "Undo in the editor doesn't bring one sketch's text into another" {
  tab = open_tab("/")
  paste_sketch(tab, mine)
  choose(tab, "A new sketch")
  paste_sketch(tab, "// Other")
  choose(tab, "Mine")
  tab.press_in("Sketch", "ctrl+z")
  tab.reload()
  expect tab.value("Sketch") == mine
}

// Each way that the editor's text can be replaced, other than by editing it there.
type Replacement = example | own_sketch | link | deletion | undone_deletion | other_tab

test "Undo and Redo take back what was written since the text was last replaced, and no more" {
  set_time_limit(120s)
  tab = open_tab("/")
  paste_sketch(tab, "// Earlier")
  choose(tab, "A new sketch")
  paste_sketch(tab, mine)
  match each(Replacement.all) {
    :example => choose(tab, "Rotate a tree")
    :own_sketch => choose(tab, "Earlier")
    :link => tab.visit("/#{fragment_for("// Linked")}")
    :deletion => choose(tab, "Delete this sketch")
    :undone_deletion => {
      choose(tab, "Delete this sketch")
      tab.click("Undo")
    }
    :other_tab => paste_sketch(open_tab("/"), "{mine}, b")
  }

  wait(100ms)
  replaced = tab.value("Sketch")
  tab.press_in("Sketch", "x")
  written = tab.value("Sketch")
  expect written.size == replaced.size + 1
  for (keys, text) in [("ctrl+z", replaced), ("ctrl+shift+z", written)] {
    for _ in 0..3 {
      tab.press(keys)
      expect tab.value("Sketch") == text
    }
  }
}

test "undoing a deletion keeps what another tab has written since" {
  set_time_limit(120s)
  first = open_tab("/")
  paste_sketch(first, mine)
  second = open_tab("/")
  choose(first, "Delete this sketch")
  paste_sketch(second, "{mine}, b")
  wait(100ms)
  first.click("Undo")
  wait(100ms)
  expect second.value("Sketch") == "{mine}, b" and first.value("Sketch") == "{mine}, b"
}
