import ./call_model { Argument, Deed, Deeds, Recipe, with_calls, written_by_hand }
import ./helpers { lists_with }
import ./story { Story, story_of }

fn expect_same_as_its_stores(deeds: [Deed]) {
  called = story_of(with_calls(deeds))
  by_hand = story_of(written_by_hand(deeds))
  expect called.sketch.mistakes.is_empty() and by_hand.sketch.mistakes.is_empty()
  expect (deeds, called.snapshots.size) == (deeds, by_hand.snapshots.size)
  for index, found in called.snapshots {
    wanted = by_hand.snapshots[index]
    expect (deeds, found.change, found.crash is none)
      == (deeds, wanted.change, wanted.crash is none)
    expect (found.memory, found.lost, found.dangling, found.verdicts)
      == (wanted.memory, wanted.lost, wanted.dangling, wanted.verdicts)
    if found.portion is :store(_, _, code) and found.crash is none {
      expect code == wanted.instruction?.code
    }
  }
}

test "each call, with any arguments, is the same as its stores written by hand" {
  set_time_limit(120s)
  expect Recipe.all.size == Function.all.size
  recipe = Recipe.all[each(0..Recipe.all.size)]
  openings: List<List<Deed>> = [[], [:free_b], [:call(:del_rcu, :b, :b), :call(:move, :c, :done)]]
  for opening in openings {
    for first in Argument.all {
      for second in Argument.all {
        if recipe.letters.size == 2 or second == first {
          expect_same_as_its_stores(opening + [:call(recipe, first, second)])
        }
      }
    }
  }
}

test "any series of calls is the same as its stores written by hand" (deeds: Deeds) {
  expect_same_as_its_stores(deeds)
}

fn after_lists(lines: [Str]) -> Story { story_of(lists_with(lines)) }

// The marks after the start.
fn marks(story: Story) -> Text {
  expect story.sketch.mistakes.is_empty()
  story.snapshots[1..].map(snapshot => snapshot.mark().symbol).join("")
}

fn stores(story: Story) -> Text {
  story.snapshots
    .filter_map(it => if it.portion is :store(_, _, code) { some(code) } else { none })
    .join(", ")
}

test "adding a new record takes no box for an argument, and prev lags until the last store" {
  lines: List<Str> = ["let n = kmalloc(item)", "list_add(&n->link, &head);"]
  story = after_lists(lines)
  expect marks(story) == "✓✓✓✓✓" and story.last().memory.cells.size == 7
  expect stores(story)
    == "a->prev = item#1, item#1->next = a, item#1->prev = head, head->next = item#1"
  expect marks(after_lists(lines + ["expect prev mirrors next from head"])) == "✓✗✗✗✓"
}

test "list_del strands a reader, and list_del_rcu doesn't" {
  reader: List<Str> = ["root reader = b", "expect reader reaches head"]
  expect marks(after_lists(reader + ["list_del(&b->link);"])) == "✓✓✗✗"
  expect marks(after_lists(reader + ["list_del_rcu(&b->link);"])) == "✓✓✓"
}

test "a call works on any record that has a next and a prev" {
  deletion = "c->prev = a, a->next = c, b->next = LIST_POISON1, b->prev = LIST_POISON2"
  expect stores(after_lists(["list_del(&b->link);"])) == deletion
  text =
    lists_with([each("list_del(b)", "list_del(&b)"), each("", `struct list_head { next, prev }`)])
  story = story_of(text.replace("struct list_head link; };", "next, prev }"))
  expect marks(story) == "✓✓✓✓" and stores(story) == deletion
}

test "a move reads its argument once, and that's no root" {
  story = after_lists([
    "list_move_tail(head.next, &head);",
    "expect head visits head, b, c, a at end",
    "expect c->link.next == &a->link at end",
  ])
  expect stores(story)
    == "b->prev = head, head->next = b, head->prev = a, a->next = head, a->prev = c, c->next = a"
  expect story.snapshots.map(it => it.lost.map(id => it.memory.cells[id].name).join(" "))
    == ["", "", "a", "", "", "", ""]
  expect marks(story) == "✓✓✓✓✓✓" and story.last().verdicts == [:holds, :holds, :holds]
}

test "moving the first record to the front leaves the ring as it began" {
  story = after_lists(["list_move(&a.link, &head);"])
  expect story.snapshots[3].portion == :store(3, 6, "b->prev = a")
  expect story.last().memory == story.sketch.start
}

test "a splice breaks its list until that's started afresh, and an empty one is one step" {
  story = after_lists(["list_splice_init(&head, &done);"])
  expect stores(story)
    == "a->prev = done, done->next = a, c->next = done, done->prev = c, head->next = head, head->prev = head"
  expect marks(story) == "✓✓✗✗✓✓"
  empty = after_lists(["list_splice_init(&done, &head);", "expect done loops at end"])
  expect marks(empty) == "✓" and empty.last().portion == :empty_splice("done")
  expect empty.last().memory == empty.sketch.start and empty.last().verdicts == [:holds, :holds]
}

test "a second list_del crashes at its first store" {
  story = after_lists(["list_del(&a->link);", "list_del(&a->link);"])
  expect marks(story) == "✓✓✓✓!"
    and story.last().portion == :store(1, 4, "a->next->prev = LIST_POISON2")
  expect story.last().crash == "a->next is LIST_POISON1, so it can't be followed."
}

test "adding a freed record leaves a pointer dangling, and then crashes" {
  story = after_lists([
    "list_del(&a->link);",
    "kfree(a);",
    "list_add(&a->link, &done);",
    "INIT_LIST_HEAD(&done);",
  ])
  expect marks(story) == "✓✓✓✓✓✓!" and story.last().crash == "Use after free: a has been freed."
  for snapshot in story.snapshots[6..] {
    expect snapshot.dangling.map(slot => snapshot.memory.slot_name(slot)) == ["done->prev"]
  }
}

test "a call that doesn't fit is left out whole, and a smaller one still runs" {
  story =
    after_lists(List.filled(14, "list_move(&a->link, &done);"[..]) + ["INIT_LIST_HEAD(&done);"])
  expect story.sketch.mistakes.map(mistake => mistake.line) == [21]
  expect story.snapshots.size == 1 + 80 and story.last().instruction?.line == 22
}
