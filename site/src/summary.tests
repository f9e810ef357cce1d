import ./examples { Example }
import ./helpers { lists_with, ring_with }
import ./story { story_of }

const pair = "struct node \{ next }\nnode a \{ next = b }, b\nroot a\n"

fn summary(text: Str) -> Text { summarize(story_of(text)).text }

test "the summary names the first line that goes wrong" {
  expect summary(Example.insert.text) == "Line 16 breaks “head loops by next”. Line 17 mends it."
  expect summary(Example.free.text)
    == "Line 14 breaks “first reaches NULL by next”. Line 15 crashes."
  expect summary(Example.rotate.text) == "Every expectation holds."
  expect summary(pair + "b->next->next = a")
    == "Line 4 crashes. b->next is NULL, so it can't be followed."
  expect summary(pair + "expect a loops") == "“a loops” is broken from the start."
  expect summary(pair + "expect a loops at end\nb->next = b") == "“a loops at end” isn't met."
}

test "a mistake comes before any verdict, since a line was left out" {
  expect summary(pair + "expect nothing lost\na->nxt = a")
    == "Line 5 has a mistake. No struct has a field called nxt."
}

test "damage at the end is mentioned even if no expectation asks" {
  expect summary(pair + "a->next = NULL")
    == "There are no expectations to check. But look at the end. No root reaches b."
  expect summary(pair + "expect nothing lost\nfree(b)")
    == "Every expectation holds. But look at the end. a->next points to freed memory."
}

test "of several mistakes, the summary has the one at the cursor, or else the first" {
  story = story_of("oops\n\noops")
  expect summarize(story, current_line: 3).cursor == Cursor { line: 3 }
  expect summarize(story, current_line: 2).cursor == Cursor { line: 1 }
}

test "the summary names the store that breaks, mends or crashes" {
  expect summary(lists_with(["list_splice_init(&head, &done);", "list_add(NULL, &done);"]))
    == "Line 8 breaks “head loops by next” at store 3 of 6 (c->next = done). "
      + "Line 8 mends it at store 5 of 6 (head->next = head). "
      + "Line 9 crashes at store 2 of 4 (NULL->next = a)."
  expect summary(lists_with(["list_del(&a->link);", "list_del(&a->link);"]))
    == "Line 9 crashes at store 1 of 4 (a->next->prev = LIST_POISON2). a->next is LIST_POISON1, so it can't be followed."
  expect summary(lists_with(["list_splice(&done, &head);"])) == "Every expectation holds."
}

test "after “mends it”, the summary names the line that breaks it for good" {
  (cut, mend) = ("a->next = NULL"[..], "a->next = head"[..])
  mended = "Line 6 breaks “head loops by next”. Line 7 mends it."
  expect summary(ring_with([cut, mend, cut]))
    == "{mended} Line 8 breaks “head loops by next” for good."
  expect summary(ring_with([cut, mend, cut, mend])) == mended
  expect summary(ring_with([cut, mend, cut, mend, cut, "a->prev = head"]))
    == "{mended} Line 10 breaks “head loops by next” for good."
  expect summary(ring_with([cut, mend, cut, "a->next->next = a"])) == "{mended} Line 9 crashes."

  // "Show" still goes to the first break.
  expect summarize(story_of(ring_with([cut, mend, cut]))).cursor?.line == 6
}

test "after “mends it”, the summary names another expectation that ends broken" {
  lines: List<Str> = ["a->next = NULL", "a->next = head"]
  mended = "Line 7 breaks “head loops by next”. Line 8 mends it."
  dangle: List<Str> = ["head->prev = kmalloc(node)", "kfree(head->prev)"]
  expect summary(ring_with(["expect nothing dangling"] + lines + dangle))
    == "{mended} Line 10 breaks “nothing dangling” for good."
  expect summary(ring_with(["expect a->prev == head at end"] + lines))
    == "{mended} “a->prev == head at end” isn't met."
  expect summary(ring_with(["expect a->prev == a", "expect a->prev == head", "a->prev = head"]))
    == "“a->prev == a” is broken from the start."
  expect summary(ring_with(["expect a->prev == a", "expect head->prev == a", "a->prev = a"]))
    == "“a->prev == a” is broken from the start. Line 8 mends it. “head->prev == a” is broken from the start."
}

test "where a call breaks it for good, the store follows those words" {
  lines: List<Str> = ["a->next = NULL", "a->next = b", "list_splice(&head, &done);"]
  mended = "Line 8 breaks “head loops by next”. Line 9 mends it."
  expect summary(lists_with(lines))
    == "{mended} Line 10 breaks “head loops by next” for good at store 3 of 4 (c->next = done)."
  expect summary(lists_with(lines).replace("by next", "between lines")).ends_with(
    " Line 10 breaks “head loops between lines” for good at store 4 of 4 (done->prev = c)."
  )
}

// These come after "Two lists". They break and mend each expectation, by hand and inside calls.
table Piece | text: Str {
  cut       | "a->next = NULL"
  mend      | "a->next = b"
  aim       | "done->prev = a"
  splice    | "list_splice(&head, &done);"
  afresh    | "INIT_LIST_HEAD(&head);"
  move      | "list_move(&c->link, &head);"
  declare   | "let late = a->next"
  at_start  | "expect done->prev == a"
  locked    | "expect prev mirrors next from head between lines"
  final     | "expect done loops by prev at end"
  waiting   | "expect late reaches head"
}

// What the summary owes after "mends it". It goes back from the end to find when each was broken.
fn ending_by_hand(story: Story) -> Text {
  snapshots = story.snapshots
  last = snapshots.size - 1
  if snapshots[last].crash is not none {
    return " Line {story.line_of(last)} crashes{at_store(snapshots[last])}."
  }

  for index, check in story.sketch.checks {
    if snapshots[last].verdicts[index] is not :broken(_) { continue }
    var since = last
    for step in reverse 0..last {
      if snapshots[step].verdicts[index] == :holds { break }
      if snapshots[step].verdicts[index] != :idle { since = step }
    }

    if check.text.ends_with("at end") { return " “{check.text}” isn't met." }
    if since == 0 { return " “{check.text}” is broken from the start." }
    return " Line {story.line_of(since)} breaks “{check.text}” for good{at_store(snapshots[since])}."
  }

  ""
}

fn expect_true_ending(pieces: [Piece]) {
  story = story_of(lists_with(pieces.map(piece => piece.text)))
  text = summarize(story).text
  if text.cut_text(" mends it").1 is some(rest) {
    expect (pieces, rest.cut('.').1) == (pieces, some(ending_by_hand(story)[..]))
  } else {
    expect not text.contains("for good")
  }
}

test "“mends it” is the last word only if the sketch ends sound, in every short sketch" {
  set_time_limit(120s)
  for first in Piece.all {
    for second in Piece.all {
      for third in Piece.all {
        expect_true_ending([first, second, third])
        expect_true_ending([:cut, :mend, first, second, third])
      }
    }
  }
}

test "“mends it” is the last word only if the sketch ends sound, in any longer sketch" (
  pieces: List<Piece>,
) {
  expect_true_ending(pieces)
}
