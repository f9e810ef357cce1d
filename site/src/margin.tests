import ./examples { Example }
import ./helpers { Scrap, jumble, lists_with, ring_with }
import ./story { story_of }

test "each instruction, expectation and mistake has a note" {
  found = notes(story_of(Example.free.text + "first = d\noops\nexpect first == d at end"))
  expect found.map(note => "{note.line}{note.mark.symbol}").join(" ")
    == "10✗ 11✗ 13✓ 14✗ 15! 16· 17? 18–"
  expect found[0].text == "It's first broken after line 14."
  expect found.filter(note => note.has_lost and note.has_dangling).map(note => note.line)
    == [14, 15]
}

type Commenting = plain | numbered | within | around | hashed

fn commented(line: Str, how: Commenting) -> Text {
  match how {
    :plain => line
    :numbered => "/* 1 */ {line}"
    :within => line.replace_first(" ", " /* // */ ")
    :around => "/**//* é #*/{line} /* free(a) */"
    :hashed => "{line} # /* */ free(a)"
  }
}

test "each update and expectation has a mark, whatever comments its line has" (
  is_declared: Bool,
  scraps: List<(Scrap, Commenting)>,
) {
  lines = jumble(is_declared, scraps.map(scrap => scrap.0))
  first = lines.size - scraps.size
  var with_comments = lines[..first].map(line => Text(line))
  for index, (_, how) in scraps { with_comments.push(commented(lines[first + index], how)) }
  story = story_of(with_comments.join("\n"))
  found = notes(story)
  expect found == notes(story_of(lines.join("\n")))
  for index, (scrap, _) in scraps {
    if scrap is :local | :allocate | :astray | :advance | :poison | :free | :loops | :reaches
        | :mirrors {
      // A sketch that's too long is refused by one mark, on line 501.
      expect found.count(note => note.line == min(first + index + 1, 501)) == 1
    }
  }

  // Only a crash can keep an expectation from ever being judged.
  expect story.last().crash is not none or not story.last().verdicts.has(:idle)
}

fn notes_for(lines: [Str]) -> List<Note> { notes(story_of(lists_with(lines))) }

// The marks from line 7 on.
fn marks(lines: [Str]) -> Text { notes_for(lines).map(note => note.mark.symbol).join("") }

test "a call has one mark, which is the worst of its stores'" {
  expect marks(["list_del(b)"]) == "✓✓"
  expect marks(["list_splice_init(&head, &done);"]) == "✗✗"
  expect marks(["list_del(b)", "expect a->next == b at end"]) == "✓✗✗"
  expect marks(["expect prev mirrors next from a", "list_move(b, NULL)", "list_del(a)"]) == "✓✗!·"
  for (last, mark) in [("", Mark.unchecked), ("expect h loops at end", :holds)] {
    expect notes(story_of("LIST_HEAD(h)\nINIT_LIST_HEAD(h)\n{last}"))[0].mark == mark
  }
}

test "a call's icons follow its last store" {
  expect notes_for(["list_move_tail(head.next, &head);"])[1]
    == Note { line: 8, mark: :holds, text: "The expectations hold." }
  expect notes_for(["list_del(a)", "expect prev mirrors next from head"])[1].has_lost
  mended = notes_for(["list_head d", "done->prev = d", "kfree(d)", "INIT_LIST_HEAD(&done)"])
  expect mended.map(note => note.has_dangling) == [false, false, true, false]
}

test "the margin names the store at fault, and says what the call leaves lost" {
  found = notes_for(["list_del(&a->link);", "expect prev mirrors next from head"])
  expect found[1].text
    == "Store 1 of 4: b->prev = head. “prev mirrors next from head” is broken. "
      + "a->next is b, but b->prev is head. After the call: No root reaches a."
  expect found[2].text == "It's first broken by line 8 at store 1 of 4 (b->prev = head)."
  crashed = notes_for(["list_add(NULL, &head)", "expect a->prev == head"])
  expect crashed[1].text.starts_with("Store 2 of 4: NULL->next = a. Crash.")
}

test "the margin says that an expectation was broken at the start" {
  found = notes(story_of(ring_with([]).replace("by next", "by prev")))
  expect found == [Note { line: 5, mark: :broken, text: "It's first broken at the start." }]
}

test "with only an “at end” expectation, none applies to a line before the last" {
  text = ring_with(["a->prev = head", "head->prev = a"]).replace("by next", "by next at end")
  expect notes(story_of(text))[1..] == [
    Note { line: 6, mark: :unchecked, text: "No expectation applies here." },
    Note { line: 7, mark: :holds, text: "The expectations hold." },
  ]
}
