import ./examples { Example }
import ./helpers { lists_with }
import ./sketch { read_sketch }

fn marks(text: Str) -> Text {
  story_of(text).snapshots.map(snapshot => snapshot.mark().symbol).join("")
}

test "each example reads cleanly, and breaks just where it means to" {
  for example in Example.all { expect read_sketch(example.text).mistakes.is_empty() }
  expect marks(Example.insert.text) == "✓✓✗✓✓"
  expect marks(Example.delete.text) == "✓✓✓✗✗✓✓"
  expect marks(Example.free.text) == "✓✓✗!"
  expect marks(Example.push.text) == "✓✓✗✓"
  expect marks(Example.reverse_list.text) == "✓".repeat(13)
  expect marks(Example.rotate.text) == "✓✓✓✓✓"
  expect marks(Example.move.text) == "✓–––––✓–––––✓"
  expect marks(Example.replace.text) == "✓✓✓✓✓✓✓✗✓"
  expect marks("") == "–"
}

const pair = "struct node \{ next }\nnode a, b\nroot a, b\n"

test "a final expectation is judged after the last step, and only if that's reached" {
  expect marks(pair + "expect a->next == b at end") == "✗"
  expect marks(pair + "a->next = a\na->next = b\nexpect a->next == b at end") == "––✓"
  story = story_of(pair + "expect a->next == b at end\na->next->next = a")
  expect story.last().verdicts == [:idle]
}

test "an expectation waits for the pointer that it names" {
  expect marks(pair + "expect p == a\nb->next = a\nlet p = b\np = a") == "––✗✓"
}

test "nothing runs after a crash" {
  expect marks(pair + "a->next->next = a\na->next = b") == "–!"
}

test "a line shows the latest step that's at or above it" {
  story = story_of(pair + "a->next = b\n\nb->next = a\n// The end.")
  expect List.filled_by(9, line => story.step_at(line)) == [0, 0, 0, 0, 1, 1, 2, 2, 2]
}

test "a line's steps are those that ran, and a cursor finds its store among them" {
  story =
    story_of(lists_with(["a->prev = head", "list_del(b)", "list_add(NULL, done)", "kfree(b)"]))
  expect List.filled_by(5, i => story.steps_of_line(7 + i)) == [
    none,
    Steps { first: 1, last: 1 },
    Steps { first: 2, last: 5 },
    Steps { first: 6, last: 7 },
    none,
  ]
  for step in 0..story.snapshots.size { expect story.step_of(story.cursor_at(step)) == step }
  expect [9, 10, 11].map(line => story.step_of(Cursor { line, store: 3 })) == [4, 7, 7]
}

const mirrored = "expect prev mirrors next from head between lines"

// How the last expectation stands at the start and after each step.
fn last_verdicts(lines: [Str]) -> Text {
  story_of(lists_with(lines)).snapshots
    .map(snapshot => match snapshot.verdicts.last() {
      some(:holds) => "✓"
      some(:idle) => "–"
      else => "✗"
    })
    .join("")
}

test "“between lines” applies at the start and after each line, and never inside a call" {
  adding: List<Str> = ["let n = kmalloc(item)", "list_add(&n->link, &head);", mirrored]
  expect last_verdicts(adding) == "✓✓–––✓" and marks(lists_with(adding)) == "✓✓✓✓✓✓"
  expect last_verdicts(["a->prev = b", "a->prev = head", mirrored]) == "✓✗✓"
  expect last_verdicts(["INIT_LIST_HEAD(a)", "INIT_LIST_HEAD(head)", mirrored]) == "✓–✗–✓"
  expect last_verdicts(["list_splice(done, head)", "list_del_rcu(a)", mirrored]) == "✓✓––✓"
}

test "“between lines” doesn't apply after a line that crashes, even at its last store" {
  expect last_verdicts(["kfree(POISON)", mirrored]) == "✓–"
  expect last_verdicts(["done->prev = NULL", "list_add_tail(done, done)", mirrored]) == "✓✓––––"
}
