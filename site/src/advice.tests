import random
import ./comment_model { comments_by_hand, part_by_hand }
import ./examples { Example }
import ./helpers { Move, lists_with, ring_with, sketch_of }
import ./sketch { read_sketch }
import ./story { story_of }

fn advice_for(text: Str) -> Advice? { advise(story_of(text), text) }

expect advice_for(Example.insert.text) == Advice { from: 16, to: 17 }
expect advice_for(Example.free.text) == Advice { from: 14, to: 15 }
expect advice_for(Example.rotate.text) is none
expect advice_for(Example.insert.text + "oops") is none

test "a move that would change the outcome isn't advised" {
  // Swapping the two steps would keep b, but would leave p pointing at it.
  expect advice_for("{Example.blank.text}root p = NULL\na->next = NULL\np = a->next\n") is none
}

expect Advice { from: 1, to: 3 }.apply_to("a\n\nb\nc\n") == "\nb\na\nc\n"
expect Advice { from: 3, to: 1 }.apply_to("a\n\nb\nc\n") == "b\na\n\nc\n"

test "taking the advice leaves a sketch with no trouble" (seed: u32, moves: List<Move>) {
  // These put r3 into the ring, which is safe in some orders only.
  var insertion: List<Move> = [
    :link(3, false, 1), :link(3, true, 0), :link(0, false, 3), :link(1, true, 3),
  ]
  var rng = random.new(seed)
  rng.shuffle(edit insertion)
  text = sketch_of(insertion + moves)
  before = story_of(text)
  advice = advise(before, text) else return
  after = story_of(advice.apply_to(text))
  expect after.first_trouble() is none and after.sketch.mistakes.is_empty()
  expect before.last().crash is not none or after.last().memory == before.last().memory
}

const watched = `
  struct node { next }
  node a { next = b }, b, c { next = ? }
  root a, c
  expect reader reaches NULL
  `

test "the advice isn't to declare a reader only after the list has been broken and mended" {
  expect advice_for("{watched}\nlet reader = a\nb->next = POISON\nb->next = NULL") is none
}

test "after taking the advice, an expectation holds at each line where it was broken" {
  updates = [
    "let reader = a", "let reader = c", "b->next = POISON", "b->next = NULL", "a->next = c",
    "c->next = b", "free(b)",
  ]
  var texts: List<Text> = [watched]
  for step in 0..4 {
    texts = texts.flat_map(text => updates.map(update => "{text}\n{update} // {step}"))
  }

  var advised = 0
  for text in texts {
    before = story_of(text)
    advice = advise(before, text) else continue
    after = story_of(advice.apply_to(text))
    advised += 1
    for was in before.snapshots {
      if was.verdicts[0] is not :broken(_) { continue }
      now = after.snapshots.first_where(
        snapshot => snapshot.instruction?.comment == was.instruction?.comment
      )
      expect (text, now?.mark()) == (text, some(:holds))
    }
  }

  expect advised > 0
}

test "the advice may be to declare a reader once her record is ready" {
  expect advice_for("{watched}\nlet reader = c\nc->next = b") == Advice { from: 5, to: 6 }
}

fn sorted_lines(text: Str) -> List<Text> {
  text.split('\n').list().map(line => Text(line)).sorted()
}

test "taking the advice moves no code into a comment, and none out of one" {
  // The last of these ties two updates together by one comment.
  joints = [
    "\n",
    " // /*\n",
    "\n/*\nfree(a)\n*/\n",
    " /* After\nfree(a) */\n",
    "\n/* Before\nfree(a) */ ",
    " /* Between\n*/ ",
  ]

  // The first order is mended by a move down, and the second only by a move up.
  for updates in [
    ["head->next = new", "a->prev = head", "new->next = a", ""],
    ["head->next = new", "a->prev = head->next", "new->next = a", ""],
  ] {
    var texts: List<Text> = [ring_with(["let new = kmalloc(node)"])]
    for update in updates {
      texts = texts.flat_map(text => joints.map(joint => "{text}{joint}{update}"))
    }

    for text in texts {
      advice = advice_for(text) else {
        expect text.contains("Between")
        continue
      }

      changed = advice.apply_to(text)
      expect sorted_lines(part_by_hand(changed).code) == sorted_lines(part_by_hand(text).code)
      expect sorted_lines(comments_by_hand(changed)) == sorted_lines(comments_by_hand(text))
      (before, after) = (story_of(text), story_of(changed))
      expect after.first_trouble() is none and after.sketch.mistakes.is_empty()
      expect after.last().memory == before.last().memory
      expect changed.lines()[advice.new_line(text) - 1] == text.lines()[advice.from - 1]
    }
  }
}

test "the advice moves a call whole" {
  text = lists_with(["kfree(b);", "list_del(&b->link);"])
  expect story_of(text).snapshots.map(it => it.mark()) == [:holds, :broken, :crashed]
  advice = advice_for(text) else panic("swapping the lines mends it")
  expect advice.apply_to(text) == lists_with(["list_del(&b->link);", "kfree(b);"])
  after = story_of(advice.apply_to(text))
  expect after.snapshots.size == 1 + 5 and after.first_trouble() is none
}

test "a call counts as one of the six steps of a move" {
  for (between, advice) in [(5, some(Advice { from: 13, to: 19 })), (6, none)] {
    filler = List.filled(between, "INIT_LIST_HEAD(&done);"[..])
    expect advice_for(lists_with(filler + ["kfree(b);"] + filler + ["list_del(b);"])) == advice
  }
}

test "a move has to mend every store, unless nobody looks inside a call" {
  text = lists_with(["kfree(b);", "list_del(&b->link);", "expect prev mirrors next from head"])
  expect advice_for(text) is none
  expect advice_for("{text} between lines") == Advice { from: 8, to: 9 }
}

test "a move may mend a call that broke an expectation between lines" {
  lines: List<Str> = [
    "INIT_LIST_HEAD(b);",
    "list_del_init(b);",
    "kfree(b);",
    "expect head loops between lines",
  ]
  expect advice_for(lists_with(lines + ["a->next->next = head"])) == Advice { from: 8, to: 9 }
}

test "the advice isn't to put an empty splice above the pointer that it names" {
  sketch = read_sketch(lists_with(["let to = head", "list_splice(done, to)"]))
  expect ends_alike(sketch, run_sketch(sketch))
  expect not ends_alike(
    Sketch { ..sketch, instructions: moved(sketch.instructions, 1, 0) },
    run_sketch(sketch),
  )
}
