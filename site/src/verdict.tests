import ./machine { apply }
import ./sketch { read_sketch }

const ring = `
  struct node { next, prev }
  struct leaf { up }
  node head { next = a, prev = b }, a { next = b, prev = head }, b { next = head, prev = a }
  leaf odd
  root head, odd, p = a
  `

// Returns "holds", or why the rule is broken after the updates.
fn after(updates: [Str], rule: Str) -> Text {
  sketch = read_sketch("{ring}\nexpect {rule}\n{updates.join("\n")}")
  expect sketch.mistakes.is_empty()
  var memory = sketch.start
  for instruction in sketch.instructions {
    :update(update) = instruction.operation else panic("these are plain updates")
    _ = apply(edit memory, sketch.structs, update)
  }

  match judge(memory, sketch.checks[0].expectation.rule) {
    :holds => "holds"
    :idle => "idle"
    :broken(reason) => reason
  }
}

test "loops is broken by each way that a reader can fail to get back" {
  expect after([], "head loops") == "holds"
  expect after(["head->next = head"], "head loops") == "holds"
  expect after(["b->next = NULL"], "head loops") == "A reader goes head → a → b → NULL."
  expect after(["b->next = NULL"], "head loops by prev") == "holds"
  expect after(["a->next = ?"], "head loops") == "A reader goes head → a → uninitialized."
  expect after(["b->next = a"], "head loops")
    == "A reader goes head → a → b → a, and round forever."
  expect after(["free(a)"], "head loops") == "A reader goes head → a, which has been freed."
  expect after(["a->next = odd"], "head loops")
    == "A reader goes head → a → odd, which has no next."
  expect after(["p = NULL"], "p loops") == "A reader starts at NULL."
  expect after(["p = NULL"], "p->next loops") == "p is NULL, so it can't be followed."
}

test "reaches counts where the reader starts, but not a freed record" {
  expect after(["a->next = NULL"], "p reaches a") == "holds"
  expect after(["a->next = NULL"], "p reaches NULL") == "holds"
  expect after([], "p reaches NULL") == "A reader goes a → b → head → a."
  expect after(["a->next = POISON"], "p reaches head") == "A reader goes a → POISON."
  expect after(["free(b)"], "p reaches b") == "A reader goes a → b, which has been freed."
}

test "visits wants just those records, in order, and a sound end" {
  expect after([], "head visits head, p, b") == "holds"
  expect after([], "head visits head, b, a") == "A reader goes head → a → b → head."
  expect after([], "head visits head, a") == "A reader goes head → a → b → head."
  expect after(["b->next = POISON"], "p visits a, b") == "A reader goes a → b → POISON."
}

test "mirrors checks each hop, including the one that closes the ring" {
  expect after([], "prev mirrors next from head") == "holds"
  expect after(["head->prev = a"], "prev mirrors next from head")
    == "b->next is head, but head->prev is a."
  expect after(["b->next = NULL"], "prev mirrors next from head") == "holds"
  expect after(["a->next = ?"], "prev mirrors next from head")
    == "A reader goes head → a → uninitialized."
}

test "==, !=, “nothing lost” and “nothing dangling” each name what's wrong" {
  expect after([], "p->next == b") == "holds" and after([], "p != NULL") == "holds"
  expect after([], "p->next != b") == "p->next is b."
  expect after([], "nothing lost") == "holds" and after([], "nothing dangling") == "holds"
  expect after(["p = NULL", "head->next = head", "head->prev = head"], "nothing lost")
    == "No root reaches a or b."
  expect after(["free(a)"], "nothing dangling")
    == "head->next, b->prev and p point to freed memory."
}

// Copying an uninitialized pointer is no crash.
const unsettling: List<Str> = [
  "let new = kmalloc(node)",
  "let q = new->next",
  "a->prev = q",
  "let r",
]

test "any comparison with an uninitialized side is broken, and says so" {
  unset: List<Str> = ["new->next", "q", "a->prev", "p->prev", "r"]
  others: List<Str> = ["a", "new", "p->next", "odd->up", "odd->up->next"]
  for verb in ["==", "!=", "reaches"] {
    for left in unset + others {
      for right in unset + others + ["NULL", "POISON"] {
        if not unset.has(left) and not unset.has(right) { continue }
        rule = "{left} {verb} {right}"
        expect (rule, after(unsettling, rule).contains("uninitialized")) == (rule, true)
      }
    }
  }
}

test "a ? on the right asks whether a pointer is uninitialized" {
  for rule in ["q == ?", "p != ?", "q reaches ?", "new reaches ?", "b reaches ? by prev"] {
    expect (rule, after(unsettling, rule)) == (rule, "holds")
  }

  expect after(unsettling, "q != ?") == "q is uninitialized."
  expect after(unsettling, "p == ?") == "p is a."
  expect after(unsettling, "p reaches ?") == "A reader goes a → b → head → a."
}

const constants: List<Str> = ["NULL", "POISON", "LIST_POISON1", "LIST_POISON2"]

// Each pair that's equal, apart from a constant and itself.
const equal_pairs: List<Str> = [
  "POISON LIST_POISON1",
  "POISON LIST_POISON2",
  "LIST_POISON1 POISON",
  "LIST_POISON2 POISON",
]

test "any two constants compare as in the kernel, written, stored or copied, on either side" {
  for left in constants {
    for right in constants {
      is_equal = left == right or equal_pairs.has("{left} {right}")
      updates = [
        "b->next = {left}",
        "let copied = b->next",
        "a->prev = {right}",
        "let other = a->prev",
      ]
      for subject in ["b->next", "copied"] {
        for object in [right, "a->prev", "other"] {
          for (rule, holds) in [
            ("{subject} == {object}", is_equal),
            ("{subject} != {object}", not is_equal),
            ("{subject} reaches {object}", is_equal),
            ("head reaches {object}", is_equal),
          ] {
            verdict = after(updates.map(update => update[..]), rule)
            expect (left, right, rule, verdict == "holds") == (left, right, rule, holds)

            // The reason says which one it found.
            expect holds or verdict.ends_with(" {left}.")
          }
        }
      }
    }
  }
}

test "no constant can be followed, and the reason says which it is" {
  for constant in constants {
    expect after(["p = {constant}"], "p->next == a") == "p is {constant}, so it can't be followed."
  }
}
