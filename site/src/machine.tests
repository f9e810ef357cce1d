import ./helpers { dump }
import ./sketch { read_sketch }

const declarations = `
  struct node { next }
  struct leaf { up }
  node a { next = b }, b
  root p = a
  `

// Returns the pointers after the updates, or else what the crash said.
fn outcome(updates: [Str]) -> Text {
  sketch = read_sketch(declarations + "\n" + updates.join("\n"))
  expect sketch.mistakes.is_empty()
  var memory = sketch.start
  for instruction in sketch.instructions {
    :update(update) = instruction.operation else panic("these are plain updates")
    _ = apply(edit memory, sketch.structs, update) catch e { return e.message }
  }

  dump(memory)
}

test "an update follows pointers on both sides" {
  expect outcome(["p->next->next = a"]) == "a->next=b b->next=a p=a"
  expect outcome(["p = p->next"]) == "a->next=b b->next=NULL p=b"
  expect outcome(["let q = a->next", "q->next = POISON"]) == "a->next=b b->next=POISON p=a q=b"
}

test "kmalloc leaves a record uninitialized, and kzalloc clears it" {
  expect outcome(["b->next = kmalloc(node)", "p = kzalloc(node)"])
    == "a->next=b b->next=node#1 p=node#2 node#1->next=uninitialized node#2->next=NULL"
}

test "a dangling pointer can be copied, and NULL can be freed" {
  expect outcome(["free(b->next)", "free(b)", "p = a->next"])
    == "a->next=b b->next=uninitialized p=b"
}

test "a bad pointer can't be followed or freed" {
  expect outcome(["p->next->next->next = a"]) == "p->next->next is NULL, so it can't be followed."
  expect outcome(["p = POISON", "a->next = p->next"]) == "p is POISON, so it can't be followed."
  expect outcome(["let q", "q->next = a"]) == "q is uninitialized, so it can't be followed."
  expect outcome(["free(p)", "p = p->next"]) == "Use after free: a has been freed."
  expect outcome(["free(p)", "a->next = NULL"]) == "Use after free: a has been freed."
  expect outcome(["free(p)", "free(a)"]) == "Double free: a was freed already."
  expect outcome(["free(POISON)"]) == "It frees a pointer that's POISON."
  expect outcome(["p->up = a"]) == "a has no field called up."
}
