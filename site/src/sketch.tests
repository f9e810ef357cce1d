import ./comment_model { Remark, part_by_hand, remarked }
import ./helpers { Scrap, dump, lists_with, ring_with }

// Reads `lines` after three that declare the records a and b, and the pointer p.
fn mistakes_in(lines: [Str]) -> List<Text> {
  sketch = read_sketch(([`struct node { next }`, "node a, b", "root p = a"] + lines).join("\n"))
  sketch.mistakes.map(mistake => "{mistake.line}: {mistake.message}")
}

test "declarations count wherever they stand, and a field that's left out is NULL" {
  sketch = read_sketch(
    [
      "// A title",
      "root a, p = b",
      "a->prev = b  // A comment",
      `node a { next = &b }, b { prev = ? }`,
      `struct node { next, prev }`,
    ].join("\n")
  )
  expect sketch.title == "A title" and sketch.mistakes.is_empty()
  expect dump(sketch.start) == "p=b a->next=b a->prev=NULL b->next=NULL b->prev=uninitialized"
  expect sketch.start.cells.map(cell => cell.kind) == [:pointer, :root_record, :record]
  expect sketch.instructions
    is [Instruction { line: 3, code: "a->prev = b", comment: "A comment", .. }]
}

test "a mistake in a declaration is reported on its line" {
  expect mistakes_in(["node a"]) == ["4: The name a is taken."]
  expect mistakes_in([`struct node { prev }`]) == ["4: There's already a struct called node."]
  expect mistakes_in([`struct pair { x, x }`]) == ["4: x is there twice."]
  expect mistakes_in([`node c { next = a, next = b }`]) == ["4: next is there twice."]
  expect mistakes_in([`node c { prev = a }`]) == ["4: struct node has no field called prev."]
  expect mistakes_in([`node c { next = p }`]) == ["4: There's no record called p."]
  expect mistakes_in(["", "root z"]) == ["5: There's no record called z."]
}

test "a mistake in an update is reported on its line" {
  expect mistakes_in(["a->nxt = b"]) == ["4: No struct has a field called nxt."]
  expect mistakes_in(["a = b"]) == ["4: a is a record, so only its fields can be set."]
  expect mistakes_in(["let p = b"]) == ["4: The name p is taken."]
  expect mistakes_in(["p = &a->next"])
    == ["4: &a->next is a pointer to a pointer, which can't be drawn."]
  expect mistakes_in(["p = q", "let q = a", "p = q"])
    == ["4: Nothing is called q. For a new pointer, write “let q = …” first."]
}

test "a sketch that's too large is cut off at a line that says so" {
  expect mistakes_in(List.filled(600, "// Hm.")) == ["501: Only the first 500 lines are read."]
  expect mistakes_in(List.filled(81, "p = b")) == ["84: A sketch can have up to 80 steps."]
  expect mistakes_in(List.filled(38, "p = kmalloc(node)"))
    == ["41: A sketch can have up to 40 records and named pointers."]
}

test "an expectation's names are checked, and may come from a later step" {
  expect mistakes_in(["expect q reaches a", "let q = a"]).is_empty()
  expect mistakes_in(["expect p loops by prev"]) == ["4: No struct has a field called prev."]
  expect mistakes_in(["expect p visits a, c"]) == ["4: Nothing is called c."]
  expect mistakes_in(List.filled(21, "expect p loops"))
    == ["24: A sketch can have up to 20 expectations."]
}

test "a comment that follows an unreadable first line isn't the title" {
  expect read_sketch("oops\n// Second").title == ""
}

test "a sketch reads as it would with its comments rubbed out" (
  lines: List<(Remark, Scrap, Remark)>,
) {
  text = remarked(lines)
  parted = part_by_hand(text)
  var bare = parted.code.lines().map(line => Text(line))
  if parted.unclosed_line is some(line) { bare[line - 1] = "oops" }
  (sketch, wanted) = (read_sketch(text), read_sketch(bare.join("\n")))
  expect sketch.mistakes.map(mistake => mistake.line)
    == wanted.mistakes.map(mistake => mistake.line)
  expect sketch.instructions.map(instruction => (instruction.line, instruction.operation))
    == wanted.instructions.map(instruction => (instruction.line, instruction.operation))
  expect (sketch.structs, sketch.start, sketch.pins, sketch.checks)
    == (wanted.structs, wanted.start, wanted.pins, wanted.checks)
}

test "the mistake for an open comment is on the line that opens it, which is left out" {
  never_closed = "This /* is never closed, so all that follows is a comment."
  expect mistakes_in(["/*", "*/ p = b /* One", "/* Two", "oops"]) == ["5: {never_closed}"]
  expect read_sketch("root p = NULL\np = NULL /*").instructions.is_empty()

  // The limit on lines doesn't hide a comment's end, and has just its one mistake.
  (filler, too_long) = (List.filled(600, "oops"[..]), "501: Only the first 500 lines are read.")
  expect mistakes_in(["/*"] + filler) == ["4: {never_closed}", too_long]
  expect mistakes_in(["/*"] + filler + ["*/ /*"]) == [too_long]
}

test "a title or a caption takes only the words on its own line" {
  sketch = read_sketch("/* A title\n * and more */\nroot p = NULL\np = ? /* A caption\n * too */")
  expect sketch.title == "A title" and sketch.instructions[0].comment == "A caption"
  expect read_sketch("/*\n * Not a title\n */").title == ""
}

test "a blank line inside a comment doesn't end a paragraph of records" {
  sketch = read_sketch("struct node \{ next }\nnode a\n/*\n\n */\nnode b\n\nnode c")
  expect sketch.rows == [[0, 1], [2]]
}

test "a # begins a mistake just where a line's first word is a conditional" {
  conditionals: List<Str> = ["#if", "#ifdef", "#ifndef", "#elif", "#else", "#endif"]
  others: List<Str> = [
    "#", "# if", "#iffy", "#if_so", "#else2", "#IF", "##if", "#define", "#include",
  ]
  for (before, is_first) in [
    ("", true),
    (" \t", true),
    ("/* Hm. */ ", true),
    ("/*\n*/ ", true),
    ("p = b ", false),
    ("p = b /* Hm. */ ", false),
    ("// ", false),
    ("# ", false),
  ] {
    for word in conditionals + others {
      for after in ["", " 0", "\tX", "(X)", "/* X */", "// X", " /* X"] {
        line = "{before}{word}{after}"
        wanted = if is_first and conditionals.has(word) { [true][..] } else { [] }
        expect (line, mistakes_in([line]).map(it => it.contains("Conditionals aren't understood")))
          == (line, wanted)
        expect (line, mistakes_in(["/*", "{word}{after}", "// */"]).size) == (line, 0)
      }
    }
  }
}

test "a conditional is no comment, so it isn't a title, and a /* after it opens one" {
  expect read_sketch("#if 0").title == ""
  sketch = read_sketch("root p = NULL\n#else /* It was\np = POISON\n*/ p = ?")
  expect sketch.instructions.map(instruction => instruction.line) == [4]
    and sketch.mistakes.map(it => it.line) == [2]
}

test "a call or a declaration with a mistake makes no step, and leaves the rings as they were" {
  for (line, message) in [
    ("list_add(&a->link);", "Give list_add 2 arguments, as in list_add(e, h)."),
    ("list_del(&a->next);", "&a->next is a pointer to a pointer, which can't be drawn."),
    ("list_move(a, &done.prev);", "&done->prev is a pointer to a pointer, which can't be drawn."),
    ("hlist_del(&a->link);", "hlist_del() isn't known. Write out the updates that it makes."),
    ("ring(done, a)", "a is in a ring already."),
    (
      `struct two { struct list_head x; struct list_head y; };`,
      "A struct can have only one struct list_head with no star.",
    ),
  ] {
    sketch = read_sketch(lists_with([line]))
    expect sketch.mistakes == [Mistake { line: 8, message }] and sketch.instructions.is_empty()
    expect sketch.start == read_sketch(lists_with([])).start
  }

  expect mistakes_in(["list_del(a)"]) == ["4: No struct has a field called prev."]
}

test "a call counts as all its stores, even a splice of an empty list" {
  splices = List.filled(13, "list_splice_init(&done, &head);"[..])
  sketch =
    read_sketch(lists_with(splices + ["list_del_rcu(a)", "INIT_LIST_HEAD(a)", "a->next = b"]))
  expect sketch.mistakes.map(mistake => "{mistake.line}: {mistake.message}") == [
    "21: A sketch can have up to 80 steps. This call counts as 3, and there's room for 2.",
    "23: A sketch can have up to 80 steps.",
  ]
}

test "an older sketch may use the words of the list calls as its own names" {
  sketch = read_sketch(`
    struct ring { struct list_head *link; struct ring lines }
    struct list_head { next }
    ring LIST_HEAD { link = list_add }
    list_head list_add
    root between = LIST_HEAD
    LIST_HEAD.link.next = between
    expect between == between
    `)
  expect sketch.mistakes.is_empty() and sketch.checks[0].expectation.timing == :every_step
  expect dump(sketch.start)
    == "LIST_HEAD->link=list_add LIST_HEAD->lines=NULL list_add->next=NULL between=LIST_HEAD"
  expect sketch.instructions[0].operation is :update(:assign(target, _))
    and target.text() == "LIST_HEAD->link->next"
}

test "an unknown struct, a name that's too long and an unknown rule are each a mistake" {
  for (line, message) in [
    ("nod x", `There's no struct called nod. Declare one, as in “struct nod { next }”.`),
    ("node {"n".repeat(25)}", "A name can have up to 24 characters."),
    (
      "expect head spins",
      "Expected “loops”, “reaches”, “visits”, “mirrors”, “==” or “!=”, but found “spins”.",
    ),
  ] {
    expect read_sketch(ring_with([line])).mistakes == [Mistake { line: 6, message }]
  }
}

test "a record's name can have 24 letters" {
  sketch = read_sketch(ring_with(["node {"n".repeat(24)}"]))
  expect sketch.mistakes.is_empty()
  expect sketch.start.cells.last() is some(cell)
    and cell.name == "n".repeat(24)
    and cell.kind == :record
}
