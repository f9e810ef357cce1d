import ./helpers { dump }
import ./sketch { Sketch, read_sketch }

// These come after `line`, which may use a member before it's declared.
const declarations = `
  struct item { struct item *up; struct list_head link; };
  struct task { struct list_head next; };
  struct plain { next, prev }
  item a, b
  task t
  plain head
  root p = a
  `

fn read(line: Str) -> Sketch { read_sketch("{line}\n{declarations}") }

fn mistakes_in(line: Str) -> List<Text> { read(line).mistakes.map(mistake => mistake.message) }

fn expect_alike(kernel: Str, plain: Str) {
  (found, wanted) = (read(kernel), read(plain))
  expect (kernel, found.mistakes + wanted.mistakes) == (kernel, [])
  expect found.start == wanted.start
  expect found.instructions.map(instruction => instruction.operation)
    == wanted.instructions.map(instruction => instruction.operation)
  expect found.checks.map(check => check.expectation)
    == wanted.checks.map(check => check.expectation)
}

// What `written` is read as, in a sketch that also has `declaration`.
fn path_of(written: Str, declaration: Str = "") -> Text {
  sketch = read("p = {written}\n{declaration}")
  if sketch.mistakes.first() is some(mistake) { return mistake.message }
  :update(:assign(_, :value(:path(path)))) =
    sketch.instructions[0].operation else panic("it assigns a path")
  path.text()
}

test "a starless list_head gives its struct next and prev, and any other member is a pointer" {
  expect dump(read("").start).starts_with("a->up=NULL a->next=NULL a->prev=NULL b->up")
  expect read(`struct s { struct list_head *x, y; struct item z; }`).structs[0]
    == Struct { name: "s", fields: ["x", "y", "z"] }
  expect read(`struct s { struct list_head x, *y; z }`).structs[0]
    == Struct { name: "s", fields: ["next", "prev", "y", "z"], member: "x" }
}

test "a member is left out of a path, wherever that's written" {
  for (kernel, plain) in [
    ("a->link.next = &b->link", "a->next = b"),
    ("a.link.prev = &p->link", "a->prev = p"),
    ("p = &p->up->link.next->link", "p = p->up->next"),
    ("p = p->link->next", "p = p->next"),
    ("let q = READ_ONCE(a->link.next)->link.prev", "let q = a->next->prev"),
    ("smp_store_release(&a->link.next, &b.link);", "a->next = b"),
    ("kfree(&p->link)", "kfree(p)"),
    ("root q = &a->link", "root q = a"),
    (`item c { next = &a->link }`, `item c { next = a }`),
    ("expect b->link.next == &a->link", "expect b->next == a"),
    ("expect &a->link reaches a", "expect a loops"),
    ("expect p visits &head, &a->link, &p->link", "expect p visits head, a, p"),
    ("expect prev mirrors next from &p->link", "expect prev mirrors next from p"),
  ] {
    expect_alike(kernel, plain)
  }
}

test "a member may be called next" {
  expect path_of("&t->next") == "t" and path_of("t->next.next") == "t->next"
  expect path_of("t->next->next") == "t->next->next"
  expect path_of("head.next.next") == "head->next->next"
  expect path_of("&t->next.next") == "&t->next is a pointer to a pointer, which can't be drawn."
}

test "another struct's pointer of the same name is still followed" {
  owner = "struct owner \{ link }\nowner o"
  expect path_of("o.link.next", owner) == "o->link->next"
  expect path_of("&o->link", owner) == "&o->link is a pointer to a pointer, which can't be drawn."
  expect path_of("p->link->next", owner) == "p->link->next"
  expect path_of("p->link.next", owner) == "p->next" and path_of("&p->link", owner) == "p"
}

test "a member is no pointer, and a record has only its own" {
  for line in [
    "p = a->link", "a->link = b", "p = a->link.up", "p = &head->link", "p = t->link.next",
  ] {
    expect mistakes_in(line) == [
      "link is the list_head in struct item. For a p of that struct, write &p->link, p->link.next or p->link.prev.",
    ]
  }

  expect mistakes_in("expect a visits &p") == ["Expected a record, but found “&p”."]
}

test "a second member, or another next or prev, is a mistake" {
  second = "A struct can have only one struct list_head with no star."
  other = "x gives the struct its next and prev, so it can't have others."
  for (fields, message) in [
    ("struct list_head x; struct list_head y;", second),
    ("struct list_head x, y;", second),
    ("struct list_head x; next", other),
    ("struct s *prev; struct list_head x;", other),
    ("struct list_head x; x", "x is there twice."),
    ("a, b, c, d, e, struct list_head x", "A struct can have up to 6 fields."),
  ] {
    expect mistakes_in("struct s \{ {fields} };") == [message]
  }
}
