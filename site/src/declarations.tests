import ./helpers { dump }
import ./sketch { read_sketch }

fn read(lines: [Str]) -> Sketch { read_sketch(lines.join("\n")) }

fn mistakes_in(sketch: Sketch) -> List<Text> {
  sketch.mistakes.map(mistake => "{mistake.line}: {mistake.message}")
}

test "LIST_HEAD declares a root that points to itself, in its paragraph's row" {
  sketch = read(["LIST_HEAD(h);", "struct list_head a;", "", "LIST_HEAD(g)"])
  expect sketch.mistakes.is_empty() and sketch.rows == [[0, 1], [2]]
  expect dump(sketch.start) == "h->next=h h->prev=h a->next=NULL a->prev=NULL g->next=g g->prev=g"
  expect sketch.start.cells.map(cell => cell.kind) == [:root_record, :record, :root_record]
}

test "struct list_head is built in for a sketch that makes one" {
  for line in ["list_head a", "let q = kmalloc(struct list_head)", "p = kzalloc(list_head)"] {
    expect read(["root p = NULL", line, "p->prev = p"]).mistakes.is_empty()
  }

  expect mistakes_in(read(["root p = NULL", "p->prev = p"]))
    == ["2: No struct has a field called prev."]
}

test "a sketch's own list_head takes the place of the one that's built in" {
  own = read(["LIST_HEAD(h)", `struct list_head { prev, up, next }`])
  expect own.mistakes.is_empty() and dump(own.start) == "h->prev=h h->up=NULL h->next=h"
  lacking = read(["LIST_HEAD(h)", `struct list_head { next }`])
  expect mistakes_in(lacking) == ["1: struct list_head needs both a next and a prev."]
  expect lacking.start.cells.is_empty()
}

test "a LIST_HEAD whose name is taken leaves that record as it was" {
  sketch = read(["list_head a", "LIST_HEAD(a)"])
  expect mistakes_in(sketch) == ["2: The name a is taken."]
  expect sketch.start == read(["list_head a"]).start
}

const records = `
  struct item { up, struct list_head link }
  struct single { next }
  LIST_HEAD(h)
  item a { up = b }, b, c { prev = NULL }
  single s
  root p = a
  `

test "a ring links its records in order, wherever they're declared" {
  sketch = read(["ring(h, &b->link, &a);", records])
  expect sketch.mistakes.is_empty()
  expect dump(sketch.start)
    .starts_with("h->next=b h->prev=a a->up=b a->next=h a->prev=b b->up=NULL b->next=a b->prev=h")
  expect dump(read(["ring(b)", records]).start).contains("b->next=b b->prev=b")
}

test "a ring with a mistake links nothing, and keeps no record from a later ring" {
  for (ring, message) in [
    ("ring(h, s)", "s needs both a next and a prev."),
    ("ring(h, c)", "c sets its next or prev in braces, so it can't be in a ring."),
    ("ring(h, a, h)", "h is there twice."),
    ("ring(h, a, b)", "b is in a ring already."),
    ("ring(h, p)", "There's no record called p."),
    ("ring(h, a, z)", "There's no record called z."),
    ("ring()", "Expected a record, but found “)”."),
  ] {
    for later in ["", "ring(a, h)"] {
      sketch = read(["ring(b)", ring, later, records])
      expect mistakes_in(sketch) == ["2: {message}"]
      expect sketch.start == read(["ring(b)", later, records]).start
    }
  }
}
