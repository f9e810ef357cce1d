// A plain model of the list calls, in the notation of the Syntax sheet. It writes out each store as
// a person would by hand, and shares no code with the page.

const front = "P=h, N=h->next"
const tail = "P=h->prev, N=h"
const unlink = "X=e->prev, Y=e->next, Y->prev=X, X->next=Y"
const add = "N->prev=e, e->next=N, e->prev=P, P->next=e"
const add_rcu = "e->next=N, e->prev=P, P->next=e, N->prev=e"
const splice = "F=s->next, L=s->prev, F->prev=P, P->next=F, L->next=N, N->prev=L"

// Each parameter is one letter.
pub table Recipe   | function: Str           | letters: Str | body: Text {
  init             | "INIT_LIST_HEAD"        | "e"          | "e->next=e, e->prev=e"
  add              | "list_add"              | "eh"         | "{front}, {add}"
  add_tail         | "list_add_tail"         | "eh"         | "{tail}, {add}"
  add_rcu          | "list_add_rcu"          | "eh"         | "{front}, {add_rcu}"
  add_tail_rcu     | "list_add_tail_rcu"     | "eh"         | "{tail}, {add_rcu}"
  del              | "list_del"              | "e"          | "{unlink}, e->next=LIST_POISON1, e->prev=LIST_POISON2"
  del_rcu          | "list_del_rcu"          | "e"          | "{unlink}, e->prev=LIST_POISON2"
  del_init         | "list_del_init"         | "e"          | "{unlink}, e->next=e, e->prev=e"
  move             | "list_move"             | "eh"         | "{unlink}, {front}, {add}"
  move_tail        | "list_move_tail"        | "eh"         | "{unlink}, {tail}, {add}"
  replace          | "list_replace"          | "oe"         | "e->next=o->next, e->next->prev=e, e->prev=o->prev, e->prev->next=e"
  replace_rcu      | "list_replace_rcu"      | "oe"         | "e->next=o->next, e->prev=o->prev, e->prev->next=e, e->next->prev=e, o->prev=LIST_POISON2"
  splice           | "list_splice"           | "sh"         | "{front}, {splice}"
  splice_tail      | "list_splice_tail"      | "sh"         | "{tail}, {splice}"
  splice_init      | "list_splice_init"      | "sh"         | "{front}, {splice}, s->next=s, s->prev=s"
  splice_tail_init | "list_splice_tail_init" | "sh"         | "{tail}, {splice}, s->next=s, s->prev=s"
}

pub table Argument | written: Str    | path: Str {
  head             | "&head"         | "head"
  a                | "&a->link"      | "a"
  b                | "&b.link"       | "b"
  c                | "c"             | "c"
  done             | "&done"         | "done"
  fresh            | "&fresh"        | "fresh"
  reader           | "&reader->link" | "reader"
  after_head       | "head.next"     | "head->next"
  before_b         | "b->link.prev"  | "b->prev"
  null             | "NULL"          | "NULL"
}

pub type Deed = call(Recipe, Argument, Argument) | free_b

// Any 13 calls fit in the 80 steps.
pub type Deeds = List<Deed> where it.size <= 13

const declarations = `
  struct item { struct list_head link; };
  LIST_HEAD(head);
  LIST_HEAD(done);
  item a, b, c, fresh { next = ?, prev = ? }
  ring(head, a, b, c)
  root reader = b, nil = NULL
  expect head loops
  expect prev mirrors next from done
  expect reader reaches head
  expect nothing lost
  expect head loops by prev at end
  `

// Each pointer, such as "a->next" or "reader", holds a record's name, "NULL", a poison or "?".
type Hand { pointers: Map<Text, Text> = Map(), lines: List<Text> = [declarations] }
type Fault {}

pub fn with_calls(deeds: [Deed]) -> Text {
  var lines: List<Text> = [declarations]
  for deed in deeds {
    lines.push(match deed {
      :call(recipe, first, second) =>
        "{recipe.function}({[first.written, second.written][..recipe.letters.size].join(", ")});"
      :free_b => "kfree(b)"
    })
  }

  lines.join("\n")
}

fn starting_hand() -> Hand {
  var hand = Hand {}
  for (name, next, prev) in [
    ("head", "a", "c"), ("a", "b", "head"), ("b", "c", "a"), ("c", "head", "b"),
    ("done", "done", "done"), ("fresh", "?", "?"),
  ] {
    hand.pointers["{name}->next"] = next
    hand.pointers["{name}->prev"] = prev
  }

  hand
}

pub fn written_by_hand(deeds: [Deed]) -> Text {
  var hand = starting_hand()
  for deed in deeds {
    hand.write_out(deed) catch _ {
      hand.lines.push("nil->next = NULL")
      break
    }
  }

  hand.lines.join("\n")
}

// A line's figure in an export. It's drawn at `step`, and `changed` has pointers and their values.
pub data LineFigure { heading: Text, step: Int, changed: List<(Text, Text)> }

pub fn figures_by_hand(deeds: [Deed]) -> List<LineFigure> {
  var hand = starting_hand()
  var figures: List<LineFigure> = [LineFigure { heading: "Start", step: 0, changed: [] }]
  for deed in deeds {
    // The first of the hand's lines is the declarations, and a crash is a step too.
    (before, first) = (copy hand.pointers, hand.lines.size)
    var has_crashed = false
    hand.write_out(deed) catch _ { has_crashed = true }
    step = if has_crashed { hand.lines.size } else { hand.lines.size - 1 }
    figures.push(LineFigure {
      heading: if first == step { "Step {step}" } else { "Steps {first} to {step}" },
      step,
      changed: hand.pointers
        .map((pointer, value) => (pointer, value))
        .filter(((pointer, value)) => before[pointer] != value),
    })

    if has_crashed { break }
  }

  figures
}

fn Hand.write_out(edit self, deed: Deed) {
  :call(recipe, first, second) = deed else {
    if not @pointers.has("b->next") { fail Fault {} }
    @pointers.retain((pointer, _) => not pointer.starts_with("b->"))
    @lines.push("kfree(b)")
    return
  }

  var held = Map<Text, Text>()
  held["reader"] = "b"
  for i, argument in [first, second][..recipe.letters.size] {
    held[recipe.letters[i..=i]] = @read(held, argument.path)
  }

  if held.has("s") and @read(held, "s->next") == held["s"] {
    @lines.push("kfree(NULL)")
    return
  }

  for assignment in recipe.body.split_text(", ") {
    (target, some(source)) = assignment.cut('=') else panic("each is an assignment")
    value = @read(held, source)
    if target.size == 1 {
      held[target] = value
      continue
    }

    last_arrow = target.size - "->next".size
    pointer = @read(held, target[..last_arrow]) + target[last_arrow..]
    if not @pointers.has(pointer) { fail Fault {} }
    @pointers[pointer] = value
    @lines.push("{pointer} = {value}")
  }
}

// Only a record that's in use has pointers, so following anything else finds none.
fn Hand.read(self, held: Map<Text, Text>, path: Str) -> Text {
  names = path.split_text("->")
  var value: Text = held.get(names[0]) else names[0]
  for field in names[1..] { value = @pointers.get("{value}->{field}") else fail Fault {} }
  value
}
