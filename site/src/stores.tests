import ./calls { Function }
import ./helpers { lists_with }
import ./sketch { read_sketch }
import ./syntax { Path }

// The rings are head, a, b, c and done, d. The record n is in neither, and the list idle is empty.
fn stores(function: Function, arguments: Str) -> Text {
  sketch =
    read_sketch(lists_with(["item d, n", "ring(done, d)", "LIST_HEAD(idle)", "root nil = NULL"]))
  expressions = arguments.split_text(", ").map(argument => {
    names = argument.split_text("->").map(name => Text(name))
    Expression.path(Path { name: names[0], fields: names[1..] })
  })

  run_call(sketch.start, Call(function, expressions)).map(describe).join(", ")
}

fn describe(outcome: Outcome) -> Text {
  match outcome.portion {
    :store(_, _, code) => if outcome.crash is some(message) { "{code}: {message}" } else { code }
    :empty_splice(list) => "{list} is empty"
    :whole => panic("a call has no such step")
  }
}

test stores {
  :init, "n"                 => "n->next = n, n->prev = n"
  :add, "n, head"            => "a->prev = n, n->next = a, n->prev = head, head->next = n"
  :add_tail, "n, head"       => "head->prev = n, n->next = head, n->prev = c, c->next = n"
  :add_rcu, "n, head"        => "n->next = a, n->prev = head, head->next = n, a->prev = n"
  :add_tail_rcu, "n, head"   => "n->next = head, n->prev = c, c->next = n, head->prev = n"
  :del, "a->next"            => "c->prev = a, a->next = c, b->next = LIST_POISON1, b->prev = LIST_POISON2"
  :del_rcu, "b"              => "c->prev = a, a->next = c, b->prev = LIST_POISON2"
  :del_init, "b"             => "c->prev = a, a->next = c, b->next = b, b->prev = b"
  :move, "b, a"              => "c->prev = a, a->next = c, c->prev = b, b->next = c, b->prev = a, a->next = b"
  :move_tail, "b, c"         => "c->prev = a, a->next = c, c->prev = b, b->next = c, b->prev = a, a->next = b"
  :replace, "b, n"           => "n->next = c, c->prev = n, n->prev = a, a->next = n"
  :replace, "idle, n"        => "n->next = idle, idle->prev = n, n->prev = n, n->next = n"
  :replace_rcu, "b, n"       => "n->next = c, n->prev = a, a->next = n, c->prev = n, b->prev = LIST_POISON2"
  :splice, "head, done"      => "a->prev = done, done->next = a, c->next = d, d->prev = c"
  :splice_tail, "head, done" => "a->prev = d, d->next = a, c->next = done, done->prev = c"
}

test "a splice whose name ends in _init also starts its list afresh" {
  afresh = ", head->next = head, head->prev = head"
  expect stores(:splice_init, "head, done") == stores(:splice, "head, done") + afresh
  expect stores(:splice_tail_init, "head, done") == stores(:splice_tail, "head, done") + afresh
}

test "a splice of an empty list works out its arguments, and looks no further" {
  for function in [Function.splice, :splice_tail, :splice_init, :splice_tail_init] {
    expect stores(function, "idle->prev, head") == "idle is empty"
    expect stores(function, "idle, nil") == "idle is empty"
    expect stores(function, "idle, nil->next").ends_with(": nil is NULL, so it can't be followed.")
  }
}

test "a bad read crashes the next store, whichever store it's for" {
  bad = "is NULL, so it can't be followed."
  expect stores(:splice, "head, nil") == "a->prev = NULL: nil {bad}"
  expect stores(:add_tail_rcu, "n, nil") == "n->next = NULL: nil {bad}"
  expect stores(:move, "b, nil") == "c->prev = a, a->next = c, nil->next->prev = b: nil {bad}"
  expect stores(:move, "b, nil->next") == "c->prev = a: nil {bad}"
  expect stores(:add, "nil, head") == "a->prev = NULL, nil->next = a: nil {bad}"
  expect stores(:del, "n") == "n->next->prev = NULL: n->next {bad}"
}
