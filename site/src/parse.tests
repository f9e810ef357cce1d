import ./comments { SourceLine, split_comment }
import ./memory { Poison }
import ./syntax { Expectation }

fn problem(code: Str) -> Text {
  _ = parse_line(code) catch e { return e.message }
  ""
}

test "an update has a target and a source" {
  target = Path { name: "a", fields: ["next", "prev"] }
  expect parse_line("a->next->prev = b")
    == :operation(:update(:assign(target, :value(:path(Path { name: "b" })))))
  expect parse_line("a.next.prev=NULL;")
    == :operation(:update(:assign(target, :value(:constant(:null)))))
  expect parse_line("let new = kzalloc(node)")
    == :operation(:update(:declare("new", :allocation("node", true))))
}

test "the kernel's spellings mean the same as the plain ones" {
  for (kernel, plain) in [
    ("WRITE_ONCE(a->next, READ_ONCE(b->next)->prev);", "a->next = b->next->prev"),
    ("rcu_assign_pointer(a->next, rcu_dereference(b->next));", "a->next = b->next"),
    ("smp_store_release(&a->next, b);", "a->next = b"),
    ("kfree(a);", "free(a)"),
    ("struct node *tmp = a;", "let tmp = a"),
    ("struct node *tmp;", "let tmp = ?"),
    (`struct node { struct node *next, *prev; };`, `struct node { next, prev }`),
    (`struct node a = { .next = b, };`, `node a { next = b }`),
  ] {
    expect parse_line(kernel) == parse_line(plain)
  }
}

test "each poison keeps its kind" {
  target = Path { name: "a", fields: ["prev"] }
  expect ["POISON", "LIST_POISON1", "LIST_POISON2"].map(word => parse_line("a->prev = {word};"))
    == [Poison.plain, :first, :second].map(
      poison => Statement.operation(:update(:assign(target, :value(:constant(:poison(poison))))))
    )
}

test "a pointer can be called root" {
  expect parse_line("root->left = a") is :operation(:update(_))
  expect parse_line("root root = a") is :roots([Root { name: "root", .. }])
}

test "a mistake says what was expected" {
  expect problem("a->next =") == "Expected a record, a pointer or NULL, but the line ends."
  expect problem("a->next = b c") == "Expected the end of the line, but found “c”."
  expect problem("NULL = a") == "Expected a declaration or an update, but found “NULL = a”."
  expect problem(`struct node { int key }`) == "Expected a comma or a closing }, but found “key }”."
  expect problem("list_del(a, b)") == "Give list_del 1 argument, as in list_del(e)."
  expect problem("list_swap(a, b)")
    == "list_swap() isn't known. Write out the updates that it makes."
  expect problem("a = kmalloc(sizeof(*a))")
    == "Give kmalloc just a struct's name, as in kmalloc(node)."
}

test "no line of text makes the parser panic" (line: SourceLine) {
  _ = problem(split_comment(line).0)
}

test "an expectation follows next, unless it names a field" {
  head = Path { name: "head" }
  expect parse_line("expect head loops")
    == :expectation(Expectation { rule: :loops(head, "next"), timing: :every_step })
  expect parse_line("expect head visits a, b by prev at end")
    == :expectation(Expectation { rule: :visits(head, "prev", ["a", "b"]), timing: :at_end })
  expect parse_line("expect prev mirrors next from head")
    == :expectation(Expectation { rule: :mirrors(head, "next", "prev"), timing: :every_step })
}

expect parse_line("expect head reaches &head by next") == parse_line("expect head loops")
expect problem("expect nothing") == "Expected “lost” or “dangling”, but the line ends."

test "an expectation may end with “between lines” in place of “at end”" {
  expect parse_line("expect between loops between lines;") == :expectation(Expectation {
    rule: :loops(Path { name: "between" }, "next"),
    timing: :between_lines,
  })

  expect problem("expect a loops between") == "Expected “lines”, but the line ends."
  expect problem("expect a loops between lines at end")
    == "Expected the end of the line, but found “at end”."
}
