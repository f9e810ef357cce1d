// Reads the code on one line of a sketch. It accepts the kernel's own spellings wherever they mean
// the same.
import scan { Scanner }
import ./parse_expectation { parse_expectation }
import ./pins { parse_pin }
import ./syntax { Expression, Path, Record, Root, Source, Statement, Struct, Unreadable, Update }
import ./words { constant_named, eat_keyword, eat_word, parse_list, parse_name, refuse, skip }

pub fn parse_line(code: Str) -> Statement fails Unreadable {
  claim if succeeds { (result == :blank) == code.is_empty() }

  if code.is_empty() { return :blank }
  var input = scan.new(code)
  statement = parse_statement(edit input)
  _ = input.eat_token(";")
  if input.skip_to_token() is not none { refuse(input, "the end of the line") }
  statement
}

fn parse_statement(edit input: Scanner) -> Statement {
  // No word is reserved, since `root` is a common name for a pointer.
  var ahead = input
  word = parse_name(edit ahead, "a declaration or an update")
  if ahead.skip_to_token() is some('=' | '-' | '.') {
    target = parse_target(edit input)
    skip(edit input, "=")
    return :update(:assign(target, parse_source(edit input)))
  }

  input = ahead
  if input.eat_token("(") { return :update(parse_call(edit input, word)) }
  match word {
    "struct" => parse_after_struct(edit input)
    "root" => :roots(parse_list(edit input, rest => parse_root(edit rest)))
    "expect" => :expectation(parse_expectation(edit input))
    "place" => :pins(parse_list(edit input, rest => parse_pin(edit rest)))
    "let" => :update(parse_local(edit input))
    else => :records(parse_list(edit input, rest => parse_record(edit rest, word)))
  }
}

// As in C, `struct node` may begin a type, a pointer or a record.
fn parse_after_struct(edit input: Scanner) -> Statement {
  name = parse_name(edit input, "the struct's name")
  if input.eat_token("*") { return :update(parse_local(edit input)) }
  if not input.eat_token("\{") {
    return :records(parse_list(edit input, rest => parse_record(edit rest, name)))
  }

  var fields = List<Text>()
  while not input.eat_token("}") {
    if eat_keyword(edit input, "struct") { _ = parse_name(edit input, "a struct's name") }
    _ = input.eat_token("*")
    fields.push(parse_name(edit input, "a field or a closing }"))
    if not input.eat_token(";") { skip_comma(edit input) }
  }

  :struct(Struct { name, fields })
}

fn parse_record(edit input: Scanner, struct_name: Str) -> Record {
  name = parse_name(edit input, "an = or a record's name")
  var values = List<(Text, Expression)>()
  if input.eat_token("=") {
    skip(edit input, "\{")
  } else if not input.eat_token("\{") {
    return Record { name, struct_name, values }
  }

  while not input.eat_token("}") {
    _ = input.eat_token(".")
    field = parse_name(edit input, "a field or a closing }")
    skip(edit input, "=")
    values.push((field, parse_expression(edit input)))
    skip_comma(edit input)
  }

  Record { name, struct_name, values }
}

// The last item between braces needs no comma.
fn skip_comma(edit input: Scanner) {
  if input.skip_to_token() != '}' and not input.eat_token(",") {
    refuse(input, "a comma or a closing }")
  }
}

fn parse_root(edit input: Scanner) -> Root {
  name = parse_name(edit input, "the root's name")
  Root { name, target: if input.eat_token("=") { parse_expression(edit input) } else { none } }
}

fn parse_local(edit input: Scanner) -> Update {
  name = parse_name(edit input, "the pointer's name")
  :declare(
    name,
    if input.eat_token("=") { parse_source(edit input) } else { :value(:constant(:unset)) },
  )
}

fn parse_call(edit input: Scanner, function: Str) -> Update {
  update: Update = match function {
    "free" | "kfree" => :free(parse_expression(edit input))
    "WRITE_ONCE" | "rcu_assign_pointer" | "RCU_INIT_POINTER" | "smp_store_release" => {
      if function == "smp_store_release" { skip(edit input, "&") }
      target = parse_target(edit input)
      skip(edit input, ",")
      :assign(target, parse_source(edit input))
    }
    else => fail Unreadable {
      message: "{function}() isn't known. Write out the updates that it makes.",
    }
  }

  skip(edit input, ")")
  update
}

fn parse_target(edit input: Scanner) -> Path {
  name = parse_name(edit input, "a pointer")
  Path { name, fields: parse_fields(edit input) }
}

fn parse_source(edit input: Scanner) -> Source {
  var ahead = input
  function = eat_word(edit ahead)
  if function is not ("kmalloc" | "malloc" | "kzalloc") or not ahead.eat_token("(") {
    return :value(parse_expression(edit input))
  }

  input = ahead
  _ = eat_keyword(edit input, "struct")
  struct_name = parse_name(edit input, "a struct's name")
  if not input.eat_token(")") {
    fail Unreadable { message: "Give {function} just a struct's name, as in {function}(node)." }
  }

  :allocation(struct_name, function == "kzalloc")
}

pub fn parse_expression(edit input: Scanner) -> Expression fails Unreadable {
  if input.eat_token("?") { return :constant(:unset) }
  var ahead = input
  if constant_named(eat_word(edit ahead)) is some(value) {
    input = ahead
    return :constant(value)
  }

  :path(parse_path(edit input))
}

pub fn parse_path(edit input: Scanner) -> Path fails Unreadable {
  has_ampersand = input.eat_token("&")
  name = parse_name(edit input, "a record, a pointer or NULL")
  if name is "READ_ONCE" | "rcu_dereference" and not has_ampersand and input.eat_token("(") {
    inner = parse_target(edit input)
    skip(edit input, ")")
    return Path { name: inner.name, fields: inner.fields + parse_fields(edit input) }
  }

  Path { name, fields: parse_fields(edit input), has_ampersand }
}

fn parse_fields(edit input: Scanner) -> List<Text> {
  var fields = List<Text>()
  while input.eat_token("->") or input.eat_token(".") {
    fields.push(parse_name(edit input, "a field"))
  }

  fields
}
