// Reads the code on one line of a sketch. It accepts the kernel's own spellings wherever they mean
// the same.
import scan { Scanner }
import ./calls { Call, Function }
import ./members { Members, Selector }
import ./parse_expectation { parse_expectation }
import ./pins { parse_pin }
import ./syntax {
  Expression, Operation, Path, Record, Root, Source, Statement, Struct, Unreadable, Update,
  link_fields,
}
import ./words { constant_named, eat_keyword, eat_word, parse_list, parse_name, refuse, skip }

pub fn parse_line(code: Str, members: Members = Members {}) -> Statement fails Unreadable {
  claim if succeeds { (result == :blank) == code.is_empty() }

  if code.is_empty() { return :blank }
  var input = scan.new(code)
  statement = parse_statement(edit input, members)
  _ = input.eat_token(";")
  if input.skip_to_token() is not none { refuse(input, "the end of the line") }
  statement
}

fn parse_statement(edit input: Scanner, members: Members) -> Statement {
  // No word is reserved, since `root` is a common name for a pointer.
  var ahead = input
  word = parse_name(edit ahead, "a declaration or an update")
  if ahead.skip_to_token() is some('=' | '-' | '.') {
    target = parse_target(edit input, members)
    skip(edit input, "=")
    return :operation(:update(:assign(target, parse_source(edit input, members))))
  }

  input = ahead
  if input.eat_token("(") { return parse_call(edit input, members, word) }
  match word {
    "struct" => parse_after_struct(edit input, members)
    "root" => :roots(parse_list(edit input, rest => parse_root(edit rest, members)))
    "expect" => :expectation(parse_expectation(edit input, members))
    "place" => :pins(parse_list(edit input, rest => parse_pin(edit rest)))
    "let" => :operation(:update(parse_local(edit input, members)))
    else => :records(parse_list(edit input, rest => parse_record(edit rest, members, word)))
  }
}

// As in C, `struct node` may begin a type, a pointer or a record.
fn parse_after_struct(edit input: Scanner, members: Members) -> Statement {
  name = parse_name(edit input, "the struct's name")
  if input.eat_token("*") { return :operation(:update(parse_local(edit input, members))) }
  if not input.eat_token("\{") {
    return :records(parse_list(edit input, rest => parse_record(edit rest, members, name)))
  }

  :struct(parse_struct(edit input, name))
}

fn parse_struct(edit input: Scanner, name: Str) -> Struct {
  var struct = Struct { name, fields: [] }
  var is_member = false
  while not input.eat_token("}") {
    if eat_keyword(edit input, "struct") {
      is_member =
        parse_name(edit input, "a struct's name") == "list_head" and input.skip_to_token() != '*'
    }

    has_star = input.eat_token("*")
    field = parse_name(edit input, "a field or a closing }")
    if has_star or not is_member {
      struct.fields.push(field)
    } else if struct.member is none {
      struct.member = field
      struct.fields.extend(link_fields)
    } else {
      fail Unreadable { message: "A struct can have only one struct list_head with no star." }
    }

    // As in C, `struct list_head x, y;` is two members.
    if input.eat_token(";") { is_member = false } else { skip_comma(edit input) }
  }

  struct
}

fn parse_record(edit input: Scanner, members: Members, struct_name: Str) -> Record {
  name = parse_name(edit input, "an = or a record's name")
  var values = List<(Text, Expression)>()
  if input.eat_token("=") {
    skip(edit input, "\{")
  } else if not input.eat_token("\{") {
    return Record { name, struct_name, values }
  }

  while not input.eat_token("}") {
    _ = input.eat_token(".")
    field = parse_name(edit input, "a field or a closing }")
    skip(edit input, "=")
    values.push((field, parse_expression(edit input, members)))
    skip_comma(edit input)
  }

  Record { name, struct_name, values }
}

// The last item between braces needs no comma.
fn skip_comma(edit input: Scanner) {
  if input.skip_to_token() != '}' and not input.eat_token(",") {
    refuse(input, "a comma or a closing }")
  }
}

fn parse_root(edit input: Scanner, members: Members) -> Root {
  name = parse_name(edit input, "the root's name")
  Root {
    name,
    target: if input.eat_token("=") { parse_expression(edit input, members) } else { none },
  }
}

fn parse_local(edit input: Scanner, members: Members) -> Update {
  name = parse_name(edit input, "the pointer's name")
  :declare(
    name,
    if input.eat_token("=") {
      parse_source(edit input, members)
    } else {
      :value(:constant(:unset))
    },
  )
}

fn parse_call(edit input: Scanner, members: Members, function: Str) -> Statement {
  statement: Statement = match function {
    "LIST_HEAD" => :list_head(parse_name(edit input, "the list's name"))
    "ring" => :ring(parse_list(edit input, rest => parse_listed(edit rest, members)))
    else => :operation(parse_called_operation(edit input, members, function))
  }

  skip(edit input, ")")
  statement
}

fn parse_called_operation(edit input: Scanner, members: Members, function: Str) -> Operation {
  match function {
    "free" | "kfree" => :update(:free(parse_expression(edit input, members)))
    "WRITE_ONCE" | "rcu_assign_pointer" | "RCU_INIT_POINTER" | "smp_store_release" => {
      if function == "smp_store_release" { skip(edit input, "&") }
      target = parse_target(edit input, members)
      skip(edit input, ",")
      :update(:assign(target, parse_source(edit input, members)))
    }
    else => :call(parse_list_call(edit input, members, function))
  }
}

fn parse_list_call(edit input: Scanner, members: Members, name: Str) -> Call {
  function = Function.all.first_where(it => it.spelling == name)
    else fail Unreadable { message: "{name}() isn't known. Write out the updates that it makes." }

  arguments = parse_list(edit input, rest => parse_expression(edit rest, members))
  if arguments.size != function.arity() {
    wanted = function.arity().with_noun("argument", "arguments")
    fail Unreadable { message: "Give {name} {wanted}, as in {name}({function.parameters})." }
  }

  Call(function, arguments)
}

fn parse_target(edit input: Scanner, members: Members) -> Path {
  name = parse_name(edit input, "a pointer")
  members.path(name, parse_selectors(edit input))
}

fn parse_source(edit input: Scanner, members: Members) -> Source {
  var ahead = input
  function = eat_word(edit ahead)
  if function is not ("kmalloc" | "malloc" | "kzalloc") or not ahead.eat_token("(") {
    return :value(parse_expression(edit input, members))
  }

  input = ahead
  _ = eat_keyword(edit input, "struct")
  struct_name = parse_name(edit input, "a struct's name")
  if not input.eat_token(")") {
    fail Unreadable { message: "Give {function} just a struct's name, as in {function}(node)." }
  }

  :allocation(struct_name, function == "kzalloc")
}

pub fn parse_expression(edit input: Scanner, members: Members) -> Expression fails Unreadable {
  if input.eat_token("?") { return :constant(:unset) }
  var ahead = input
  if constant_named(eat_word(edit ahead)) is some(value) {
    input = ahead
    return :constant(value)
  }

  :path(parse_path(edit input, members))
}

pub fn parse_path(edit input: Scanner, members: Members) -> Path fails Unreadable {
  has_ampersand = input.eat_token("&")
  name = parse_name(edit input, "a record, a pointer or NULL")
  if name is "READ_ONCE" | "rcu_dereference" and not has_ampersand and input.eat_token("(") {
    inner = parse_name(edit input, "a pointer")
    selectors = parse_selectors(edit input)
    skip(edit input, ")")
    return members.path(inner, selectors + parse_selectors(edit input))
  }

  members.path(name, parse_selectors(edit input), has_ampersand: has_ampersand)
}

// A name in a list, which may be written as a record's address.
pub fn parse_listed(edit input: Scanner, members: Members) -> Text fails Unreadable {
  if input.skip_to_token() != '&' { return parse_name(edit input, "a record") }
  var ahead = input
  path = parse_path(edit ahead, members)
  if not path.fields.is_empty() or (path.has_ampersand and not members.records.has(path.name)) {
    refuse(input, "a record")
  }

  input = ahead
  path.name
}

fn parse_selectors(edit input: Scanner) -> List<Selector> {
  var selectors = List<Selector>()
  loop {
    follows_dot = input.eat_token(".")
    if not follows_dot and not input.eat_token("->") { return selectors }
    selectors.push(Selector { name: parse_name(edit input, "a field"), follows_dot })
  }
}
