// Checks the names that a line uses, so that a typo shows as a mistake and not as a crash.
import ./calls { Call }
import ./memory { Memory }
import ./syntax {
  Expression, Operation, Path, Rule, Source, Struct, Unreadable, Update, link_fields,
}

// This counts records and named pointers, with those that the steps make.
pub const most_boxes = 40

pub type Scope { structs: List<Struct>, records: List<Text>, pointers: List<Text>, box_count: Int }

pub fn Scope.new(structs: [Struct], start: Memory) -> Scope {
  Scope {
    structs,
    records: start.cells.filter(cell => cell.kind != :pointer).map(cell => cell.name),
    pointers: start.cells.filter(cell => cell.kind == :pointer).map(cell => cell.name),
    box_count: start.cells.size,
  }
}

// Checks an operation, and takes note of what it adds.
pub fn Scope.admit(edit self, operation: Operation) fails Unreadable {
  match operation {
    :update(update) => @admit_update(update)
    :call(call) => @check_call(call)
  }
}

fn Scope.check_call(self, call: Call) fails Unreadable {
  for argument in call.arguments { @check_expression(argument) }
  for field in link_fields { @check_field(field) }
}

fn Scope.admit_update(edit self, update: Update) fails Unreadable {
  match update {
    :free(expression) => @check_expression(expression)
    :assign(target, source) => {
      @check_path(target)
      if target.fields.is_empty() and @records.has(target.name) {
        fail Unreadable { message: "{target.name} is a record, so only its fields can be set." }
      }

      @add_boxes(@check_source(source))
    }
    :declare(name, source) => {
      if @has(name) { fail Unreadable { message: "The name {name} is taken." } }
      @add_boxes(@check_source(source) + 1)
      @pointers.push(name)
    }
  }
}

pub fn Scope.check_rule(self, rule: Rule) fails Unreadable {
  if rule.reader() is some((from, field)) {
    @check_path(from)
    @check_field(field)
  }

  match rule {
    :reaches(_, _, goal) => @check_expression(goal)
    :mirrors(_, _, back) => @check_field(back)
    :visits(_, _, names) => if names.first_where(name => not @has(name)) is some(name) {
      fail Unreadable { message: "Nothing is called {name}." }
    }
    :compares(left, right, _) => {
      @check_path(left)
      @check_expression(right)
    }
    :loops(_, _) | :nothing_lost | :nothing_dangling => {}
  }
}

fn Scope.check_expression(self, expression: Expression) fails Unreadable {
  if expression is :path(path) { @check_path(path) }
}

fn Scope.check_path(self, path: Path) fails Unreadable {
  if not @has(path.name) {
    fail Unreadable {
      message: "Nothing is called {path.name}. For a new pointer, write “let {path.name} = …” first.",
    }
  }

  for field in path.fields { @check_field(field) }
  if path.has_ampersand and not (path.fields.is_empty() and @records.has(path.name)) {
    fail Unreadable { message: "&{path.text()} is a pointer to a pointer, which can't be drawn." }
  }
}

fn Scope.check_field(self, field: Str) fails Unreadable {
  if @structs.any(struct => struct.fields.has(field)) { return }
  if @structs.first_where(struct => struct.member == field) is some(owner) {
    fail Unreadable {
      message: "{field} is the list_head in struct {owner.name}. For a p of that struct, write &p->{field}, p->{field}.next or p->{field}.prev.",
    }
  }

  fail Unreadable { message: "No struct has a field called {field}." }
}

fn Scope.has(self, name: Str) -> Bool { @records.has(name) or @pointers.has(name) }

// Returns how many records it makes.
fn Scope.check_source(self, source: Source) -> Int {
  match source {
    :value(expression) => {
      @check_expression(expression)
      0
    }
    :allocation(struct_name, _) => {
      _ = find_struct(@structs, struct_name)
      1
    }
  }
}

fn Scope.add_boxes(edit self, count: Int) {
  check_room(@box_count + count)
  @box_count += count
}

pub fn check_room(box_count: Int) fails Unreadable {
  if box_count > most_boxes {
    fail Unreadable { message: "A sketch can have up to {most_boxes} records and named pointers." }
  }
}

pub fn find_struct(structs: [Struct], name: Str) -> Struct fails Unreadable {
  structs.first_where(struct => struct.name == name) else fail Unreadable {
    message: "There's no struct called {name}. Declare one, as in “struct {name} \{ next }”.",
  }
}
