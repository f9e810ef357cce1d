// What one line of a sketch can say.
import ./calls { Call }
import ./grid { Point }
import ./memory { Value }

// A name and the fields that are followed from it, as in `a->next->prev`.
pub data Path { name: Text, fields: List<Text> = [], has_ampersand: Bool = false }

// A constant is NULL, a poison or uninitialized.
pub type Expression = constant(Value) | path(Path)

pub type Source = value(Expression) | allocation(struct_name: Text, is_zeroed: Bool)

pub type Update = assign(Path, Source) | declare(name: Text, Source) | free(Expression)

// What a line does when it's run.
pub type Operation = update(Update) | call(Call)

pub const link_fields: List<Text> = ["next", "prev"]

// `member` names a starless `struct list_head`, whose next and prev are among the fields.
pub data Struct { name: Text, fields: List<Text>, member: Text? = none }

// A sketch has this without declaring it, unless it declares its own.
pub const list_head = Struct { name: "list_head", fields: link_fields }

pub data Record { name: Text, struct_name: Text, values: List<(Text, Expression)> }

// With a target, a root is a named pointer. With none, it's a record that's always within reach.
pub data Root { name: Text, target: Expression? }

// Where the top left corner of a box is to go.
pub data Pin { name: Text, corner: Point }

// In each rule that has a `field`, a reader starts at `from` and follows that field.
pub type Rule =
  | loops(from: Path, field: Text)
  | reaches(from: Path, field: Text, goal: Expression)
  | visits(from: Path, field: Text, records: List<Text>)
  | mirrors(from: Path, field: Text, back: Text)
  | compares(left: Path, right: Expression, is_equal: Bool)
  | nothing_lost
  | nothing_dangling

// When an expectation has to hold.
pub type Timing = every_step | between_lines | at_end

pub data Expectation { rule: Rule, timing: Timing }

pub type Statement =
  | blank
  | struct(Struct)
  | records(List<Record>)
  | list_head(name: Text)
  | ring(names: List<Text>)
  | roots(List<Root>)
  | pins(List<Pin>)
  | operation(Operation)
  | expectation(Expectation)

// Why a line can't be used.
pub data Unreadable { message: Text }

// The records that a statement declares.
pub fn Statement.new_records(self) -> List<Record> {
  match self {
    :records(records) => records
    :list_head(name) => [Record { name, struct_name: list_head.name, values: [] }]
    else => []
  }
}

// Whether a statement declares or allocates a record of this struct.
pub fn Statement.makes(self, struct_name: Str) -> Bool {
  if self is :operation(:update(update))
      and update is :assign(_, :allocation(name, _)) | :declare(_, :allocation(name, _)) {
    return name == struct_name
  }

  @new_records().any(record => record.struct_name == struct_name)
}

// A call counts as all of its stores, whether or not it makes them.
pub fn Operation.step_count(self) -> Int {
  if self is :call(call) { call.stores.size } else { 1 }
}

pub fn Path.text(self) -> Text { ([@name] + @fields).join("->") }

pub fn Expression.text(self) -> Text {
  match self {
    :path(path) => path.text()
    :constant(:null) => "NULL"
    :constant(:poison(poison)) => poison.spelling
    :constant(_) => "?"
  }
}

// Where the rule's reader starts and which field she follows, if it has a reader.
pub fn Rule.reader(self) -> (Path, Text)? {
  match self {
    :loops(from, field)
      | :reaches(from, field, _)
      | :visits(from, field, _)
      | :mirrors(from, field, _) => (from, field)
    :compares(_, _, _) | :nothing_lost | :nothing_dangling => none
  }
}

// The records and pointers that the rule names.
pub fn Rule.names(self) -> List<Text> {
  match self {
    :reaches(from, _, :path(other)) | :compares(from, :path(other), _) => [from.name, other.name]
    :reaches(from, _, _) | :compares(from, _, _) | :loops(from, _) | :mirrors(from, _, _) => [
      from.name,
    ]
    :visits(from, _, records) => [from.name] + records
    :nothing_lost | :nothing_dangling => []
  }
}
