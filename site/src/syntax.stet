// What one line of a sketch can say.
import ./memory { Value }

// A name and the fields that are followed from it, as in `a->next->prev`.
pub data Path { name: Text, fields: List<Text> = [], has_ampersand: Bool = false }

// A constant is NULL, POISON or uninitialized.
pub type Expression = constant(Value) | path(Path)

pub type Source = value(Expression) | allocation(struct_name: Text, is_zeroed: Bool)

pub type Update = assign(Path, Source) | declare(name: Text, Source) | free(Expression)

pub data Struct { name: Text, fields: List<Text> }

pub data Record { name: Text, struct_name: Text, values: List<(Text, Expression)> }

// With a target, a root is a named pointer. With none, it's a record that's always within reach.
pub data Root { name: Text, target: Expression? }

pub type Statement =
  | blank
  | struct(Struct)
  | records(List<Record>)
  | roots(List<Root>)
  | update(Update)

// Why a line can't be used.
pub data Unreadable { message: Text }

pub fn Path.text(self) -> Text { ([@name] + @fields).join("->") }
