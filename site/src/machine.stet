// Carries out an update, as a processor would, and crashes where a kernel would or should.
import ./meaning {
  bad_pointer_leads_nowhere, is_crash, is_done, is_otherwise_unchanged, value_along, value_of,
}
import ./memory { Memory, Slot, Value }
import ./syntax { Expression, Path, Source, Struct, Update }

// `was` is none for a pointer that the update declares.
pub type Change = nothing | wrote(slot: Slot, was: Value?) | freed(Int)

pub data Crash { message: Text }

pub fn apply(edit memory: Memory, structs: [Struct], update: Update) -> Change fails Crash {
  claim terminates
  claim fails == is_crash(old memory, update)
  claim if fails { identical(memory, old memory) }
  claim if succeeds { is_done(old memory, update, memory, result) }
  claim if succeeds { is_otherwise_unchanged(old memory, memory, result) }

  match update {
    :assign(target, source) => {
      slot = find_slot(memory, target)
      was = memory.value_at(slot)
      value = produce(edit memory, structs, source)
      memory.write(slot, value)
      :wrote(slot, was)
    }
    :declare(name, source) => {
      value = produce(edit memory, structs, source)
      slot = Slot { cell: memory.add(name, :pointer, [name]), field: 0 }
      memory.write(slot, value)
      :wrote(slot, none)
    }
    :free(expression) => free(edit memory, evaluate(memory, expression))
  }
}

pub fn evaluate(memory: Memory, expression: Expression) -> Value fails Crash {
  claim if succeeds {
    value_of(memory, expression) == some(result)
  } else {
    value_of(memory, expression) is none
  }

  match expression {
    :constant(value) => value
    :path(path) => follow(memory, path.name, path.fields)
  }
}

// A record's name stands for its address, and a pointer's name for what it holds.
fn follow(memory: Memory, name: Str, fields: [Text]) -> Value {
  claim if succeeds {
    value_along(memory, name, fields) == some(result)
  } else {
    value_along(memory, name, fields) is none
  }

  proof bad_pointer_leads_nowhere(memory, name, fields, 0)
  id = find_cell(memory, name)
  cell = memory.cells[id]
  var value: Value = if cell.kind == :pointer { cell.fields[0].value } else { :to(id) }
  var followed: Text = name
  for at, field in fields {
    invariant value_along(memory, name, fields[..at]) == some(value)

    proof bad_pointer_leads_nowhere(memory, name, fields, at + 1)

    value = memory.value_at(field_of(memory, value, followed, field))
    followed.add("->{field}")
  }

  value
}

fn find_cell(memory: Memory, name: Str) -> Int {
  memory.find(name) else fail Crash { message: "{name} isn't declared yet." }
}

fn find_slot(memory: Memory, target: Path) -> Slot {
  field = target.fields.last() else return Slot { cell: find_cell(memory, target.name), field: 0 }
  owner = Path { name: target.name, fields: target.fields[..target.fields.size - 1] }
  field_of(memory, follow(memory, owner.name, owner.fields), owner.text(), field)
}

// `source` is how the sketch spelled `pointer`, for the message.
pub fn field_of(memory: Memory, pointer: Value, source: Str, field: Str) -> Slot fails Crash {
  :to(id) = pointer else fail Crash {
    message: "{source} is {memory.value_name(pointer)}, so it can't be followed.",
  }

  cell = memory.cells[id]
  if cell.is_freed {
    fail Crash { message: "Use after free: {cell.name} has been freed." }
  }

  index = cell.find_field(field)
    else fail Crash { message: "{cell.name} has no field called {field}." }
  Slot { cell: id, field: index }
}

fn produce(edit memory: Memory, structs: [Struct], source: Source) -> Value {
  match source {
    :value(expression) => evaluate(memory, expression)
    :allocation(name, is_zeroed) => {
      struct =
        structs.first_where(it => it.name == name) else panic("Scope checks each struct's name")
      number = memory.cells.count(cell => cell.name.starts_with("{name}#")) + 1
      :to(memory.add("{name}#{number}", :record, struct.fields, is_zeroed: is_zeroed))
    }
  }
}

fn free(edit memory: Memory, pointer: Value) -> Change {
  match pointer {
    :null => :nothing
    :unset | :poison(_) => fail Crash {
      message: "It frees a pointer that's {memory.value_name(pointer)}.",
    }
    :to(id) => {
      cell = memory.cells[id]
      if cell.is_freed {
        fail Crash { message: "Double free: {cell.name} was freed already." }
      }

      memory.free(id)
      :freed(id)
    }
  }
}
