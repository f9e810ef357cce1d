// Builds the memory that a sketch starts with. A record may point to one that's declared later, so
// all the cells are made before any is filled in.
import ./memory { Kind, Memory, Slot, Value }
import ./scope { check_room, find_struct }
import ./sketch { Line, Sketch }
import ./syntax { Expression, Struct, Unreadable }

const most_fields = 6

// A pointer's starting value, which waits until every record exists.
data Initial { line: Int, slot: Slot, value: Expression }

pub fn declare(edit sketch: Sketch, lines: [Line]) {
  for line in lines {
    :struct(struct) = line.statement else continue
    add_struct(edit sketch.structs, struct) catch e { sketch.note_mistake(line.number, e) }
  }

  roots = lines.flat_map(root_records)
  var initials = List<Initial>()
  for line in lines {
    add_cells(edit sketch, line, roots, edit initials) catch e {
      sketch.note_mistake(line.number, e)
    }
  }

  for initial in initials {
    sketch.start.write(initial.slot, starting_value(sketch.start, initial.value)) catch e {
      sketch.note_mistake(initial.line, e)
    }
  }

  for line in lines {
    for name in root_records(line) {
      _ = find_record(sketch.start, name) catch e { sketch.note_mistake(line.number, e) }
    }
  }
}

fn add_struct(edit structs: List<Struct>, struct: Struct) {
  if structs.any(other => other.name == struct.name) {
    fail Unreadable { message: "There's already a struct called {struct.name}." }
  }

  if struct.fields.size > most_fields {
    fail Unreadable { message: "A struct can have up to {most_fields} fields." }
  }

  check_distinct(struct.fields)
  structs.push(struct)
}

fn check_distinct(fields: [Text]) {
  for index, field in fields {
    if fields[..index].has(field) { fail Unreadable { message: "{field} is there twice." } }
  }
}

fn root_records(line: Line) -> List<Text> {
  :roots(roots) = line.statement else return []
  roots.filter(root => root.target is none).map(root => root.name)
}

fn add_cells(edit sketch: Sketch, line: Line, roots: [Text], edit initials: List<Initial>) {
  match line.statement {
    :records(records) => for record in records {
      struct = find_struct(sketch.structs, record.struct_name)
      kind: Kind = if roots.has(record.name) { :root_record } else { :record }
      cell = add_cell(edit sketch.start, record.name, kind, struct.fields)
      for (name, value) in record.values {
        field = struct.fields.find(name)
          else fail Unreadable { message: "struct {struct.name} has no field called {name}." }

        initials.push(Initial { line: line.number, slot: Slot { cell, field }, value })
      }

      check_distinct(record.values.map(((name, _)) => name))
    }
    :roots(declared) => for root in declared {
      value = root.target else continue
      cell = add_cell(edit sketch.start, root.name, :pointer, [root.name])
      initials.push(Initial { line: line.number, slot: Slot { cell, field: 0 }, value })
    }
    else => {}
  }
}

// As in C, a field that's given no value starts as NULL.
fn add_cell(edit memory: Memory, name: Str, kind: Kind, fields: [Text]) -> Int {
  if memory.find(name) is not none { fail Unreadable { message: "The name {name} is taken." } }
  check_room(memory.cells.size + 1)
  memory.add(name, kind, fields, is_zeroed: true)
}

fn starting_value(memory: Memory, expression: Expression) -> Value {
  match expression {
    :constant(value) => value
    :path(path) => :to(find_record(memory, path.text()))
  }
}

fn find_record(memory: Memory, name: Str) -> Int {
  if memory.find(name) is some(id) and memory.cells[id].kind != :pointer { return id }
  fail Unreadable { message: "There's no record called {name}." }
}
