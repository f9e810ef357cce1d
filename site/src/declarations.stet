// Builds the memory that a sketch starts with. A record may point to one that's declared later, so
// all the cells are made before any is filled in.
import ./memory { Kind, Memory, Slot, Value }
import ./scope { check_room, find_struct }
import ./sketch { Line, Sketch, is_mistaken }
import ./syntax {
  Expression, Path, Record, Root, Statement, Struct, Unreadable, link_fields, list_head,
}

const most_fields = 6

// A pointer's starting value, which waits until every record exists.
data Initial { line: Int, slot: Slot, value: Expression }

spec fn has_cell(memory: Memory, name: Str) -> Bool {
  any cell in memory.cells { cell.name == name }
}

// Whether all that a statement declares is there.
pub spec fn is_declared(structs: [Struct], start: Memory, statement: Statement) -> Bool {
  (if statement is :struct(struct) { structs.has(struct) } else { true })
    and has_new_cells(start, statement)
    and has_ring(start, statement)
    and has_roots(start, statement)
}

spec fn has_new_cells(start: Memory, statement: Statement) -> Bool {
  match statement {
    :records(records) => every record in records { has_cell(start, record.name) }
    :list_head(name) => any cell in start.cells { cell.name == name and cell.kind == :root_record }
    :roots(roots) => every root in roots { root.target is none or has_cell(start, root.name) }
    else => true
  }
}

spec fn has_ring(start: Memory, statement: Statement) -> Bool {
  :ring(names) = statement else return true
  every name in names { has_cell(start, name) }
}

spec fn has_roots(start: Memory, statement: Statement) -> Bool {
  :roots(roots) = statement else return true
  every root in roots { root.target is not none or has_cell(start, root.name) }
}

spec fn names_root(line: Line, name: Str) -> Bool {
  line.statement is :roots(roots)
    and any root in roots { root.name == name and root.target is none }
}

spec fn is_list_head(lines: [Line], name: Str) -> Bool {
  any line in lines { line.statement is :list_head(declared) and declared == name }
}

// Whether each record that a `root` line names is a root, and no other but a LIST_HEAD.
spec fn has_just_roots(start: Memory, lines: [Line]) -> Bool {
  every cell in start.cells {
    cell.kind == :pointer
      or (cell.kind == :root_record and is_list_head(lines, cell.name))
      or (cell.kind == :root_record) == any line in lines { names_root(line, cell.name) }
  }
}

pub fn declare(edit sketch: Sketch, lines: [Line]) {
  proved require sketch.start.cells.is_empty()
  claim has_just_roots(sketch.start, lines)
  claim every line in lines {
    is_mistaken(sketch.mistakes, line.number)
      or is_declared(sketch.structs, sketch.start, line.statement)
  }

  claim every mistake in old sketch.mistakes { sketch.mistakes.has(mistake) }

  declare_structs(edit sketch, lines)
  add_built_in_struct(edit sketch.structs, lines)
  initials = declare_cells(edit sketch, lines)
  links = link_rings(edit sketch, lines, initials)
  fill_in(edit sketch, initials + links)
  check_roots(edit sketch, lines)
}

pub fn declare_structs(edit sketch: Sketch, lines: [Line]) {
  claim every line in lines {
    if line.statement is :struct(struct) {
      is_mistaken(sketch.mistakes, line.number) or sketch.structs.has(struct)
    }
  }

  claim every mistake in old sketch.mistakes { sketch.mistakes.has(mistake) }

  for line in lines {
    :struct(struct) = line.statement else continue
    add_struct(edit sketch.structs, struct) catch e { sketch.note_mistake(line.number, e) }
  }
}

// Only a sketch that uses list_head gets it, so that elsewhere a stray `prev` is still a mistake.
fn add_built_in_struct(edit structs: List<Struct>, lines: [Line]) {
  if lines.any(line => line.statement.makes(list_head.name))
      and structs.all(struct => struct.name != list_head.name) {
    structs.push(list_head)
  }
}

fn declare_cells(edit sketch: Sketch, lines: [Line]) -> List<Initial> {
  proved require sketch.start.cells.is_empty()
  claim has_just_roots(sketch.start, lines)
  claim every line in lines {
    is_mistaken(sketch.mistakes, line.number) or has_new_cells(sketch.start, line.statement)
  }

  claim every mistake in old sketch.mistakes { sketch.mistakes.has(mistake) }

  roots = lines.flat_map(root_records)
  var initials = List<Initial>()
  for line in lines {
    add_cells(edit sketch, line, roots, edit initials) catch e {
      sketch.note_mistake(line.number, e)
    }
  }

  initials
}

// Returns the starting values that the rings give. `initials` are those that are given in braces.
fn link_rings(edit sketch: Sketch, lines: [Line], initials: [Initial]) -> List<Initial> {
  claim every line in lines {
    is_mistaken(sketch.mistakes, line.number) or has_ring(sketch.start, line.statement)
  }

  claim every mistake in old sketch.mistakes { sketch.mistakes.has(mistake) }

  var links = List<Initial>()
  for line in lines {
    links.append(link_ring(sketch.start, line, initials, links)) catch e {
      sketch.note_mistake(line.number, e)
    }
  }

  links
}

fn link_ring(start: Memory, line: Line, initials: [Initial], earlier: [Initial]) -> List<Initial> {
  claim if succeeds { has_ring(start, line.statement) }

  :ring(names) = line.statement else return []
  check_distinct(names)
  var links = List<Initial>()
  for index, name in names {
    cell = find_record(start, name)
    (next, prev) = find_links(name, start.cells[cell].fields.map(field => field.name))
    if initials.any(it => it.slot.cell == cell and [next, prev].has(it.slot.field)) {
      fail Unreadable {
        message: "{name} sets its next or prev in braces, so it can't be in a ring.",
      }
    }

    if earlier.any(link => link.slot.cell == cell) {
      fail Unreadable { message: "{name} is in a ring already." }
    }

    for (field, neighbor) in [(next, index + 1), (prev, index - 1)] {
      value = Expression.path(Path { name: names[neighbor.floor_mod(names.size)] })
      links.push(Initial { line: line.number, slot: Slot { cell, field }, value })
    }
  }

  links
}

fn fill_in(edit sketch: Sketch, initials: [Initial]) {
  claim every cell in sketch.start.cells {
    any was in old sketch.start.cells { was.name == cell.name and was.kind == cell.kind }
  }

  claim every cell in old sketch.start.cells { has_cell(sketch.start, cell.name) }
  claim every mistake in old sketch.mistakes { sketch.mistakes.has(mistake) }

  for initial in initials {
    sketch.start.write(initial.slot, starting_value(sketch.start, initial.value)) catch e {
      sketch.note_mistake(initial.line, e)
    }
  }
}

fn check_roots(edit sketch: Sketch, lines: [Line]) {
  claim every line in lines {
    is_mistaken(sketch.mistakes, line.number) or has_roots(sketch.start, line.statement)
  }

  claim every mistake in old sketch.mistakes { sketch.mistakes.has(mistake) }

  for line in lines {
    check_root_names(sketch.start, line) catch e { sketch.note_mistake(line.number, e) }
  }
}

fn check_root_names(start: Memory, line: Line) {
  claim if succeeds { has_roots(start, line.statement) }

  :roots(roots) = line.statement else return
  for root in roots {
    if root.target is none { _ = find_record(start, root.name) }
  }
}

fn add_struct(edit structs: List<Struct>, struct: Struct) {
  if structs.any(other => other.name == struct.name) {
    fail Unreadable { message: "There's already a struct called {struct.name}." }
  }

  if struct.fields.size > most_fields {
    fail Unreadable { message: "A struct can have up to {most_fields} fields." }
  }

  if struct.member is some(member) {
    if link_fields.any(link => struct.fields.count(field => field == link) > 1) {
      fail Unreadable {
        message: "{member} gives the struct its next and prev, so it can't have others.",
      }
    }

    check_distinct(struct.fields.filter(field => not link_fields.has(field)) + [member])
  }

  check_distinct(struct.fields)
  structs.push(struct)
}

fn check_distinct(names: [Text]) {
  for index, name in names {
    if names[..index].has(name) { fail Unreadable { message: "{name} is there twice." } }
  }
}

fn root_records(line: Line) -> List<Text> {
  claim every name: Text { result.has(name) == names_root(line, name) }

  :roots(roots) = line.statement else return []
  roots.filter(root => root.target is none).map(root => root.name)
}

fn add_cells(edit sketch: Sketch, line: Line, roots: [Text], edit initials: List<Initial>) {
  claim every cell in sketch.start.cells {
    (any was in old sketch.start.cells { was.name == cell.name and was.kind == cell.kind })
      or cell.kind == :pointer
      or (cell.kind == :root_record and line.statement == :list_head(cell.name))
      or (cell.kind == :root_record) == roots.has(cell.name)
  }

  claim if succeeds { has_new_cells(sketch.start, line.statement) }
  claim every cell in old sketch.start.cells { has_cell(sketch.start, cell.name) }

  match line.statement {
    :records(records) => for record in records {
      add_record(edit sketch, line.number, record, roots.has(record.name), edit initials)
    }
    :list_head(name) => add_list_head(edit sketch, name)
    :roots(declared) => for root in declared {
      add_root_pointer(edit sketch.start, line.number, root, edit initials)
    }
    else => {}
  }
}

fn add_record(
  edit sketch: Sketch,
  line: Int,
  record: Record,
  is_root: Bool,
  edit initials: List<Initial>,
) {
  struct = find_struct(sketch.structs, record.struct_name)
  kind: Kind = if is_root { :root_record } else { :record }
  cell = add_cell(edit sketch.start, record.name, kind, struct.fields)
  for (name, value) in record.values {
    field = struct.fields.find(name)
      else fail Unreadable { message: "struct {struct.name} has no field called {name}." }

    initials.push(Initial { line, slot: Slot { cell, field }, value })
  }

  check_distinct(record.values.map(((name, _)) => name))
}

fn add_list_head(edit sketch: Sketch, name: Str) {
  struct = find_struct(sketch.structs, list_head.name)
  (next, prev) = find_links("struct {struct.name}", struct.fields)
  cell = add_cell(edit sketch.start, name, :root_record, struct.fields)
  for field in [next, prev] { sketch.start.write(Slot { cell, field }, :to(cell)) }
}

// A root with no target names a record, and needs no cell of its own.
fn add_root_pointer(edit start: Memory, line: Int, root: Root, edit initials: List<Initial>) {
  value = root.target else return
  cell = add_cell(edit start, root.name, :pointer, [root.name])
  initials.push(Initial { line, slot: Slot { cell, field: 0 }, value })
}

// Where next and prev are among the fields of `owner`.
fn find_links(owner: Str, fields: [Text]) -> (Int, Int) {
  (some(next), some(prev)) = (fields.find("next"), fields.find("prev"))
    else fail Unreadable { message: "{owner} needs both a next and a prev." }
  (next, prev)
}

// As in C, a field that's given no value starts as NULL.
fn add_cell(edit memory: Memory, name: Str, kind: Kind, fields: [Text]) -> Int {
  if memory.find(name) is not none { fail Unreadable { message: "The name {name} is taken." } }
  check_room(memory.cells.size + 1)
  memory.add(name, kind, fields, is_zeroed: true)
}

fn starting_value(memory: Memory, expression: Expression) -> Value {
  match expression {
    :constant(value) => value
    :path(path) => :to(find_record(memory, path.text()))
  }
}

fn find_record(memory: Memory, name: Str) -> Int {
  if memory.find(name) is some(id) and memory.cells[id].kind != :pointer { return id }
  fail Unreadable { message: "There's no record called {name}." }
}
