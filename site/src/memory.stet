// The memory that a sketch describes, at one moment.

// What a pointer holds. An unset one has never been written, and a poisoned one has been spoiled on
// purpose, as list_del does. `to` has a position in Memory.cells.
pub type Value = null | unset | poison(Poison) | to(Int)

pub table Poison | spelling: Str {
  plain          | "POISON"
  first          | "LIST_POISON1"
  second         | "LIST_POISON2"
}

// Whether a sketch's `==` holds. A plain poison stands for either of the kernel's.
pub fn Value.matches(self, other: Value) -> Bool {
  self == other or (self, other) is (:poison(:plain), :poison(_)) | (:poison(_), :poison(:plain))
}

// A named pointer, such as a local variable, is kept as a cell with one field. It's always a root.
pub type Kind = record | root_record | pointer

pub data Field { name: Text, value: Value }
pub data Cell { name: Text, kind: Kind, fields: List<Field>, is_freed: Bool = false }

// Where a pointer is stored.
pub data Slot { cell: Int, field: Int }

// Whether a loop over every pointer has passed this one.
pub spec fn Slot.is_before(self, cell: Int, field: Int) -> Bool {
  @cell < cell or (@cell == cell and @field < field)
}

// A freed cell stays in the list, so that a cell has the same id at every moment.
pub type Memory { pub readonly cells: List<Cell> = [] }
  // Every pointer leads to a cell that exists.
  claim every cell in @cells {
    every field in cell.fields {
      if field.value is :to(id) { 0 <= id < @cells.size }
    }
  }
  // What a freed record pointed to is forgotten, so nothing can be reached through it.
  claim every cell in @cells {
    if cell.is_freed {
      every field in cell.fields { field.value == :unset }
    }
  }

pub fn Cell.is_root(self) -> Bool { @kind != :record }

pub fn Cell.find_field(self, name: Str) -> Int? { @fields.find_where(field => field.name == name) }

pub fn Cell.read(self, name: Str) -> Value? {
  claim result == @fields.first_where(field => field.name == name)?.value

  @fields[try @find_field(name)].value
}

// Names a pointer as C would, such as "a->next" or "cur".
pub fn Cell.pointer_name(self, field: Int) -> Text {
  if @kind == :pointer { @name } else { "{@name}->{@fields[field].name}" }
}

pub fn Memory.new() -> Memory { Memory {} }

pub fn Memory.find(self, name: Str) -> Int? { @cells.find_where(cell => cell.name == name) }

pub fn Memory.has_slot(self, slot: Slot) -> Bool {
  claim result == (@cells.get(slot.cell) is some(cell) and cell.fields.get(slot.field) is not none)

  0 <= slot.cell < @cells.size and 0 <= slot.field < @cells[slot.cell].fields.size
}

pub fn Memory.value_at(self, slot: Slot) -> Value {
  claim @cells.get(slot.cell) is some(cell) and cell.fields.get(slot.field)?.value == some(result)

  @cells[slot.cell].fields[slot.field].value
}

pub fn Memory.is_freed(self, value: Value) -> Bool { value is :to(id) and @cells[id].is_freed }

// Adds a cell whose fields are all NULL, or else unset, and returns its id.
pub fn Memory.add(
  edit self,
  name: Str,
  kind: Kind,
  field_names: [Text],
  is_zeroed: Bool = true,
) -> Int {
  claim result == old @cells.size and @cells.size == result + 1
  claim @cells[..result] == old @cells

  value: Value = if is_zeroed { :null } else { :unset }
  fields = field_names.map(field_name => Field { name: field_name, value })
  @cells.push(Cell { name, kind, fields })
  @cells.size - 1
}

pub fn Memory.write(edit self, slot: Slot, value: Value) {
  require @has_slot(slot) and not @cells[slot.cell].is_freed
  require if value is :to(id) { 0 <= id < @cells.size } else { true }
  claim @value_at(slot) == value
  claim every other: Slot {
    if other != slot and (old self).has_slot(other) {
      @has_slot(other) and @value_at(other) == (old self).value_at(other)
    }
  }

  @cells[slot.cell].fields[slot.field].value = value
}

// Pointers to the record are left as they are, to dangle.
pub fn Memory.free(edit self, id: Int) {
  require 0 <= id < @cells.size
  claim @cells.size == old @cells.size and @cells[id].is_freed
  claim every other in 0..@cells.size { other == id or @cells[other] == (old @cells)[other] }

  fields = @cells[id].fields.map(field => Field { name: field.name, value: :unset })
  @cells[id] = Cell { ..@cells[id], fields, is_freed: true }
}

pub fn Memory.slot_name(self, slot: Slot) -> Text { @cells[slot.cell].pointer_name(slot.field) }

pub fn Memory.value_name(self, value: Value) -> Text {
  match value {
    :null => "NULL"
    :unset => "uninitialized"
    :poison(poison) => poison.spelling
    :to(id) => @cells[id].name
  }
}
