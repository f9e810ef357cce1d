// What a line of a sketch means. None of this runs: it's what the code is proved against.
import ./calls { Call, Operand }
import ./damage { is_dangling, is_lost }
import ./machine { Change }
import ./memory { Memory, Slot, Value }
import ./stores { Outcome }
import ./syntax { Expression, Path, Rule, Source, Update }
import ./walk { Hops, after_hops, hop, is_in_use }

// What an expression comes to, or none if it names nothing or follows a bad pointer.
pub spec fn value_of(memory: Memory, expression: Expression) -> Value? {
  match expression {
    :constant(value) => value
    :path(path) => value_along(memory, path.name, path.fields)
  }
}

pub spec fn value_along(memory: Memory, name: Str, fields: [Text]) -> Value? {
  if fields.last() is some(field) {
    return hop(memory, value_along(memory, name, fields[..fields.size - 1]), field)
  }

  id = try memory.cells.find_where(cell => cell.name == name)
  if memory.cells[id].kind == :pointer {
    memory.cells[id].fields.first()?.value
  } else {
    Value.to(id)
  }
}

pub proof fn bad_pointer_leads_nowhere(memory: Memory, name: Str, fields: [Text], count: Int) {
  require 0 <= count <= fields.size
  claim if value_along(memory, name, fields[..count]) is none {
    value_along(memory, name, fields) is none
  }

  if count < fields.size {
    bad_pointer_leads_nowhere(memory, name, fields[..fields.size - 1], count)
  }
}

// Whether `slot` is the pointer that `target` names.
spec fn is_named_by(memory: Memory, target: Path, slot: Slot) -> Bool {
  if not memory.has_slot(slot) { return false }
  field =
    target.fields.last() else return memory.cells[slot.cell].name == target.name and slot.field == 0

  value_along(memory, target.name, target.fields[..target.fields.size - 1]) == some(:to(slot.cell))
    and not memory.cells[slot.cell].is_freed
    and memory.cells[slot.cell].fields[slot.field].name == field
}

// Whether `value` is what `source` gives. An allocation gives a new record, which is no root.
spec fn comes_from(before: Memory, after: Memory, source: Source, value: Value) -> Bool {
  match source {
    :value(expression) => value_of(before, expression) == some(value)
    :allocation(_, _) =>
      value == :to(before.cells.size) and after.cells.get(before.cells.size)?.kind == :record
  }
}

// Whether an update has done what it says, and `change` reports that.
pub spec fn is_done(before: Memory, update: Update, after: Memory, change: Change) -> Bool {
  after.cells.size == before.cells.size + new_cells(update) and match update {
    :assign(target, source) => change is :wrote(slot, was)
      and before.has_slot(slot)
      and after.has_slot(slot)
      and is_named_by(before, target, slot)
      and was == some(before.value_at(slot))
      and comes_from(before, after, source, after.value_at(slot))
    :declare(name, source) => change is :wrote(slot, none)
      and slot.cell >= before.cells.size
      and after.has_slot(slot)
      and after.cells[slot.cell].name == name
      and after.cells[slot.cell].kind == :pointer
      and comes_from(before, after, source, after.value_at(slot))
    :free(expression) => match value_of(before, expression) {
      some(:null) => change == :nothing
      some(:to(id)) => change == :freed(id) and is_in_use(before, id) and not is_in_use(after, id)
      else => false
    }
  }
}

spec fn new_cells(update: Update) -> Int {
  match update {
    :declare(_, :allocation(_, _)) => 2
    :declare(_, _) | :assign(_, :allocation(_, _)) => 1
    else => 0
  }
}

// Whether each cell is as it was, but for the pointer or the record that `change` reports.
pub spec fn is_otherwise_unchanged(before: Memory, after: Memory, change: Change) -> Bool {
  after.cells.size >= before.cells.size and every id, was in before.cells {
    now = after.cells[id]
    now.name == was.name
      and now.kind == was.kind
      and (change == :freed(id)
        or (now.is_freed == was.is_freed
          and now.fields.size == was.fields.size
          and every field, held in was.fields {
            now.fields[field] == held
              or (change is :wrote(slot, _) and slot == Slot { cell: id, field })
          }))
  }
}

// An update crashes if it follows a bad pointer, on either side, or frees one.
pub spec fn is_crash(memory: Memory, update: Update) -> Bool {
  match update {
    :assign(target, source) =>
      value_along(memory, target.name, target.fields) is none or is_bad(memory, source)
    :declare(_, source) => is_bad(memory, source)
    :free(expression) => match value_of(memory, expression) {
      some(:null) => false
      some(:to(id)) => not is_in_use(memory, id)
      else => true
    }
  }
}

spec fn is_bad(memory: Memory, source: Source) -> Bool {
  source is :value(expression) and value_of(memory, expression) is none
}

// In each of these, `start` is the memory before a call, and `made` are its stores so far.
spec fn memory_after(start: Memory, made: [Outcome], count: Int) -> Memory? {
  if count == 0 { start } else { made.get(count - 1)?.memory }
}

// An argument is read before the first store, whenever it's used.
pub spec fn operand_value(start: Memory, made: [Outcome], operand: Operand) -> Value? {
  match operand {
    :argument(argument) => value_of(start, argument)
    :field(argument, name, moment) =>
      hop(try memory_after(start, made, moment), value_of(start, argument), name)
    :poison(poison) => Value.poison(poison)
  }
}

pub spec fn has_bad_argument(start: Memory, call: Call) -> Bool {
  any argument in call.arguments { value_of(start, argument) is none }
}

// Whether a field that's read just before the next store can't be, whichever store it's for.
pub spec fn has_bad_read(start: Memory, made: [Outcome], call: Call) -> Bool {
  any store in call.stores {
    is_bad_now(start, made, store.owner) or is_bad_now(start, made, store.value)
  }
}

spec fn is_bad_now(start: Memory, made: [Outcome], operand: Operand) -> Bool {
  operand is :field(_, _, moment)
    and moment == made.size
    and operand_value(start, made, operand) is none
}

// Whether `after` is what the call's next store leaves. It crashes after a bad read, or if it
// follows a bad pointer. Otherwise it sets its own pointer, and no other.
pub spec fn is_next_store(start: Memory, made: [Outcome], call: Call, after: Outcome) -> Bool {
  store = call.stores.get(made.size) else return false
  before = memory_after(start, made, made.size) else return false
  (owner, value) =
    (operand_value(start, made, store.owner), operand_value(start, made, store.value))
  crashes = (made.is_empty() and has_bad_argument(start, call))
    or has_bad_read(start, made, call)
    or hop(before, owner, store.field) is none
    or value is none
  if crashes { return after.crash is not none and after.memory == before }
  after.crash is none
    and after.change is :wrote(slot, was)
    and before.has_slot(slot)
    and after.memory.has_slot(slot)
    and owner == some(:to(slot.cell))
    and before.cells[slot.cell].fields[slot.field].name == store.field
    and was == some(before.value_at(slot))
    and value == some(after.memory.value_at(slot))
    and after.memory.cells.size == before.cells.size
    and is_otherwise_unchanged(before, after.memory, after.change)
}

pub spec fn is_empty_splice(start: Memory, call: Call) -> Bool {
  call.spliced is some(spliced)
    and not has_bad_argument(start, call)
    and value_of(start, spliced) is some(list)
    and hop(start, list, "next") == some(list)
}

// Whether an expectation is true. One that follows a bad pointer to find its start or its goal
// isn't, and nor is one that compares an uninitialized pointer.
pub spec fn is_met(memory: Memory, rule: Rule) -> Bool {
  if compares_uninitialized(memory, rule) { return false }
  match rule {
    :loops(from, field) =>
      value_of(memory, :path(from)) is some(start) and is_ring(memory, start, field)
    :reaches(from, field, goal) => value_of(memory, :path(from)) is some(start)
      and value_of(memory, goal) is some(target)
      and (every id, cell in memory.cells { not (cell.is_freed and target == :to(id)) })
      and gets_to(memory, start, field, target)
    :visits(from, field, names) =>
      value_of(memory, :path(from)) is some(start) and meets_just(memory, start, field, names)
    :mirrors(from, field, back) =>
      value_of(memory, :path(from)) is some(start) and is_mirrored(memory, start, field, back)
    :compares(left, right, is_equal) => value_of(memory, :path(left)) is some(value)
      and value_of(memory, right) is some(other)
      and are_equal(value, other) == is_equal
    :nothing_lost => every id in 0..memory.cells.size { not is_lost(memory, id) }
    :nothing_dangling => every slot: Slot { not is_dangling(memory, slot) }
  }
}

// Any two poisons are equal, except the kernel's first and second.
pub spec fn are_equal(a: Value, b: Value) -> Bool {
  match (a, b) {
    (:poison(:first), :poison(:second)) | (:poison(:second), :poison(:first)) => false
    (:poison(_), :poison(_)) => true
    else => a == b
  }
}

// Whether either side of a comparison is uninitialized. A `?` on the right asks about just that.
pub spec fn compares_uninitialized(memory: Memory, rule: Rule) -> Bool {
  rule is :reaches(left, _, right) | :compares(left, right, _)
    and right != :constant(:unset)
    and (value_of(memory, :path(left)) == some(:unset) or value_of(memory, right) == some(:unset))
}

pub spec fn gets_to(memory: Memory, start: Value, field: Str, goal: Value) -> Bool {
  any hops: Hops {
    after_hops(memory, start, field, hops.count) is some(held) and are_equal(held, goal)
  }
}

pub spec fn is_ring(memory: Memory, start: Value, field: Str) -> Bool {
  any hops: Hops {
    hops.count > 0 and after_hops(memory, start, field, hops.count) == some(start)
  }
}

// A reader meets each of these records in turn, none of them twice, and then NULL or her start.
pub spec fn meets_just(memory: Memory, start: Value, field: Str, names: [Text]) -> Bool {
  end = after_hops(memory, start, field, names.size)
  (end == some(:null) or (end == some(start) and names.size > 0)) and every i, name in names {
    held = after_hops(memory, start, field, i)
    held is some(:to(_))
      and held == value_along(memory, name, [])
      and every earlier in 0..i { after_hops(memory, start, field, earlier) != held }
  }
}

// The list is sound, and wherever `field` takes a reader, `back` leads to where she was.
pub spec fn is_mirrored(memory: Memory, start: Value, field: Str, back: Str) -> Bool {
  (gets_to(memory, start, field, :null) or is_ring(memory, start, field)) and every hops: Hops {
    leads_back(memory, after_hops(memory, start, field, hops.count), field, back)
  }
}

pub spec fn leads_back(memory: Memory, here: Value?, field: Str, back: Str) -> Bool {
  next = hop(memory, here, field)
  next is not some(:to(_)) or hop(memory, next, back) == here
}

// An expectation waits until each of its names has been declared.
pub spec fn is_waiting(memory: Memory, rule: Rule) -> Bool {
  match rule {
    :loops(from, _) | :mirrors(from, _, _) => lacks(memory, from.name)
    :reaches(from, _, other) | :compares(from, other, _) =>
      lacks(memory, from.name) or (other is :path(path) and lacks(memory, path.name))
    :visits(from, _, names) => lacks(memory, from.name) or any name in names { lacks(memory, name) }
    :nothing_lost | :nothing_dangling => false
  }
}

spec fn lacks(memory: Memory, name: Str) -> Bool {
  every cell in memory.cells { cell.name != name }
}
