// Carries out a list call, one store at a time.
import ./calls { Call, Operand, Store }
import ./machine { Change, Crash, evaluate, field_of }
import ./meaning { has_bad_argument, has_bad_read, is_empty_splice, is_next_store, operand_value }
import ./memory { Memory, Value }
import ./syntax { Expression }

// How much of its line a step is. Stores are numbered from 1.
pub type Portion = whole | store(number: Int, count: Int, code: Text) | empty_splice(list: Text)

// What one step did, and the memory after it.
pub data Outcome {
  portion: Portion = :whole,
  change: Change = :nothing,
  crash: Text? = none,
  memory: Memory,
}

pub fn Portion.number(self) -> Int {
  if self is :store(number, _, _) { number } else { 1 }
}

pub fn Portion.stores_left(self) -> Int {
  if self is :store(number, count, _) { count - number } else { 0 }
}

// Whether these are all of a line's steps, in order. Only the last may crash or finish the line,
// and it does one or the other.
pub spec fn is_whole_line(outcomes: [Outcome]) -> Bool {
  outcomes.size > 0 and every i, outcome in outcomes {
    outcome.portion.number() == i + 1
      and (outcome.crash is not none or outcome.portion.stores_left() == 0)
        == (i == outcomes.size - 1)
  }
}

// There's an outcome for each store, as far as one that crashes.
pub fn run_call(start: Memory, call: Call) -> List<Outcome> {
  claim terminates
  claim is_whole_line(result)
  claim if is_empty_splice(start, call) {
    result is [Outcome { portion: :empty_splice(_), change: :nothing, crash: none, memory }]
      and memory == start
  } else {
    every i, outcome in result {
      outcome.portion is :store(_, count, _)
        and count == call.stores.size
        and is_next_store(start, result[..i], call, outcome)
    }
  }

  if empty_list(start, call) is some(list) {
    return [Outcome { portion: :empty_splice(start.value_name(list)), memory: start }]
  }

  var made = List<Outcome>()
  for index in 0..call.stores.size {
    made.push(next_outcome(start, made, call))
    if made[index].crash is not none { break }
  }

  made
}

// A bad read is left for the first store to crash on.
fn empty_list(start: Memory, call: Call) -> Value? {
  claim (result is not none) == is_empty_splice(start, call)

  spliced = try call.spliced
  read_arguments(start, call) catch _ { return none }
  (list, first) = (evaluate(start, spliced), fetch(start, [], :field(spliced, "next", 0))) catch _ {
    return none
  }

  if first == list { list } else { none }
}

fn next_outcome(start: Memory, made: [Outcome], call: Call) -> Outcome {
  claim is_next_store(start, made, call, result)
  claim result.portion is :store(number, count, _)
    and number == made.size + 1
    and count == call.stores.size

  store = call.stores[made.size]
  portion = Portion.store(made.size + 1, call.stores.size, code_of(start, made, store))
  make_store(start, made, call, portion) catch e {
    Outcome { portion, crash: e.message, memory: memory_at(start, made, made.size) }
  }
}

fn make_store(start: Memory, made: [Outcome], call: Call, portion: Portion) -> Outcome fails Crash {
  if made.is_empty() { read_arguments(start, call) }
  read_fields_due(start, made, call)
  store = call.stores[made.size]
  (owner, value) = (fetch(start, made, store.owner), fetch(start, made, store.value))
  var memory = copy memory_at(start, made, made.size)
  slot = field_of(memory, owner, origin(start, store.owner), store.field)
  was = memory.value_at(slot)
  memory.write(slot, value)
  Outcome { portion, change: :wrote(slot, was), memory }
}

fn read_arguments(start: Memory, call: Call) fails Crash {
  claim fails == has_bad_argument(start, call)

  for argument in call.arguments { _ = evaluate(start, argument) }
}

// A bad read crashes the next store, even if it's a later one that needs it.
fn read_fields_due(start: Memory, made: [Outcome], call: Call) fails Crash {
  claim fails == has_bad_read(start, made, call)

  for store in call.stores {
    if is_due(store.owner, made.size) { _ = fetch(start, made, store.owner) }
    if is_due(store.value, made.size) { _ = fetch(start, made, store.value) }
  }
}

fn is_due(operand: Operand, now: Int) -> Bool { operand is :field(_, _, moment) and moment == now }

// It reads memory as it was at the operand's own moment, so no later store changes the answer.
fn fetch(start: Memory, made: [Outcome], operand: Operand) -> Value fails Crash {
  claim if succeeds {
    operand_value(start, made, operand) == some(result)
  } else {
    operand_value(start, made, operand) is none
  }

  match operand {
    :argument(argument) => evaluate(start, argument)
    :field(argument, name, moment) => {
      memory = memory_at(start, made, moment)
      memory.value_at(field_of(memory, evaluate(start, argument), argument.text(), name))
    }
    :poison(poison) => :poison(poison)
  }
}

fn memory_at(start: Memory, made: [Outcome], moment: Int) -> read Memory {
  if moment == 0 { start } else { made[moment - 1].memory }
}

// A store as it would be written with the records' own names. A pointer that it can't read or
// follow is given by where it comes from.
fn code_of(start: Memory, made: [Outcome], store: Store) -> Text {
  owner = match some(fetch(start, made, store.owner)) catch _ { none } {
    some(:to(id)) => start.cells[id].name
    else => origin(start, store.owner)
  }

  value = match some(fetch(start, made, store.value)) catch _ { none } {
    some(:to(id)) => start.cells[id].name
    some(constant) => Expression.constant(constant).text()
    none => origin(start, store.value)
  }

  "{owner}->{store.field} = {value}"
}

fn origin(start: Memory, operand: Operand) -> Text {
  match operand {
    :argument(argument) => argument.text()
    :field(argument, name, _) => match some(evaluate(start, argument)) catch _ { none } {
      some(:to(id)) => "{start.cells[id].name}->{name}"
      else => "{argument.text()}->{name}"
    }
    :poison(poison) => poison.spelling
  }
}
