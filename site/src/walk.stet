// Follows one field from record to record, as a reader of a list does.
import ./meaning { gets_to }
import ./memory { Memory, Value }

// `records` has each live record that the reader meets, once and in order. `stop` is the value that
// comes after them: NULL, a bad pointer, or a record that has been met already. It's none if the
// last record has no such field.
pub data Walk { records: List<Int>, stop: Value? }

// Where a reader who holds `value` is after one more hop, or none if she can't go on.
pub spec fn hop(memory: Memory, value: Value?, field: Str) -> Value? {
  some(:to(id)) = value else return none
  if not is_in_use(memory, id) { return none }
  memory.cells[id].read(field)
}

// This is apart from is_live, so that a slip in the code can't change what's claimed of it.
pub spec fn is_in_use(memory: Memory, id: Int) -> Bool { memory.cells.get(id)?.is_freed == false }

pub spec fn after_hops(memory: Memory, start: Value, field: Str, hops: Int) -> Value? {
  if hops <= 0 {
    start
  } else {
    hop(memory, after_hops(memory, start, field, hops - 1), field)
  }
}

fn is_live(memory: Memory, id: Int) -> Bool {
  0 <= id < memory.cells.size and not memory.cells[id].is_freed
}

pub fn walk(memory: Memory, start: Value, field: Str) -> Walk {
  // It ends on any list, however its pointers are tangled.
  claim terminates
  claim result.records.size <= memory.cells.size
  claim is_walk(memory, start, field, result.records, result.stop)

  // It doesn't give up early.
  claim if result.stop is some(:to(id)) and is_in_use(memory, id) { result.records.has(id) }

  var is_met = List.filled(memory.cells.size, false)
  var records = List<Int>()
  var next: Value? = start
  while next is some(:to(id)) and is_live(memory, id) and not is_met[id] {
    decreases is_met.count(flag => not flag)
    invariant records.size + is_met.count(flag => not flag) == memory.cells.size
    invariant every other in 0..is_met.size { is_met[other] == records.has(other) }

    // The records so far are the ones that a reader meets, and `next` is what she then holds.
    invariant is_walk(memory, start, field, records, next)

    is_met[id] = true
    records.push(id)
    next = memory.cells[id].read(field)
  }

  Walk { records, stop: next }
}

// A count of hops, with no upper limit.
pub spec data Hops { count: Int }

// Whether a reader ever holds `goal`, counting where she starts.
pub fn reaches(memory: Memory, start: Value, field: Str, goal: Value) -> Bool {
  claim terminates
  claim result == gets_to(memory, start, field, goal)

  seen = walk(memory, start, field)
  prove every hops: Hops { is_seen(seen, after_hops(memory, start, field, hops.count)) } by {
    walk_sees_everything(memory, start, field, hops.count)
  }

  (seen.stop is some(stop) and stop.matches(goal)) or (goal is :to(id) and seen.records.has(id))
}

// Whether a reader who sets off ever gets back to where she started.
pub fn comes_back(memory: Memory, start: Value, field: Str) -> Bool {
  claim terminates
  claim result == any hops: Hops {
    hops.count > 0 and after_hops(memory, start, field, hops.count) == some(start)
  }

  seen = walk(memory, start, field)
  prove every hops: Hops {
    if hops.count > 0 and after_hops(memory, start, field, hops.count) == some(start) {
      seen.records.size > 0 and seen.stop == start
    }
  } by {
    ring_stops_at_start(memory, start, field, hops.count)
  }

  seen.records.size > 0 and seen.stop == start
}

spec fn is_seen(seen: Walk, held: Value?) -> Bool {
  held is none or held == seen.stop or (held is some(:to(id)) and seen.records.has(id))
}

pub spec fn is_walk(
  memory: Memory,
  start: Value,
  field: Str,
  records: [Int],
  stop: Value?,
) -> Bool {
  stop == after_hops(memory, start, field, records.size)
    and (every i in 0..records.size {
      is_in_use(memory, records[i]) and after_hops(memory, start, field, i) == some(:to(records[i]))
    })
    and (every j in 0..records.size {
      every i in 0..j { records[i] != records[j] }
    })
}

// However long a reader goes on, she never holds a value that the walk didn't see.
pub proof fn walk_sees_everything(memory: Memory, start: Value, field: Str, hops: Int) {
  spec seen = walk(memory, start, field)
  spec held = after_hops(memory, start, field, hops)
  claim is_seen(seen, held)

  if hops > 0 {
    walk_sees_everything(memory, start, field, hops - 1)
    prove every i in 0..seen.records.size {
      if after_hops(memory, start, field, hops - 1) == some(:to(seen.records[i])) {
        held == after_hops(memory, start, field, i + 1)
      }
    }
  }
}

proof fn ring_stops_at_start(memory: Memory, start: Value, field: Str, hops: Int) {
  spec seen = walk(memory, start, field)

  require hops > 0 and after_hops(memory, start, field, hops) == some(start)

  claim seen.records.size > 0 and seen.stop == start

  walk_sees_everything(memory, start, field, hops - 1)
  prove every i in 0..seen.records.size {
    if after_hops(memory, start, field, hops - 1) == some(:to(seen.records[i])) {
      after_hops(memory, start, field, i + 1) == some(start)
    }
  }
}
