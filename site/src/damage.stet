// Finds the records that are lost and the pointers that dangle.
import ./memory { Memory, Slot }

pub spec fn points_to(memory: Memory, from: Int, to: Int) -> Bool {
  any field in memory.cells[from].fields { field.value == :to(to) }
}

pub spec data Chain { ids: List<Int> }

// A chain starts at a root, and each cell in it points to the next.
pub spec fn leads_to(memory: Memory, chain: Chain, last: Int) -> Bool {
  ids = chain.ids
  ids.size > 0
    and (every id in ids { 0 <= id < memory.cells.size })
    and memory.cells[ids[0]].kind is :root_record | :pointer
    and (every i in 1..ids.size { points_to(memory, ids[i - 1], ids[i]) })
    and ids[ids.size - 1] == last
}

pub spec fn is_reachable(memory: Memory, id: Int) -> Bool {
  any chain: Chain { leads_to(memory, chain, id) }
}

// A record that was freed has been given back, so it isn't lost.
pub spec fn is_lost(memory: Memory, id: Int) -> Bool {
  not memory.cells[id].is_freed and not is_reachable(memory, id)
}

pub spec fn is_dangling(memory: Memory, slot: Slot) -> Bool {
  memory.has_slot(slot) and memory.value_at(slot) is :to(id) and memory.cells[id].is_freed
}

pub fn lost_records(memory: Memory) -> List<Int> {
  claim terminates
  claim every id: Int {
    result.has(id) == (0 <= id < memory.cells.size and is_lost(memory, id))
  }

  is_reached = reached_cells(memory)
  var lost = List<Int>()
  for id, cell in memory.cells {
    if not is_reached[id] and not cell.is_freed { lost.push(id) }
  }

  lost
}

pub fn dangling_pointers(memory: Memory) -> List<Slot> {
  claim every slot: Slot { result.has(slot) == is_dangling(memory, slot) }

  var dangling = List<Slot>()
  for id, cell in memory.cells {
    for index, field in cell.fields {
      invariant every slot: Slot {
        dangling.has(slot) == (slot.is_before(id, index) and is_dangling(memory, slot))
      }

      if field.value is :to(target) and memory.cells[target].is_freed {
        dangling.push(Slot { cell: id, field: index })
      }
    }
  }

  dangling
}

fn reached_cells(memory: Memory) -> List<Bool> {
  claim terminates
  claim result.size == memory.cells.size
  claim every id in 0..result.size { result[id] == is_reachable(memory, id) }

  var is_reached = List.filled(memory.cells.size, false)
  var pending = roots(memory)
  prove every id in pending { is_reachable(memory, id) } by {
    prove leads_to(memory, Chain { ids: [id] }, id)
  }

  while pending.pop() is some(id) {
    decreases (is_reached.count(flag => not flag), pending.size)
    invariant every other in pending {
      0 <= other < memory.cells.size and is_reachable(memory, other)
    }

    invariant every other in 0..memory.cells.size {
      if is_reached[other] { is_reachable(memory, other) }
    }

    invariant misses_nothing(memory, is_reached, pending)

    if is_reached[id] { continue }
    is_reached[id] = true
    found = targets(memory, id)
    prove every to in found { is_reachable(memory, to) } by { reach_goes_on(memory, id, to) }
    pending.extend(found)
  }

  prove every id in 0..memory.cells.size {
    every chain: Chain {
      if leads_to(memory, chain, id) { is_reached[id] }
    }
  } by {
    chains_stay_inside(memory, is_reached, chain, id, chain.ids.size - 1)
  }

  is_reached
}

fn roots(memory: Memory) -> List<Int> {
  claim every id: Int {
    result.has(id) == (0 <= id < memory.cells.size and memory.cells[id].is_root())
  }

  var found = List<Int>()
  for id, cell in memory.cells {
    if cell.is_root() { found.push(id) }
  }

  found
}

fn targets(memory: Memory, id: Int) -> List<Int> {
  require 0 <= id < memory.cells.size
  claim every to: Int { result.has(to) == points_to(memory, id, to) }

  var found = List<Int>()
  for field in memory.cells[id].fields {
    if field.value is :to(to) { found.push(to) }
  }

  found
}

// Each root, and each target of a cell that was reached, has been reached or is waiting its turn.
spec fn misses_nothing(memory: Memory, is_reached: [Bool], pending: [Int]) -> Bool {
  every to in 0..memory.cells.size {
    is_reached[to]
      or pending.has(to)
      or (not memory.cells[to].is_root()
        and (every from in 0..memory.cells.size {
          not (is_reached[from] and points_to(memory, from, to))
        }))
  }
}

proof fn reach_goes_on(memory: Memory, from: Int, to: Int) {
  require is_reachable(memory, from) and points_to(memory, from, to) and 0 <= to < memory.cells.size
  claim is_reachable(memory, to)

  prove every chain: Chain {
    if leads_to(memory, chain, from) { is_reachable(memory, to) }
  } by {
    prove leads_to(memory, Chain { ids: chain.ids + [to] }, to)
  }
}

proof fn chains_stay_inside(memory: Memory, is_reached: [Bool], chain: Chain, last: Int, at: Int) {
  require is_reached.size == memory.cells.size and misses_nothing(memory, is_reached, [])
  require leads_to(memory, chain, last) and 0 <= at < chain.ids.size
  claim is_reached[chain.ids[at]]

  if at > 0 { chains_stay_inside(memory, is_reached, chain, last, at - 1) }
}
