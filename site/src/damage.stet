// Finds the records that are lost and the pointers that dangle.
import ./heap { Heap, Slot }

pub spec fn points_to(heap: Heap, from: Int, to: Int) -> Bool {
  any field in heap.cells[from].fields { field.value == :to(to) }
}

pub spec data Chain { ids: List<Int> }

// A chain starts at a root, and each cell in it points to the next.
pub spec fn leads_to(heap: Heap, chain: Chain, last: Int) -> Bool {
  ids = chain.ids
  ids.size > 0
    and (every id in ids { 0 <= id < heap.cells.size })
    and heap.cells[ids[0]].is_root()
    and (every i in 1..ids.size { points_to(heap, ids[i - 1], ids[i]) })
    and ids[ids.size - 1] == last
}

pub spec fn is_reachable(heap: Heap, id: Int) -> Bool {
  any chain: Chain { leads_to(heap, chain, id) }
}

// A record that was freed has been given back, so it isn't lost.
pub spec fn is_lost(heap: Heap, id: Int) -> Bool {
  not heap.cells[id].is_freed and not is_reachable(heap, id)
}

pub spec fn is_dangling(heap: Heap, slot: Slot) -> Bool {
  heap.has_slot(slot) and heap.value_at(slot) is :to(id) and heap.cells[id].is_freed
}

pub fn lost_records(heap: Heap) -> List<Int> {
  claim terminates
  claim every id: Int {
    result.has(id) == (0 <= id < heap.cells.size and is_lost(heap, id))
  }

  is_reached = reached_cells(heap)
  var lost = List<Int>()
  for id, cell in heap.cells {
    if not is_reached[id] and not cell.is_freed { lost.push(id) }
  }

  lost
}

pub fn dangling_pointers(heap: Heap) -> List<Slot> {
  claim every slot: Slot { result.has(slot) == is_dangling(heap, slot) }

  var dangling = List<Slot>()
  for id, cell in heap.cells {
    for index, field in cell.fields {
      if field.value is :to(target) and heap.cells[target].is_freed {
        dangling.push(Slot { cell: id, field: index })
      }
    }
  }

  dangling
}

fn reached_cells(heap: Heap) -> List<Bool> {
  claim terminates
  claim result.size == heap.cells.size
  claim every id in 0..result.size { result[id] == is_reachable(heap, id) }

  var is_reached = List.filled(heap.cells.size, false)
  var pending = roots(heap)
  prove every id in pending { is_reachable(heap, id) } by {
    prove leads_to(heap, Chain { ids: [id] }, id)
  }

  while pending.pop() is some(id) {
    decreases (is_reached.count(flag => not flag), pending.size)
    invariant is_reached.size == heap.cells.size
    invariant every other in pending { 0 <= other < heap.cells.size and is_reachable(heap, other) }
    invariant every other in 0..heap.cells.size {
      if is_reached[other] { is_reachable(heap, other) }
    }

    invariant misses_nothing(heap, is_reached, pending)

    if is_reached[id] { continue }
    is_reached[id] = true
    found = targets(heap, id)
    prove every to in found { is_reachable(heap, to) } by { reach_goes_on(heap, id, to) }
    pending.extend(found)
  }

  prove every id in 0..heap.cells.size {
    every chain: Chain {
      if leads_to(heap, chain, id) { is_reached[id] }
    }
  } by {
    chains_stay_inside(heap, is_reached, chain, id, chain.ids.size - 1)
  }

  is_reached
}

fn roots(heap: Heap) -> List<Int> {
  claim every id: Int {
    result.has(id) == (0 <= id < heap.cells.size and heap.cells[id].is_root())
  }

  var found = List<Int>()
  for id, cell in heap.cells {
    if cell.is_root() { found.push(id) }
  }

  found
}

fn targets(heap: Heap, id: Int) -> List<Int> {
  require 0 <= id < heap.cells.size
  claim every to: Int { result.has(to) == points_to(heap, id, to) }

  var found = List<Int>()
  for field in heap.cells[id].fields {
    if field.value is :to(to) { found.push(to) }
  }

  found
}

// Each root, and each target of a cell that was reached, has been reached or is waiting its turn.
spec fn misses_nothing(heap: Heap, is_reached: [Bool], pending: [Int]) -> Bool {
  every to in 0..heap.cells.size {
    is_reached[to]
      or pending.has(to)
      or (not heap.cells[to].is_root()
        and (every from in 0..heap.cells.size {
          not (is_reached[from] and points_to(heap, from, to))
        }))
  }
}

proof fn reach_goes_on(heap: Heap, from: Int, to: Int) {
  require is_reachable(heap, from) and points_to(heap, from, to) and 0 <= to < heap.cells.size
  claim is_reachable(heap, to)

  prove every chain: Chain {
    if leads_to(heap, chain, from) { is_reachable(heap, to) }
  } by {
    prove leads_to(heap, Chain { ids: chain.ids + [to] }, to)
  }
}

proof fn chains_stay_inside(heap: Heap, is_reached: [Bool], chain: Chain, last: Int, at: Int) {
  require is_reached.size == heap.cells.size and misses_nothing(heap, is_reached, [])
  require leads_to(heap, chain, last) and 0 <= at < chain.ids.size
  claim is_reached[chain.ids[at]]

  if at > 0 { chains_stay_inside(heap, is_reached, chain, last, at - 1) }
}
