import ./heap { Heap, Slot }

// Builds records named r0, r1 and so on, each with one field, `next`. Only r0 is a root.
pub fn chain_of(nexts: [Int?]) -> Heap {
  var heap = Heap()
  for id in 0..nexts.size {
    _ = heap.add("r{id}", if id == 0 { :root_record } else { :record }, ["next"])
  }

  for id, next in nexts {
    heap.write(Slot { cell: id, field: 0 }, if next is some(to) { :to(to) } else { :null })
  }

  heap
}
