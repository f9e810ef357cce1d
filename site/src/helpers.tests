import ./memory { Memory, Slot }

// Builds records named r0, r1 and so on, each with one field, `next`. Only r0 is a root.
pub fn chain_of(nexts: [Int?]) -> Memory {
  var memory = Memory()
  for id in 0..nexts.size {
    _ = memory.add("r{id}", if id == 0 { :root_record } else { :record }, ["next"])
  }

  for id, next in nexts {
    memory.write(Slot { cell: id, field: 0 }, if next is some(to) { :to(to) } else { :null })
  }

  memory
}

// Lists every pointer, as in "a->next=b p=NULL".
pub fn dump(memory: Memory) -> Text {
  var pointers = List<Text>()
  for cell, contents in memory.cells {
    for field, pointer in contents.fields {
      pointers.push("{memory.slot_name(Slot { cell, field })}={memory.value_name(pointer.value)}")
    }
  }

  pointers.join(" ")
}
