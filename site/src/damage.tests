import ./helpers { chain_of }

test "records that only point to each other are lost" {
  expect lost_records(chain_of([1, 0, 3, 2])) == [2, 3]
}

test "pointing at a root doesn't save a record" { expect lost_records(chain_of([none, 0])) == [1] }

test "with no roots, every record is lost" {
  var memory = Memory()
  expect lost_records(memory).is_empty()
  _ = memory.add("a", :record, [])
  expect lost_records(memory) == [0]
}

test "a freed record isn't lost, but those behind it are" {
  var memory = chain_of([1, 2, none])
  memory.free(1)
  expect lost_records(memory) == [2]
}

test "a pointer dangles even in a record that's lost" {
  var memory = chain_of([1, none, 1])
  memory.free(1)
  expect dangling_pointers(memory) == [Slot { cell: 0, field: 0 }, Slot { cell: 2, field: 0 }]
}
