import ./helpers { chain_of }

expect walk(chain_of([1, 2, none]), :to(0), "next") == Walk { records: [0, 1, 2], stop: :null }
expect walk(chain_of([none]), :null, "next") == Walk { records: [], stop: :null }
expect walk(chain_of([1, none]), :to(0), "prev") == Walk { records: [0], stop: none }

test "a walk goes round a ring once, even one that leaves out its start" {
  expect walk(chain_of([0]), :to(0), "next") == Walk { records: [0], stop: :to(0) }
  expect walk(chain_of([1, 2, 0]), :to(1), "next") == Walk { records: [1, 2, 0], stop: :to(1) }
  expect walk(chain_of([1, 2, 1]), :to(0), "next") == Walk { records: [0, 1, 2], stop: :to(1) }
}

test "a walk stops short of a freed record" {
  var memory = chain_of([1, 2, 0])
  memory.free(1)
  expect walk(memory, :to(0), "next") == Walk { records: [0], stop: :to(1) }
}
