import ./examples { Example }
import ./helpers { Move, sketch_of }
import ./layout { lay_out }
import ./sketch { read_sketch }
import ./story { tell }

test "neighbors in a list are joined by straight arrows" {
  story = tell(read_sketch(Example.insert.text))
  paths = wire(story, lay_out(story))
  head_next = paths[Link { slot: Slot { cell: 0, field: 0 }, target: 1 }]
  a_prev = paths[Link { slot: Slot { cell: 1, field: 1 }, target: 0 }]
  expect head_next == List.filled_by(7, i => Point { x: -12 + i, y: 3 })
  expect a_prev == List.filled_by(7, i => Point { x: -6 - i, y: 5 })
}

test "an arrow runs from its own row to its target's edge, through no box" (moves: List<Move>) {
  story = tell(read_sketch(sketch_of(moves)))
  floor = lay_out(story)
  for link, path in wire(story, floor) {
    source = floor.box(link.slot.cell)
    expect source.has(path[0]) and floor.box(link.target).has(path[path.size - 1])
    if story.last().memory.cells[link.slot.cell].kind != :pointer {
      expect path[0].y == source.y + 3 + 2 * link.slot.field
    }

    for i in 1..path.size {
      expect (path[i].x - path[i - 1].x).abs() + (path[i].y - path[i - 1].y).abs() == 1
      expect i == path.size - 1 or not floor.boxes.any((_, box) => box.has(path[i]))
    }
  }
}

test "in the examples, no two arrows of a figure run along each other" {
  for example in Example.all {
    story = tell(read_sketch(example.text))
    paths = wire(story, lay_out(story))
    for snapshot in story.snapshots {
      var used = Set<(Int, Int)>()
      for link in links_of(snapshot.memory) {
        path = paths[link]
        for i in 1..path.size {
          // A segment is known by its midpoint, doubled.
          midpoint = (path[i].x + path[i - 1].x, path[i].y + path[i - 1].y)
          expect not used.has(midpoint)
          used.add(midpoint)
        }
      }
    }
  }
}
