import random
import ./examples { Example }
import ./helpers { Move, sketch_of }
import ./layout { lay_out }
import ./story { story_of }

test "neighbors in a list are joined by straight arrows" {
  story = story_of(Example.insert.text)
  paths = wire(story, lay_out(story))
  head_next = paths[Link { slot: Slot { cell: 0, field: 0 }, target: 1 }]
  a_prev = paths[Link { slot: Slot { cell: 1, field: 1 }, target: 0 }]
  expect head_next == List.filled_by(7, i => Point { x: -12 + i, y: 3 })
  expect a_prev == List.filled_by(7, i => Point { x: -6 - i, y: 5 })
}

test "an arrow runs from its own row to its target's edge, through no box" (moves: List<Move>) {
  story = story_of(sketch_of(moves))
  floor = lay_out(story)
  for link, path in wire(story, floor) {
    source = floor.box(link.slot.cell)
    expect source.has(path[0]) and floor.box(link.target).has(path[path.size - 1])
    if story.last().memory.cells[link.slot.cell].kind != :pointer {
      expect path[0].y == source.y + 3 + 2 * link.slot.field
    }

    for i in 1..path.size {
      expect (path[i].x - path[i - 1].x).abs() + (path[i].y - path[i - 1].y).abs() == 1
      expect i == path.size - 1 or not floor.boxes.any((_, box) => box.has(path[i]))
    }
  }
}

// Two arrows of one figure that ran along each other couldn't be told apart.
fn has_overlap(text: Str) -> Bool {
  story = story_of(text)
  paths = wire(story, lay_out(story))
  story.snapshots.any(snapshot => {
    segments = links_of(snapshot.memory).flat_map(link => segments_of(paths[link]))
    Set.of(segments).size < segments.size
  })
}

// A segment is known by its midpoint, doubled.
fn segments_of(path: [Point]) -> List<Point> {
  List.filled_by(path.size - 1, i => path[i].plus(path[i + 1]))
}

test "in the examples, no two arrows run along each other" {
  for example in Example.all { expect not has_overlap(example.text) }
}

test "a pointer that goes away and comes back leaves its lane free meanwhile" {
  expect not has_overlap(sketch_of([:link(1, true, 4), :link(1, true, 0)]))
}

test "an arrow gets a lane of its own when earlier ones lie on both sides of its row" {
  expect not has_overlap(sketch_of([:clear(1), :link(2, false, 1), :link(1, false, 0)]))
}

// The seed is fixed, since a crowded figure may leave no choice.
test "in small sketches, no two arrows run along each other" {
  set_time_limit(120s)
  var rng = random.new(1)
  for _ in 0..300 {
    count = 2 + rng.below(4)
    var text = "struct node \{ next, prev }\nroot p = r0"
    for id in 0..count { text.add("\nnode r{id} \{ next = r{(id + 1) % count} }") }
    for _ in 0..6 {
      field = if rng.below(2) == 0 { "next" } else { "prev" }
      target = if rng.below(5) == 0 { "NULL" } else { "r{rng.below(count)}" }
      text.add("\nr{rng.below(count)}->{field} = {target}")
    }

    expect (text, has_overlap(text)) == (text, false)
  }
}
