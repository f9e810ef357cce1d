import ./examples { Example }
import ./helpers { Move, sketch_of }
import ./story { story_of }

fn corners(text: Str) -> List<Text> {
  story = story_of(text)
  floor = lay_out(story)
  var found = List<Text>()
  for id, cell in story.last().memory.cells {
    found.push("{cell.name} {floor.box(id).x},{floor.box(id).y}")
  }

  found
}

test "a paragraph of records is a centered row" {
  expect corners(Example.insert.text) == ["head -24,0", "a -6,0", "b 12,0", "new -6,12"]
}

test "roots go above, and what the steps make goes below" {
  expect corners(Example.push.text)
    == ["a -24,0", "b -6,0", "c 12,0", "top -22,-6", "item#1 -7,10", "new -4,18"]
}

test "writing more steps moves no box" (moves: List<Move>, more: List<Move>) {
  before = corners(sketch_of(moves))
  expect corners(sketch_of(moves + more))[..before.size] == before
}
