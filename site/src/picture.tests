import ./examples { Example }
import ./helpers { diagram_of }

fn part_called(title: Str, example: Example, index: Int) -> Part {
  diagram = diagram_of(example.text)
  parts = draw(diagram.figure(diagram.story.snapshots[index]))
  parts.first_where(part => part.title == title) else panic("no such part")
}

fn words(part: Part) -> List<Text> { part.labels.map(label => label.text) }

test "a box shows its name, its state and each pointer that has no arrow" {
  expect words(part_called("new, root, next = ?", :insert, 1))
    == ["new", "root", "next", "?", "prev"]
  expect words(part_called("d, lost, next = NULL", :free, 2)) == ["d", "lost", "next", "NULL"]
  expect words(part_called("b, freed", :free, 2)) == ["b", "freed", "next"]
}

test "a dangling pointer is marked by a word as well as a color" {
  expect words(part_called("a", :free, 2)) == ["a", "next", "dangling"]
  expect words(part_called("victim", :free, 2)) == ["victim", "dangling"]
  expect part_called("victim → b, dangling", :free, 2).outlines[0].stroke == :red
}

// The box of head ends at x = -108, and a's begins at -54. Their second rows are at y = 36.
test "an arrow runs from its row to the edge of its target" {
  outlines = part_called("head->next → a", :insert, 0).outlines
  expect outlines[0].path == "M-108 36L-65 36" and outlines[1].path == "M-56 36L-65 40L-65 32Z"
}
