import ./examples { Example }
import ./helpers { diagram_of, lists_with }
import ./sketch { read_sketch }

fn figure_at(text: Str, index: Int) -> Figure {
  diagram = diagram_of(text)
  diagram.figure(diagram.story.snapshots[index])
}

fn moved(figure: Figure) -> List<Text> {
  figure.arrows.filter(arrow => arrow.has_moved).map(arrow => figure.name_of(arrow))
}

test "the arrow that moved stands out, and leaves a ghost" {
  expect moved(figure_at(Example.insert.text, 0)).is_empty()
  figure = figure_at(Example.insert.text, 2)
  expect moved(figure) == ["a->next → new"]
  expect figure.ghost is some(ghost) and figure.name_of(ghost) == "a->next → b"
}

test "an arrow that's written with its own value leaves no ghost" {
  figure = figure_at("{Example.blank.text}a->next = b", 1)
  expect moved(figure) == ["a->next → b"] and figure.ghost is none
}

test "a free leaves a freed box, lost boxes and dangling arrows" {
  figure = figure_at(Example.free.text, 2)
  expect figure.boxes.map(box => box.condition) == [:sound, :freed, :lost, :lost, :sound, :sound]
  dangling = figure.arrows.filter(arrow => arrow.is_dangling)
  expect dangling.map(arrow => figure.name_of(arrow)) == ["a->next → b", "victim → b"]
}

test "all that differs from an earlier memory stands out, with an arrow or without" {
  text = lists_with(["list_del(&b->link);"])
  start = read_sketch(text).start
  figure = figure_at(text, 4).since(start)
  expect figure.written.map(slot => start.slot_name(slot))
    == ["a->next", "b->next", "b->prev", "c->prev"]
  expect moved(figure) == ["a->next → c", "c->prev → a"] and figure.ghost is none
}

test "a pointer that has been set back doesn't differ, and a new one does" {
  text = lists_with(["a->next = c", "a->next = b", "let p = a"])
  start = read_sketch(text).start
  expect figure_at(text, 2).since(start).written.is_empty()
  expect moved(figure_at(text, 3).since(start)) == ["p → a"]
}
