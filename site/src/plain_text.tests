import ./examples { Example }
import ./grid { Point }
import ./helpers { Move, diagram_of, lists_with, sketch_of, text_of }
import ./memory { Slot }
import ./model { damaging, marks_by_hand }
import ./text_reader { figures_in }
import ./wiring { Link }

test "the figures are drawn in ASCII, with the step and what's wrong" {
  sketch = `
    // Oops
    struct node { next }
    node a, b, c
    root p = a
    expect p reaches NULL
    a->next = b
    free(b) // Too soon.
    `
  expect text_of(sketch).cut_text("Step 1").1 == `
    : a->next = b [holds]

        .-------.
        | p     |
        '---o---'
            |
            |
            v
      +-----------+     +-----------+     +-----------+
      | a         |     | b         |     | c    LOST |
      +-----------+     +-----------+     +-----------+
      | next      o====>| next NULL |     | next NULL |
      +-----------+     +-----------+     +-----------+

    No root reaches c.

    Step 2: free(b) [broken]
    Too soon.

        .-------.
        | p     |
        '---o---'
            |
            |
            v
      +-----------+     +-----------+     +-----------+
      | a         |     | b   FREED |     | c    LOST |
      +-----------+     +-----------+     +-----------+
      | next   !! o---->| next      |     | next NULL |
      +-----------+     +-----------+     +-----------+

    "p reaches NULL" is broken. A reader goes a -> b, which has been freed.
    No root reaches c.
    a->next points to freed memory.

    `
}

test "any sketch comes out as ASCII" (moves: List<Move>) {
  expect text_of(sketch_of(moves)).bytes.all(byte => byte < 128)
}

test "every mark is in the plain text, at its own box and step" (moves: List<Move>) {
  for steps in [moves, damaging + moves] {
    figures = figures_in(text_of(sketch_of(steps)))
    expect figures.map(figure => figure.marks()) == marks_by_hand(steps)
  }
}

test "the longest names leave room for the marks" {
  (record, field, pointer) = ("r".repeat(24), "f".repeat(24), "p".repeat(24))
  text = text_of("""
    struct node \{ {field} }
    node {record} \{ {field} = {record} }, a \{ {field} = {record} }
    root {pointer} = {record}
    free({record})
    """)
  after = text.cut_text("Step 1").1 else ""
  expect after.contains("|{record}  FREED|") and after.contains("{field}   !! |")
  expect after.count("!!") == 2 and after.count("LOST") == 1
}

test "the text says which step crashes, and what was left out" {
  text = text_of(Example.free.text + "oops\nfirst = d")
  expect text.contains("Step 3: a->next = victim->next [crashes]\n")
  expect text.contains(
    "Left out, in whole or in part: 1 line with a mistake.\nLeft out: 1 step after the crash.\n"
  )
}

test "every arrow runs unbroken to a head that points at its target" (moves: List<Move>) {
  diagram = diagram_of(sketch_of(moves))
  for snapshot in diagram.story.snapshots {
    figure = diagram.figure(snapshot)
    rows = draw_in_text(figure, diagram.frame)
    heights = figure.boxes.map(box => box.rect.y)
      + figure.arrows.flat_map(arrow => arrow.path.map(point => point.y))
    top = heights.min() else panic("there are boxes")
    for arrow in figure.arrows {
      drawn = arrow.path.map(point => rows[point.y - top][point.x - diagram.frame.x])
      (head, tip) = (arrow.path[drawn.size - 2], arrow.path[drawn.size - 1])
      symbol = if tip.x > head.x {
        ">"
      } else if tip.x < head.x {
        "<"
      } else if tip.y > head.y {
        "v"
      } else {
        "^"
      }

      expect drawn[0] == 'o' and not drawn.has(' ') and drawn[drawn.size - 2] == symbol[0]
    }
  }
}

test "an arrow keeps its head where another one leaves its target" {
  // Only a crowded figure has such arrows, so these two are laid by hand.
  var diagram = diagram_of(sketch_of([:link(1, false, 0)]))
  for (cell, target, points) in [
    (0, 1, [(-12, 3), (-11, 3), (-10, 3), (-9, 3), (-8, 3), (-7, 3), (-6, 3)]),
    (1, 0, [(-6, 3), (-7, 3), (-8, 3), (-8, 2), (-9, 2), (-10, 2), (-11, 2), (-12, 2)]),
  ] {
    diagram.paths[Link { slot: Slot { cell, field: 0 }, target }] =
      points.map(((x, y)) => Point { x, y })
  }

  expect to_plain_text(diagram).contains("| next      o---#>o next      |")
}

test "each store of a call has a figure, under the call and the store" {
  text = text_of(lists_with(["let n = kmalloc(item)", "list_add(&n->link, &head);"]))
  expect text.count("| head ") == 6
  expect text.contains("\nStep 3: list_add(&n->link, &head); [holds]\n2 of 4: item#1->next = a\n")
}
