import ./helpers { Move, sketch_of }
import ./sketch { read_sketch }
import ./story { tell }

fn text_of(sketch: Str) -> Text { to_plain_text(Diagram(tell(read_sketch(sketch)))) }

test "the figures are drawn in ASCII, with the step and what's wrong" {
  sketch = `
    // Oops
    struct node { next }
    node a, b, c
    root p = a
    expect p reaches NULL
    a->next = b
    free(b) // Too soon.
    `
  expect text_of(sketch).cut_text("Step 1").1 == `
    : a->next = b [holds]

        .-------.
        | p     |
        '---o---'
            |
            |
            v
      +-----------+     +-----------+     +-----------+
      | a         |     | b         |     | c    LOST |
      +-----------+     +-----------+     +-----------+
      | next      o====>| next NULL |     | next NULL |
      +-----------+     +-----------+     +-----------+

    No root reaches c.

    Step 2: free(b) [broken]
    Too soon.

        .-------.
        | p     |
        '---o---'
            |
            |
            v
      +-----------+     +-----------+     +-----------+
      | a         |     | b   FREED |     | c    LOST |
      +-----------+     +-----------+     +-----------+
      | next   !! o---->| next      |     | next NULL |
      +-----------+     +-----------+     +-----------+

    "p reaches NULL" is broken. A reader goes a -> b, which has been freed.
    No root reaches c.
    a->next points to freed memory.

    `
}

test "any sketch comes out as ASCII" (moves: List<Move>) {
  expect text_of(sketch_of(moves)).bytes.all(byte => byte < 128)
}
