import ./advice { advise }
import ./examples { Example }
import ./helpers { Move, Scrap, diagram_of, jumble, layers_of, lists_with, sketch_of }
import ./margin { notes }
import ./plain_text { to_plain_text }
import ./summary { summarize }

fn strip_of(text: Str, per_row: Int) -> Strip { Strip(diagram_of(text), per_row) }

fn words(layer: Layer) -> List<Text> { layer.parts[0].labels.map(label => label.text) }

test "the strip has a card and a figure for the start and for each step" {
  panels = strip_of(Example.insert.text, 3).panels
  expect panels.size == 5
  expect words(panels[0].card) == ["Start", "✓ holds"]
  expect words(panels[2].card)[..4]
    == ["Step 2", "a->next = new", "Readers can now see new.", "✗ broken"]
  expect panels[2].figure.parts.any(part => part.title == "a->next → new, just set")
  expect panels[2].figure.parts.any(part => part.title == "A reader meets head, a, new")
}

test "a card says how its step fared, and all that's wrong after it" {
  panels = strip_of(Example.free.text, 1).panels
  expect words(panels[3].card).join(" ")
    == "Step 3 a->next = victim->next It's too late to ask. ! crashes "
      + "Crash. Use after free: b has been freed. "
      + "“first reaches NULL by next” is broken. A reader goes a → b, which has been freed. "
      + "“nothing lost” is broken. No root reaches c or d. "
      + "a->next and victim point to freed memory."
  expect words(
    strip_of("{Example.blank.text.replace("expect", "//")}a->next = NULL", 1).panels[1].card
  ) == ["Step 1", "a->next = NULL", "No root reaches b."]
}

test "the cards go across and then down, and the strip is just large enough" {
  strip = strip_of(Example.insert.text, 3)
  (first, second, fourth) =
    (strip.panels[0].card.offset, strip.panels[1].card.offset, strip.panels[3].card.offset)
  expect second.y == first.y and fourth.x == first.x
  expect strip.width == first.x + 3 * (second.x - first.x)
  expect strip.height == first.y + 2 * (fourth.y - first.y)
  expect strip_of(Example.insert.text, 1000).width == first.x + 5 * (second.x - first.x)
}

test "the heading owns up to the lines that were left out" {
  expect words(strip_of(Example.free.text + "oops\nfirst = d\nfirst = c", 1).heading) == [
    "Freeing a record before unlinking it",
    "expect first reaches NULL by next",
    "expect nothing lost",
    "Left out, in whole or in part: 1 line with a mistake.",
    "Left out: 2 steps after the crash.",
  ]
}

test "the heading owns up to all that comes after line 500" {
  updates = "a->next = NULL\na->next = a"
  expect words(strip_of("\n".repeat(500) + updates, 1).heading)
    .join(" ")
    .ends_with("Left out: every line after the first 500.")
  expect not words(strip_of("\n".repeat(498) + updates, 1).heading).join(" ").contains("500")
}

test "a jumbled sketch can still be run, drawn and exported" (
  is_declared: Bool,
  scraps: List<Scrap>,
) {
  text = jumble(is_declared, scraps).join("\n")
  diagram = diagram_of(text)
  _ = (summarize(diagram.story), advise(diagram.story, text), to_plain_text(diagram))

  // The page tells notes apart by their lines, and parts by their titles.
  lines = notes(diagram.story).map(note => note.line)
  expect Set.of(lines).size == lines.size
  for layer in layers_of(Strip(diagram, 2)) {
    expect Set.of(layer.parts.map(part => part.title)).size == layer.parts.size
  }
}

test "each box is at the same spot on every card" (moves: List<Move>) {
  spots = strip_of(sketch_of(moves), 3).panels.map(panel => {
    boxes = panel.figure.parts.filter(part => part.role == :box)
    boxes.map(box => (panel.figure.offset.minus(panel.card.offset), box.outlines[0].path))
  })

  for boxes in spots {
    expect boxes.size >= 6 and boxes == spots[spots.size - 1][..boxes.size]
  }
}

// A card of 368 pixels has room for 21 letters that are 16 pixels wide, as an emoji is.
test "a caption in wide letters stays on its own card" {
  panels = strip_of("{Example.blank.text}a->next = b // {"链😀".repeat(15)}", 3).panels
  expect panels[1].card.offset.x - panels[0].card.offset.x == 368 + 16
  expect words(panels[1].card)[2..] == ["{"链😀".repeat(10)}链", "😀{"链😀".repeat(4)}", "✓ holds"]
}

test "each store of a call has a card, which gives the call, its number and the store" {
  panels =
    strip_of(lists_with(["let n = kmalloc(item)", "list_add(&n->link, &head); // Why"]), 3).panels
  expect panels.size == 6
  expect words(panels[3].card)
    == ["Step 3", "list_add(&n->link, &head);", "2 of 4: item#1->next = a", "Why", "✓ holds"]
  expect panels[3].figure.parts.any(part => part.title == "item#1->next → a, just set")
}

test "the card of an empty splice says why no arrow stands out" {
  panels = strip_of(lists_with(["list_splice_init(&done, &head);"]), 3).panels
  expect panels.size == 2 and words(panels[1].card)[2] == "done is empty, so nothing is spliced."
  expect not panels[1].figure.parts.any(part => part.title.contains("just set"))
}

test "the steps that a crash leaves out are counted in stores" {
  strip = strip_of(lists_with(["list_add(NULL, &done);", "list_del_rcu(a);", "kfree(a);"]), 1)
  expect words(strip.heading).last() == "Left out: 6 steps after the crash."
}
