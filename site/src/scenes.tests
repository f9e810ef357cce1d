import ./arrow_model { owed_by }
import ./call_model { Deed, Deeds, Recipe, figures_by_hand, with_calls }
import ./examples { Example }
import ./findings { findings }
import ./helpers { diagram_of, in_ascii, lists_with, text_of }
import ./margin { notes }
import ./plain_text { to_plain_text }
import ./story { Story }
import ./strip { Strip }
import ./svg { to_svg }
import ./text_reader { TextFigure, figures_in }

// What a reader sees of one figure. `lit_rows` counts the fields that have a blue background.
data Card { words: Text, boxes: List<Text>, moved: List<Text>, lit_rows: Int, has_ghost: Bool }

fn cards_of(text: Str, detail: Detail = :one_per_line) -> List<Card> {
  Strip(diagram_of(text), 3, detail).panels.map(panel => {
    parts = panel.figure.parts
    Card {
      words: panel.card.parts[0].labels.map(label => label.text).join(" "),
      boxes: parts.filter(part => part.role == :box).map(part => part.title),
      moved: parts
        .filter(part => part.role == :moved)
        .map(part => Text(part.title.trim_suffix(", just set"))),
      lit_rows: parts.sum(part => part.outlines.count(outline => outline.fill == :pale_blue)),
      has_ghost: parts.any(part => part.role == :ghost),
    }
  })
}

fn text_figures_of(sketch: Str, detail: Detail = :one_per_line) -> List<TextFigure> {
  figures_in(text_of(sketch, detail))
}

// An arrow leaves its field at an o, to the left or to the right.
fn count_thick_arrows(text: Str) -> Int { text.count("o=") + text.count("=o") }

test "a call has one figure, in which all that it changed stands out" {
  sketch = lists_with(["let n = kmalloc(item)", "list_add(&n->link, &head);"])
  [start, allocated, added] = cards_of(sketch) else panic("three figures")
  expect start.words == "Start ✓ holds"
  expect allocated.words == "Step 1 let n = kmalloc(item) ✓ holds"
  expect added.words == "Steps 2 to 5 list_add(&n->link, &head); ✓ holds"
  expect added.moved
    == ["head->next → item#1", "a->prev → item#1", "item#1->next → a", "item#1->prev → head"]
  expect added.lit_rows == 4 and not added.has_ghost
  expect text_figures_of(sketch).map(figure => figure.caption[0]) == [
    "Start [holds]",
    "Step 1: let n = kmalloc(item) [holds]",
    "Steps 2 to 5: list_add(&n->link, &head); [holds]",
  ]
  expect not text_of(sketch, :one_per_line).contains("4 of 4")

  stores = cards_of(sketch, :every_store)
  expect stores.size == 6 and stores[5].has_ghost and stores[5].words.contains("4 of 4")
}

test "a call's figure has its caption and its marks, and a poisoned field stands out too" {
  sketch = lists_with(["list_del(&b->link); // Unlink b.", "kfree(b);"])
  [_, unlinked, freed] = cards_of(sketch) else panic("three figures")
  expect unlinked.words == "Steps 1 to 4 list_del(&b->link); Unlink b. ✓ holds No root reaches b."
  expect unlinked.moved == ["a->next → c", "c->prev → a"] and unlinked.lit_rows == 4
  expect unlinked.boxes.has("b, lost, next = POISON, prev = POISON")
  expect freed.words == "Step 5 kfree(b); ✓ holds"
  expect freed.boxes.has("b, freed") and freed.moved.is_empty() and freed.lit_rows == 0
  expect text_of(sketch, :one_per_line)
    .contains("\nSteps 1 to 4: list_del(&b->link); [holds]\nUnlink b.\n")
}

test "a pointer that a call sets back doesn't stand out" {
  rotation = lists_with(["list_move_tail(head.next, &head);"])
  [_, rotated] = cards_of(rotation) else panic("two figures")
  expect rotated.words == "Steps 1 to 6 list_move_tail(head.next, &head); ✓ holds"
  expect rotated.moved == [
    "head->next → b", "head->prev → a", "a->next → head", "a->prev → c", "b->prev → head",
    "c->next → a",
  ]

  round_trip = lists_with(["list_move(&a.link, &head);"])
  [_, unchanged] = cards_of(round_trip) else panic("two figures")
  expect unchanged.words == "Steps 1 to 6 list_move(&a.link, &head); ✓ holds"
  expect unchanged.moved.is_empty() and unchanged.lit_rows == 0

  expect count_thick_arrows(text_of(rotation, :one_per_line)) == 6
    and count_thick_arrows(text_of(round_trip, :one_per_line)) == 0
}

test "an empty splice is one step, which says why nothing happened" {
  sketch = lists_with(["list_splice_init(&done, &head);"])
  [_, spliced] = cards_of(sketch) else panic("two figures")
  reason = "done is empty, so nothing is spliced."
  expect spliced.words == "Step 1 list_splice_init(&done, &head); {reason} ✓ holds"
  expect spliced.moved.is_empty() and text_of(sketch, :one_per_line).contains(reason)
}

test "a call that crashes gives the store, and shows what its earlier ones changed" {
  sketch = lists_with([
    "list_del(&a->link);",
    "kfree(a);",
    "list_add(&a->link, &done);",
    "INIT_LIST_HEAD(&done);",
  ])

  [_, _, _, crashed] = cards_of(sketch) else panic("four figures")
  expect crashed.words.starts_with(
    "Steps 6 to 7 list_add(&a->link, &done); 2 of 4: a->next = done ! crashes Crash. Use after free"
  )
  expect crashed.moved == ["done->prev → a, dangling"] and crashed.lit_rows == 1
  expect text_figures_of(sketch).map(figure => Text(figure.caption[0].cut(':').0))
    == ["Start [holds]", "Steps 1 to 4", "Step 5", "Steps 6 to 7"]
  expect text_of(sketch, :one_per_line).contains("[crashes]\n2 of 4: a->next = done\n")

  left_out = "Left out: 4 steps after the crash."
  expect Strip(diagram_of(sketch), 3, :one_per_line).heading.parts[0].labels.last()?.text
    == left_out
  expect text_of(sketch, :one_per_line).contains(left_out)
}

test "a call that crashes at its first store is one step, and changes nothing" {
  [_, _, crashed] = cards_of(lists_with(["a->next = c", "list_del(NULL);"])) else panic("three")
  expect crashed.words.starts_with("Step 2 list_del(NULL); 1 of 4: ")
  expect crashed.moved.is_empty() and crashed.lit_rows == 0
}

test "a call that leaves an expectation broken says why, and shows the reader's way" {
  sketch = lists_with(["root reader = b", "expect reader reaches head", "list_del(&b->link);"])
  [start, unlinked] = cards_of(sketch) else panic("two figures")
  expect start.words == "Start ✓ holds"
  expect unlinked.words
    == "Steps 1 to 4 list_del(&b->link); ✗ broken "
      + "“reader reaches head” is broken. A reader goes b → LIST_POISON1."
  expect to_svg(Strip(diagram_of(sketch), 3, :one_per_line)).contains("<title>A reader meets b<")
}

test "a call that breaks an expectation and mends it is broken, and says at which store" {
  sketch = lists_with(["list_splice_init(&head, &done);"])
  [_, spliced] = cards_of(sketch) else panic("two figures")
  expect spliced.words
    == "Steps 1 to 6 list_splice_init(&head, &done); ✗ broken “head loops by next” is broken "
      + "at store 3 of 6 (c->next = done), and mended later in this line."
  expect text_figures_of(sketch)[1].caption[0]
    == "Steps 1 to 6: list_splice_init(&head, &done); [broken]"
  expect text_of(sketch, :one_per_line).ends_with(
    "\n\n\"head loops by next\" is broken at store 3 of 6 (c->next = done), and\nmended later in this line.\n"
  )

  // Nobody sees inside a call that's made under a lock.
  locked = sketch.replace("by next", "by next between lines")
  [_, unseen] = cards_of(locked) else panic("two figures")
  expect unseen == Card { ..spliced, words: "Steps 1 to 6 list_splice_init(&head, &done); ✓ holds" }
  expect text_of(locked, :one_per_line).count("[holds]") == 2
    and not text_of(locked, :one_per_line).contains("broken")
}

test "a call's figure names just the expectations that were broken partway" {
  sketch = lists_with([
    "expect prev mirrors next from head",
    "let n = kmalloc(item)",
    "list_add(&n->link, &head);",
  ])

  expect cards_of(sketch).map(card => card.words) == [
    "Start ✓ holds",
    "Step 1 let n = kmalloc(item) ✓ holds",
    "Steps 2 to 5 list_add(&n->link, &head); ✗ broken “prev mirrors next from head” is broken "
      + "at store 1 of 4 (a->prev = item#1), and mended later in this line.",
  ]

  stores = cards_of(sketch, :every_store)
  expect stores.map(card => card.words.contains("✗ broken"))
    == [false, false, true, true, true, false]
  expect stores[5].words.ends_with("✓ holds")
}

test "a line that isn't a call keeps its ghost, and stands out even if it changes nothing" {
  sketch = lists_with(["list_del(&b->link);", "a->next = head", "a->next = head"])
  lines = cards_of(sketch)[2..]
  expect lines == cards_of(sketch, :every_store)[5..]
  expect lines[0].has_ghost and lines[1].moved == ["a->next → head"]
}

test "a sketch with no calls exports the same either way" {
  for example in [Example.insert, :free, :blank] {
    diagram = diagram_of(example.text)
    expect to_svg(Strip(diagram, 3, :one_per_line)) == to_svg(Strip(diagram, 3, :every_store))
    expect to_plain_text(diagram, :one_per_line) == to_plain_text(diagram, :every_store)
  }
}

// It makes all arrows look alike.
fn drawing_of(figure: TextFigure) -> Text {
  figure.drawing.join("\n").replace("=", "-").replace("#", "-").replace("|", "-").replace("+", "-")
}

// What a card says from its verdict on, as in "✗ broken “head loops” is broken. …".
fn judgment_on(card: Card) -> (Text, Text) {
  words = card.words.words().list()
  at = words.find_where(word => word is "✓" | "✗" | "!") else panic("some expectation applies")
  (Text(words[at]), words[at + 2..].join(" "))
}

// The sentences that are owed for the steps from `first` to `last`, before those of `last`.
fn owed_for(story: Story, first: Int, last: Int) -> List<Text> {
  var owed = List<Text>()
  for index, check in story.sketch.checks {
    broken = story.snapshots[first..=last].filter(it => it.verdicts[index] is :broken(_))
    if broken.is_empty() or story.snapshots[last].verdicts[index] is :broken(_) { continue }
    :store(number, count, code) = broken[0].portion else panic("only a call has several steps")
    owed.push(
      "“{check.text}” is broken at store {number} of {count} ({code}), and mended later in this line."
    )
  }

  owed
}

// Each line's figure has the margin's mark, and leaves no broken expectation and no tangled arrow
// unmentioned.
fn expect_as_in_margin(deeds: [Deed]) {
  sketch = with_calls(deeds)
  diagram = diagram_of(sketch)
  (story, cards, in_text) = (diagram.story, cards_of(sketch), text_figures_of(sketch))
  steps = figures_by_hand(deeds).map(figure => figure.step)
  for index in 1..steps.size {
    last = story.snapshots[steps[index]]
    note =
      notes(story).first_where(it => it.line == last.instruction?.line) else panic("it has a mark")
    figure = scenes_of(story, :one_per_line)[index].figure(diagram)
    owed = owed_for(story, steps[index - 1] + 1, steps[index])
      + findings(story.sketch, last).map(finding => finding.text)
    expect judgment_on(cards[index])
      == (Text(note.mark.symbol), Text((owed + [owed_by(figure, false)]).join(" ").trim()))

    word = if note.mark == :crashed { "crashes" } else { note.mark.name }
    expect in_text[index].caption.join(" ").contains("[{word}]")
    expect in_text[index].sentences
      == (owed.map(in_ascii) + [owed_by(figure, true)]).join(" ").trim()
  }
}

fn expect_figures_as_in_model(deeds: [Deed]) {
  (sketch, wanted) = (with_calls(deeds), figures_by_hand(deeds))
  (cards, stores) = (cards_of(sketch), cards_of(sketch, :every_store))
  expect cards.size == wanted.size
  for index, figure in wanted {
    card = cards[index]
    arrows = figure.changed.filter(
      ((_, value)) => value is not ("NULL" | "LIST_POISON1" | "LIST_POISON2" | "?")
    )
    expect card.words.starts_with("{figure.heading} ") and card.boxes == stores[figure.step].boxes
    expect card.moved.map(title => Text(title.trim_suffix(", dangling"))).sorted()
      == arrows.map(((pointer, value)) => "{pointer} → {value}").sorted()
    expect card.lit_rows == figure.changed.size and not card.has_ghost
  }

  (in_text, stores_in_text) = (text_figures_of(sketch), text_figures_of(sketch, :every_store))
  expect in_text.map(figure => figure.heading()) == wanted.map(figure => figure.heading)
  expect in_text.map(drawing_of) == wanted.map(figure => drawing_of(stores_in_text[figure.step]))
}

test "each call's figure is as a plain model has it, in the picture and the plain text" {
  recipe = Recipe.all[each(0..Recipe.all.size)]
  expect_figures_as_in_model([:call(recipe, :b, :head), :free_b, :call(recipe, :head, :done)])
  expect_figures_as_in_model([:free_b, :call(recipe, :a, :done), :call(recipe, :fresh, :c)])
}

test "the figures of any series of calls are as the plain model has them" (deeds: Deeds) {
  set_time_limit(120s)
  expect_figures_as_in_model(deeds)
}

test "each call's figure has the margin's verdict, and names each break inside it" {
  recipe = Recipe.all[each(0..Recipe.all.size)]
  expect_as_in_margin([:call(recipe, :head, :done), :free_b, :call(recipe, :a, :done)])
  expect_as_in_margin([:call(recipe, :fresh, :c), :call(recipe, :b, :head)])
}

test "the figures of any series of calls have the margin's verdicts" (deeds: Deeds) {
  set_time_limit(120s)
  expect_as_in_margin(deeds)
}

test "a call's figure names a break that it mends before one that it leaves" {
  sketch = lists_with([
    "expect prev mirrors next from head",
    "root reader = b",
    "expect reader reaches head",
    "list_del(&b->link);",
  ])

  sentences = "“prev mirrors next from head” is broken at store 1 of 4 (c->prev = a), "
    + "and mended later in this line. "
    + "“reader reaches head” is broken. A reader goes b → LIST_POISON1."
  [_, unlinked] = cards_of(sketch) else panic("two figures")
  expect unlinked.words == "Steps 1 to 4 list_del(&b->link); ✗ broken {sentences}"
  expect text_figures_of(sketch)[1].caption[0] == "Steps 1 to 4: list_del(&b->link); [broken]"
  expect text_figures_of(sketch)[1].sentences == in_ascii(sentences)
}
