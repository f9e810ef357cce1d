import test_tabs { css, open_tab }
import ./arrow_model { owed_by }
import ./examples { Example }
import ./figure { Diagram }
import ./findings { findings }
import ./helpers { Few, Move, diagram_of, in_ascii, paste_sketch, ring_with, sketch_of, text_of }
import ./plain_text { to_plain_text }
import ./scenes { Detail, scenes_of }
import ./strip { Strip }
import ./svg { to_svg }
import ./text_reader { figures_in }

const moves = `
  struct item { struct list_head link; };
  LIST_HEAD(head);
  item a, b, c, d
  ring(head, a, b, c, d)
  LIST_HEAD(done);
  root reader = d
  list_move_tail(&c->link, &done);
  let n = kmalloc(item)
  list_add_tail(&n->link, &head);
  list_move_tail(&c->link, &head);
  `

const splice = `
  struct item { struct list_head link; };
  LIST_HEAD(head);
  item x, y
  ring(head, x, y)

  LIST_HEAD(list);
  item a, b, c
  ring(list, a, b, c)
  list_splice_init(&list, &head);
  `

// The boxes are so close that some of the arrows between them have to share a lane.
const cramped = `
  struct node { f, g, h, i }
  node r0 { f = r2, g = r3, h = r2 }, r1 { f = r3, g = r4, h = r3, i = r4 }
  node r2 { f = r4, g = r0, h = r0, i = r4 }, r3 { f = r0, g = r1, h = r1, i = r0 }, r4
  root r0
  place r0 0 0, r1 16 0, r2 32 0, r3 48 0, r4 64 0
  expect r1->f == r3
  r1->f = r4
  kfree(r3)
  `

// Each figure's sentences are its step's own, and then just those that its arrows call for.
fn expect_no_misreading(diagram: Diagram, detail: Detail) {
  panels = Strip(diagram, 3, detail).panels
  in_text = figures_in(to_plain_text(diagram, detail))
  for index, scene in scenes_of(diagram.story, detail) {
    own = findings(diagram.story.sketch, diagram.story.snapshots[scene.last()]).map(it => it.text)
    figure = scene.figure(diagram)

    // On a card, the sentences are below the first box.
    (card, drawing) = (panels[index].card, panels[index].figure)
    top = drawing.offset.y + drawing.parts.flat_map(part => part.labels)[0].at.y - card.offset.y
    on_card = card.parts[0].labels.filter(label => label.at.y > top).map(label => label.text)
    expect (index, on_card.join(" ")) == (index, sentences(own + [owed_by(figure, false)]))

    expect (index, in_text[index].sentences)
      == (index, sentences(own.map(in_ascii) + [owed_by(figure, true)]))
  }
}

fn sentences(pieces: [Text]) -> Text { pieces.filter(piece => not piece.is_empty()).join(" ") }

test "after a move or a splice, no export has an arrow that reads as another's" {
  diagram = diagram_of(each(moves, splice, cramped))
  for detail in Detail.all { expect_no_misreading(diagram, detail) }
}

test "where there's room, arrows are drawn apart, even in the plain text" {
  for sketch in [moves, splice] + Example.all.map(example => example.text) {
    diagram = diagram_of(sketch)
    for snapshot in diagram.story.snapshots {
      expect (sketch, owed_by(diagram.figure(snapshot), true)) == (sketch, "")
    }
  }
}

test "no arrow of any sketch can be misread in an export" (moves_made: List<Move>) {
  set_time_limit(120s)
  expect_no_misreading(diagram_of(sketch_of(moves_made)), :every_store)
}

type Field = f | g | h | i
type Relinks = List<(Few, Field, Few)> where it.size <= 6

test "no arrow of any crowded sketch can be misread in an export" (relinks: Relinks) {
  set_time_limit(120s)
  steps = relinks.map(((from, field, to)) => "r{from}->{field.name} = r{to}")
  expect_no_misreading(diagram_of(cramped.replace("kfree(r3)", steps.join("\n"))), :every_store)
}

test "the cramped sketch has tangled arrows, so the tests that use it do see sentences" {
  diagram = diagram_of(cramped)
  for snapshot in diagram.story.snapshots[..2] {
    expect not owed_by(diagram.figure(snapshot), false).is_empty()
  }
}

test "arrows that are apart get no sentence" { expect text_of(ring_with([])).ends_with("-+\n") }

test "on the page, Before and After each say where their tangled arrows point" with test_tabs {
  set_time_limit(120s)
  tab = open_tab("/")
  for sketch in [moves, cramped] {
    diagram = diagram_of(sketch)
    snapshots = diagram.story.snapshots
    paste_sketch(tab, sketch)
    for step in reverse 1..snapshots.size {
      own = findings(diagram.story.sketch, snapshots[step]).map(finding => finding.text)
      expect sentences(tab.texts(css(".findings li"))[1..])
        == sentences(own + [owed_by(diagram.figure(snapshots[step]), false)])
      expect sentences(tab.texts(css("#before p")))
        == owed_by(diagram.figure(snapshots[step - 1]), false)
      tab.click("Previous step")
    }
  }
}

test "a splice's thick arrows get sentences in the plain text, and none in the SVG" with test_tabs {
  set_time_limit(120s)
  tab = open_tab("/")
  paste_sketch(tab, splice)
  tab.click("Export")
  tab.type("Figures", "One per line")
  tab.click("Download SVG")
  tab.click("Plain text")
  tab.click("Download text")
  [svg, text] = tab.downloads() else panic("two files")
  expect text.text()
    .ends_with("\nhead->next is a. x->prev is c. list->next is list. a->prev is head.\n")
  expect svg.name == "sketch.svg" and svg.text().contains("<title>Steps 1 to 6<")
  expect not svg.text().contains(" is ")
}

// Each row of an SVG's words that follows `start` on its card, with its color.
fn rows_after(svg: Str, start: Str) -> List<(Text, Text)> {
  card = (svg.cut_text(start).1 else panic("the SVG has {start}")).cut_text("</g>").0
  card.split_text("<text ")[1..].map(
    row => (
      Text((row.cut_text("fill=\"").1 else "").cut('"').0),
      (row.cut('>').1 else "").cut('<').0.replace("&gt;", ">"),
    )
  )
}

test "a card's sentences go from what's broken to what's tangled, each in its color" {
  svg = to_svg(Strip(diagram_of(cramped), 3))
  expect rows_after(svg.cut_text("<title>Step 2<").1 else "", "✗ broken") == [
    ("#cf2138", "“r1->f == r3” is broken. r1->f is r4."),
    ("#9c5a00", "No root reaches r1."),
    ("#cf2138", "r0->g and r1->h point to freed memory."),
    ("#27303f", "r0->g is r3. r1->f is r4. r1->g is r4. r1->h is r3. r2->g is r0."),
  ]
}
