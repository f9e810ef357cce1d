import test_tabs { BrowserTab, css }
import ./figure { Diagram }
import ./memory { Memory, Slot }
import ./plain_text { to_plain_text }
import ./scenes { Detail }
import ./story { story_of }
import ./strip { Layer, Strip }

pub fn diagram_of(text: Str) -> Diagram { Diagram(story_of(text)) }

pub fn text_of(sketch: Str, detail: Detail = :every_store) -> Text {
  to_plain_text(diagram_of(sketch), detail)
}

// All that a strip draws, for a test that doesn't mind which part is which.
pub fn layers_of(strip: Strip) -> List<Layer> {
  [strip.heading] + strip.panels.flat_map(panel => [panel.card, panel.figure])
}

// Builds records named r0, r1 and so on, each with one field, `next`. Only r0 is a root.
pub fn chain_of(nexts: [Int?]) -> Memory {
  var memory = Memory()
  for id in 0..nexts.size {
    _ = memory.add("r{id}", if id == 0 { :root_record } else { :record }, ["next"])
  }

  for id, next in nexts {
    memory.write(Slot { cell: id, field: 0 }, if next is some(to) { :to(to) } else { :null })
  }

  memory
}

// Lists every pointer, as in "a->next=b p=NULL".
pub fn dump(memory: Memory) -> Text {
  var pointers = List<Text>()
  for cell, contents in memory.cells {
    for field, pointer in contents.fields {
      pointers.push("{memory.slot_name(Slot { cell, field })}={memory.value_name(pointer.value)}")
    }
  }

  pointers.join(" ")
}

// A sketch of a ring of two records, with `lines` from line 6 on.
pub fn ring_with(lines: [Str]) -> Text {
  opening = `
    // A ring
    struct node { next, prev }
    node head { next = a }, a { next = head }
    root head
    expect head loops by next
    `
  ([opening] + lines).join("\n")
}

// A sketch of a ring of four records and an empty list, with `lines` from line 8 on.
pub fn lists_with(lines: [Str]) -> Text {
  opening = `
    // Two lists
    struct item { struct list_head link; };
    LIST_HEAD(head);
    item a, b, c
    ring(head, a, b, c)
    LIST_HEAD(done);
    expect head loops by next
    `
  ([opening] + lines).join("\n")
}

// The pieces of a generated sketch, which has the records r0 to r4 and a pointer p to start with.
pub type Few = Int where 0 <= it <= 4

pub type Move =
  | link(from: Few, is_prev: Bool, to: Few)
  | skip(from: Few)
  | clear(from: Few)
  | aim(to: Few)
  | local(to: Few)
  | allocate(from: Few)
  | free(Few)

pub fn sketch_of(moves: [Move]) -> Text {
  declarations = `
    struct node { next, prev }
    node r0 { next = r1, prev = r2 }, r1 { next = r2, prev = r0 }, r2 { next = r0, prev = r1 }

    node r3 { next = r4 }, r4
    root r0, p = r3
    expect r0 loops
    `
  var lines: List<Text> = [declarations]
  for index, move in moves[..min(moves.size, 16)] {
    lines.push(match move {
      :link(from, is_prev, to) => "r{from}->{if is_prev { "prev" } else { "next" }} = r{to}"
      :skip(from) => "r{from}->next = r{from}->next->next"
      :clear(from) => "r{from}->next = NULL"
      :aim(to) => "p = r{to}"
      :local(to) => "let local{index} = r{to}"
      :allocate(from) => "r{from}->prev = kmalloc(node)"
      :free(id) => "free(r{id})"
    })
  }

  lines.join("\n")
}

// Any selection of these, in any order, is something that a person could have typed.
pub table Scrap | text: Str {
  gap           | ""
  node          | `struct node { next, prev }`
  bare          | `struct bare { }`
  ring          | `node a { next = b, prev = a }, b { next = a }`
  again         | `node b { prev = c, nope = a }, c`
  lump          | "bare lump, a_rather_long_record_name"
  root          | "root a, lump"
  pointer       | "root p = b, c = NULL"
  pin           | "place p 0 0, q 1 1, b 2 2, node#1 -9 -9"
  local         | "let q = p->next"
  allocate      | "p = kmalloc(node)"
  astray        | "a->next = lump"
  advance       | "p = p->next // On we go."
  poison        | "b->next = POISON"
  free          | "free(p)"
  loops         | "expect a loops"
  reaches       | "expect q->next reaches p by prev at end"
  mirrors       | "expect prev mirrors next from p"
}

pub fn jumble(is_declared: Bool, scraps: [Scrap]) -> List<Text> {
  opening: List<Scrap> = if is_declared { [:node, :bare, :ring, :lump, :pointer] } else { [] }
  (opening + scraps).map(scrap => Text(scrap.text))
}

// A sentence as the plain text spells it.
pub fn in_ascii(sentence: Text) -> Text {
  sentence.replace("→", "->").replace("“", "\"").replace("”", "\"")
}

// The titles of the parts that match `selector`, such as "#after .part-box".
pub fn titles(tab: BrowserTab, selector: Str) -> List<Text> {
  List.filled_by(
    tab.count(css(selector)),
    i => tab.name_of(css(":nth-child({i + 1} of {selector})")),
  )
}

// Replaces the sketch at one go, which is far quicker than typing it. The caret ends up at its end.
pub fn paste_sketch(tab: BrowserTab, text: Str) {
  tab.press_in("Sketch", "ctrl+a")
  tab.paste("Sketch", text)
}
