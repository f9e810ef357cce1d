// The shapes of a record's box, and of a named pointer's.
import ./figure { Condition, Figure, FigureBox }
import ./grid { Point, Rect, unit_height }
import ./layout { row_height }
import ./memory { Slot }
import ./shapes { Color, Label, Outline, Part, rounded, to_pixels }

const row = row_height * unit_height
const padding = 10
const radius = 6
const small = 10

data Look { edge: Color, header: Color, name: Color, is_dashed: Bool = false }

table look_of(condition: Condition, is_root: Bool) -> Look {
  :freed | _     => Look { edge: :faint, header: :paper, name: :soft_ink, is_dashed: true }
  :lost  | _     => Look { edge: :amber, header: :pale_amber, name: :amber, is_dashed: true }
  :sound | true  => Look { edge: :ink, header: :ink, name: :paper }
  :sound | false => Look { edge: :ink, header: :shade, name: :ink }
}

// Whether a box's shapes have the words "lost", "freed" and "dangling" just where they belong.
pub spec fn has_marks(part: Part, figure: Figure, box: FigureBox) -> Bool {
  if box.cell.kind == :pointer {
    return figure.dangles(box, 0)
      == any label in part.labels { label.text == "dangling" and label.color == :red }
  }

  row_says(part, box, 0, "lost", :amber) == (box.condition == :lost)
    and row_says(part, box, 0, "freed", :red) == (box.condition == :freed)
    and every field in 0..box.cell.fields.size {
      row_says(part, box, field + 1, "dangling", :red) == figure.dangles(box, field)
    }
}

// Row 0 has the record's name. The color tells a mark from a name that's spelled the same.
spec fn row_says(part: Part, box: FigureBox, index: Int, word: Str, color: Color) -> Bool {
  any label in part.labels {
    label.text == word and label.color == color and label.at.y == 12 * (box.rect.y + 2 * index + 1)
  }
}

pub fn draw_box(figure: Figure, box: FigureBox) -> Part {
  claim result.role == :box
  claim if figure.boxes.has(box) { has_marks(result, figure, box) }

  var part = Part { role: :box, title: box.cell.name, outlines: [] }
  if box.cell.kind == :pointer {
    add_pointer(edit part, figure, box)
  } else {
    add_record(edit part, figure, box)
  }

  if box.tag() is some(tag) { part.title.add(", {tag}") }
  for index, field in box.cell.fields {
    if box.constant(index) is some(word) { part.title.add(", {field.name} = {word}") }
  }

  part
}

fn add_record(edit part: Part, figure: Figure, box: FigureBox) {
  proved require part.labels.is_empty() and box.cell.kind != :pointer
  claim if figure.boxes.has(box) { has_marks(part, figure, box) }

  rect = to_pixels(box.rect)
  look = look_of(box.condition, box.cell.is_root())
  whole = rounded(rect, radius, radius)
  part.outlines.push(Outline { path: whole, fill: :paper })
  part.outlines.push(Outline { path: row_outline(rect, 0), fill: look.header })
  part.labels.push(Label {
    at: left_of(rect, 0),
    text: box.cell.name,
    color: look.name,
    is_bold: true,
  })

  if box.tag() is some(text) {
    color: Color = if box.condition == :freed { :red } else { look.name }
    is_bold = box.condition != :sound
    part.labels.push(Label {
      at: right_of(rect, 0),
      text,
      color,
      size: small + 1,
      align: :end,
      is_bold,
    })
  }

  for index in 0..box.cell.fields.size {
    invariant row_says(part, box, 0, "lost", :amber) == (box.condition == :lost)
    invariant row_says(part, box, 0, "freed", :red) == (box.condition == :freed)
    invariant every label in part.labels { label.at.y <= 12 * (box.rect.y + 2 * index + 1) }
    invariant if figure.boxes.has(box) {
      every field in 0..index {
        row_says(part, box, field + 1, "dangling", :red) == figure.dangles(box, field)
      }
    }

    add_field(edit part, figure, box, index)
  }

  if box.condition == :freed {
    (top, left, right) = (rect.y + row, rect.x + 2, rect.right() - 2)
    cross = "M{left} {top}L{right} {rect.bottom() - 2}M{right} {top}L{left} {rect.bottom() - 2}"
    if top < rect.bottom() {
      part.outlines.push(Outline { path: cross, stroke: :faint, width: 1.0 })
    }
  }

  part.outlines.push(Outline { path: whole, stroke: look.edge, is_dashed: look.is_dashed })
}

fn add_field(edit part: Part, figure: Figure, box: FigureBox, index: Int) {
  rect = to_pixels(box.rect)
  slot = Slot { cell: box.id, field: index }
  if figure.written.has(slot) {
    part.outlines.push(Outline { path: row_outline(rect, index + 1), fill: :pale_blue })
  }

  line = "M{rect.x} {rect.y + row * (index + 1)}H{rect.right()}"
  part.outlines.push(Outline { path: line, stroke: :faint, width: 0.75 })
  color: Color = if box.condition == :freed { :faint } else { :ink }
  part.labels.push(Label {
    at: left_of(rect, index + 1),
    text: box.cell.fields[index].name,
    color,
    size: 13,
  })

  if value_label(figure, box, index, right_of(rect, index + 1)) is some(label) {
    part.labels.push(label)
  }
}

fn add_pointer(edit part: Part, figure: Figure, box: FigureBox) {
  rect = to_pixels(box.rect)
  slot = Slot { cell: box.id, field: 0 }
  color: Color = if figure.written.has(slot) { :blue } else { :ink }
  middle = Point { x: rect.middle(), y: rect.y + row / 2 }
  part.outlines.push(Outline { path: rounded(rect, row / 2, row / 2), fill: color, stroke: color })
  part.labels.push(Label {
    at: middle,
    text: box.cell.name,
    color: :paper,
    align: :middle,
    is_bold: true,
  })

  // The word goes on whichever side the arrow doesn't leave by.
  leaves_downward = figure.arrow_from(slot) is some(arrow) and arrow.path[0].y == box.rect.bottom()
  at = Point { x: middle.x, y: if leaves_downward { rect.y - 9 } else { rect.bottom() + 9 } }
  if value_label(figure, box, 0, at) is some(label) {
    part.labels.push(Label { ..label, align: :middle })
  }
}

// A pointer that has no arrow, or whose arrow dangles, says so in a word.
fn value_label(figure: Figure, box: FigureBox, index: Int, at: Point) -> Label? {
  claim if result is some(label) { label.at == at }
  claim if figure.boxes.has(box) {
    figure.dangles(box, index)
      == (result is some(label) and label.text == "dangling" and label.color == :red)
  }

  slot = Slot { cell: box.id, field: index }
  text = if figure.is_dangling(box, index) { "dangling" } else { try box.constant(index) }

  is_null = box.cell.fields[index].value == :null
  color: Color = if not is_null {
    :red
  } else if figure.written.has(slot) {
    :blue
  } else {
    :soft_ink
  }

  size = if text == "?" { 15 } else { small }
  Label { at, text, color, size, align: :end, is_bold: color != :soft_ink }
}

fn row_outline(rect: Rect, index: Int) -> Text {
  band = Rect { ..rect, y: rect.y + row * index, height: row }
  rounded(
    band,
    if index == 0 { radius } else { 0 },
    if band.bottom() == rect.bottom() { radius } else { 0 },
  )
}

fn left_of(rect: Rect, index: Int) -> Point {
  Point { x: rect.x + padding, y: rect.y + row * index + row / 2 }
}

fn right_of(rect: Rect, index: Int) -> Point {
  Point { ..left_of(rect, index), x: rect.right() - padding + 2 }
}
