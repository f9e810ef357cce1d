// Writes a story's figures in ASCII, for a mailing list or a commit message.
import ./caption { caption_of, preamble, verdict_word }
import ./figure { Arrow, Diagram, Figure, FigureBox }
import ./grid { Rect }
import ./layout { row_height }
import ./scenes { Detail, scenes_of }
import ./wiring { field_y }
import ./wrapping { wrap }

const line_width = 72
const legend = "Key: ===> was just set, !! is dangling, and ? is uninitialized."

type Sheet { frame: Rect, rows: List<List<u8>> }

pub fn to_plain_text(diagram: Diagram, detail: Detail = :every_store) -> Text {
  story = diagram.story
  var lines = paragraphs([story.sketch.title] + preamble(story) + [legend])
  for index, scene in scenes_of(story, detail) {
    figure = scene.figure(diagram)
    caption = caption_of(story, scene, figure, :plain_text)
    verdict = if caption.mark == :unchecked { "" } else { " [{verdict_word(caption.mark)}]" }
    heading = if index == 0 { caption.heading } else { "{caption.heading}: {caption.code}" }
    lines.push("")
    lines.extend(paragraphs([heading + verdict, caption.portion, caption.comment]))
    lines.push("")
    lines.extend(draw_in_text(figure, diagram.frame))
    if not caption.findings.is_empty() { lines.push("") }
    lines.extend(paragraphs(caption.findings.map(finding => finding.text)))
  }

  lines.join("\n") + "\n"
}

fn paragraphs(texts: [Text]) -> List<Text> {
  texts.flat_map(
    text => wrap(text.replace("→", "->").replace("“", "\"").replace("”", "\""), line_width)
  )
}

fn draw_in_text(figure: Figure, frame: Rect) -> List<Text> {
  var sheet = Sheet {
    frame,
    rows: List.filled(frame.height + 1, List.filled(frame.width + 1, u8(' '))),
  }

  for box in figure.boxes {
    if box.cell.kind == :pointer {
      sheet.draw_pointer(figure, box)
    } else {
      sheet.draw_record(figure, box)
    }
  }

  for arrow in figure.arrows.sorted_by(arrow => arrow.has_moved) { sheet.draw_shaft(arrow) }

  // The heads go last, since one arrow may leave a box where another enters it.
  for arrow in figure.arrows { sheet.draw_head(arrow) }
  lines = sheet.rows.map(row => Text(row.utf8_lossy().trim_end()))
  first = lines.find_where(line => not line.is_empty()) else return []
  lines[first..=lines.find_last_where(line => not line.is_empty()) else first]
}

fn Sheet.write(edit self, x: Int, y: Int, text: Str) {
  for index, byte in text.bytes { @rows[y - @frame.y][x - @frame.x + index] = byte }
}

// A row has a space inside each edge, unless its words need the room.
fn Sheet.write_row(edit self, rect: Rect, y: Int, left: Str, right: Str) {
  inner = rect.width - 1
  margin = if "{left} {right}".trim().size + 2 <= inner { " " } else { "" }
  @write(rect.x, y, "|{margin}{left.pad_end(inner - right.size - 2 * margin.size)}{right}{margin}|")
}

fn Sheet.draw_record(edit self, figure: Figure, box: FigureBox) {
  rect = box.rect
  for y in rect.y..=rect.bottom() by row_height {
    @write(rect.x, y, "+{"-".repeat(rect.width - 1)}+")
  }

  tag = box.tag() else ""
  @write_row(
    rect,
    rect.y + 1,
    box.cell.name,
    if box.condition == :sound { tag } else { tag.upper_ascii() },
  )
  for index, field in box.cell.fields {
    @write_row(rect, field_y(rect, index), field.name, value_word(figure, box, index))
  }
}

fn Sheet.draw_pointer(edit self, figure: Figure, box: FigureBox) {
  rect = box.rect
  edge = "-".repeat(rect.width - 1)
  @write(rect.x, rect.y, ".{edge}.")
  @write_row(rect, rect.y + 1, box.cell.name, "")
  @write(rect.x, rect.bottom(), "'{edge}'")
  @write(rect.x + 1, rect.bottom() + 1, value_word(figure, box, 0))
}

fn value_word(figure: Figure, box: FigureBox, field: Int) -> Text {
  if figure.is_dangling(box, field) { return "!!" }
  box.constant(field) else ""
}

fn Sheet.draw_shaft(edit self, arrow: Arrow) {
  path = arrow.path
  @write(path[0].x, path[0].y, "o")
  for i in 1..path.size - 2 {
    (before, after) = (path[i].minus(path[i - 1]), path[i + 1].minus(path[i]))
    @write(path[i].x, path[i].y, line_symbol(before != after, after.y == 0, arrow.has_moved))
  }
}

// The path's last point is on the target's edge, so the head goes just before it.
fn Sheet.draw_head(edit self, arrow: Arrow) {
  (head, edge) = (arrow.path[arrow.path.size - 2], arrow.path[arrow.path.size - 1])
  @write(head.x, head.y, head_symbol(edge.x - head.x, edge.y - head.y))
}

table head_symbol(across: Int, down: Int) -> Str {
  1  | _ => ">"
  -1 | _ => "<"
  _  | 1 => "v"
  _  | _ => "^"
}

table line_symbol(is_bend: Bool, is_level: Bool, has_moved: Bool) -> Str {
  true  | _     | false => "+"
  false | true  | false => "-"
  false | false | false => "|"
  false | true  | true  => "="
  _     | _     | true  => "#"
}
