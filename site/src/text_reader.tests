// Reads an exported plain text back, as a person would. It shares no code with the page.

// `caption` has the rows above the drawing, and `sentences` has those below it, joined by spaces.
pub data TextFigure { caption: List<Text>, drawing: List<Text>, sentences: Text }

// A figure begins with "Start" or "Step" after a blank row, and only its drawing is indented.
pub fn figures_in(text: Str) -> List<TextFigure> {
  text.split_text("\n\nSt")[1..].map(piece => {
    rows = "St{piece}".lines().map(row => Text(row))
    top = rows.find_where(is_drawn) else panic("a figure has a drawing")
    bottom = rows.find_last_where(is_drawn) else top
    TextFigure {
      caption: rows[..top].filter(row => not row.is_empty()),
      drawing: rows[top..=bottom],
      sentences: rows[bottom + 1..].filter(row => not row.is_empty()).join(" "),
    }
  })
}

fn is_drawn(row: Text) -> Bool { row.starts_with(" ") }

// Such as "Steps 2 to 5".
pub fn TextFigure.heading(self) -> Text { @caption[0].cut(':').0.cut('[').0.trim() }

// The marks in the drawing, sorted, as in ["p dangling", "r3 freed"]. It finds the boxes by their
// corners, and knows only the names that `sketch_of` uses.
pub fn TextFigure.marks(self) -> List<Text> {
  rows = (@drawing + List.filled(4, "")).map(row => row.pad_end(400))
  var marks = List<Text>()
  for y in 1..@drawing.size {
    for x in 0..@drawing[y].size { marks.extend(marks_of_box(rows, x, y)) }
  }

  marks.sorted()
}

// It has none unless a box's name is on row y, with its left edge at x.
fn marks_of_box(rows: [Text], x: Int, y: Int) -> List<Text> {
  if rows[y - 1][x..].starts_with(".--") {
    name = rows[y][x + 1..].words().list()[0]
    return if rows[y + 2][x + 1..].starts_with("!!") { ["{name} dangling"] } else { [] }
  }

  if not rows[y - 1][x..].starts_with("+---") or rows[y][x] != '|' { return [] }
  header = rows[y][x + 1..].cut('|').0
  name = header.words().list().first() else return []
  if not (name.starts_with("r") or name.starts_with("node#")) or not header.starts_with(" {name}") {
    return []
  }

  var marks = List<Text>()
  if header.contains("LOST") { marks.push("{name} lost") }
  if header.contains("FREED") { marks.push("{name} freed") }
  for below in [2, 4] {
    if rows[y + below][x + 1..x + 1 + header.size].words().list() is [field, "!!"] {
      marks.push("{name}->{field} dangling")
    }
  }

  marks
}
