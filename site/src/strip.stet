// Lays out a story's figures as a strip, each on a card with its caption.
import ./caption { Caption, caption_of, preamble, verdict_word }
import ./figure { Diagram }
import ./findings { Trouble }
import ./grid { Point, Rect }
import ./picture { draw, shows_marks }
import ./scenes { Detail, scenes_of }
import ./shapes { Color, Label, Outline, Part, rounded, to_pixels }
import ./trail { broken_trail }
import ./wrapping { wrap }

const gap = 16
const padding = 14
const line_height = 19
const text_size = 13

// A character of the font at text_size is a little narrower than this.
const character_width = 8
const narrowest_figure = 340

// The parts of a layer are drawn moved by its offset.
pub data Layer { offset: Point, parts: List<Part> }

// What one scene shows. The card has its border and its words, and the figure is drawn over it.
pub data Panel { card: Layer, figure: Layer }

pub data Strip { width: Int, height: Int, heading: Layer, panels: List<Panel> }

data Row { text: Text, color: Color, is_bold: Bool = false }

// All the cards are the same size, and have their figure at the same offset.
data CardShape { width: Int, height: Int, figure: Rect }

pub fn Strip.new(diagram: Diagram, per_row: Int, detail: Detail = :every_store) -> Strip {
  require per_row > 0

  // Each scene has a panel, whose figure has the marks of its last step.
  claim result.panels.size == scenes_of(diagram.story, detail).size
  claim every index, scene in scenes_of(diagram.story, detail) {
    shows_marks(
      result.panels[index].figure.parts,
      diagram.figure(diagram.story.snapshots[scene.last()]),
    )
  }

  story = diagram.story
  scenes = scenes_of(story, detail)
  figures = scenes.map(scene => scene.figure(diagram))
  captions =
    List.filled_by(scenes.size, index => caption_of(story, scenes[index], figures[index], :picture))
  shape = measure(to_pixels(diagram.frame), captions)
  columns = min(per_row, captions.size)
  width = columns * (shape.width + gap) + gap
  title = rows_of(story.sketch.title, :ink, width - 2 * gap, is_bold: true)
    + preamble(story).flat_map(line => rows_of(line, :soft_ink, width - 2 * gap))
  top = gap + if title.is_empty() { 0 } else { title.size * line_height + gap / 2 }
  height = top + captions.size.ceil_div(columns) * (shape.height + gap)

  var panels = List<Panel>()
  shift = shape.figure.corner().minus(to_pixels(diagram.frame).corner())
  for index, scene in scenes {
    invariant panels.size == index
    invariant every at in 0..index {
      shows_marks(panels[at].figure.parts, diagram.figure(story.snapshots[scenes[at].last()]))
    }

    offset = Point {
      x: gap + index % columns * (shape.width + gap),
      y: top + index / columns * (shape.height + gap),
    }

    trail = broken_trail(story.sketch, story.snapshots[scene.last()])
    parts = draw(figures[index], trail: trail)
    prove shows_marks(parts, diagram.figure(story.snapshots[scene.last()]))
    panels.push(Panel {
      card: Layer { offset, parts: [draw_card(shape, captions[index])] },
      figure: Layer { offset: offset.plus(shift), parts },
    })
  }

  Strip { width, height, heading: draw_heading(story.sketch.title, title), panels }
}

fn draw_heading(title: Str, rows: [Row]) -> Layer {
  labels = labels_of(rows, Point { x: 0, y: 0 })
  Layer {
    offset: Point { x: gap, y: gap },
    parts: [Part { role: :caption, title, outlines: [], labels }],
  }
}

fn measure(frame: Rect, captions: [Caption]) -> CardShape {
  inner = max(frame.width, narrowest_figure)
  above = captions.map(caption => rows_above(caption, inner).size).max() else 0
  below = captions.map(caption => rows_below(caption, inner).size).max() else 0
  figure = Rect {
    ..frame,
    x: padding + (inner - frame.width) / 2,
    y: padding + above * line_height + 4,
  }

  CardShape {
    width: inner + 2 * padding,
    height: figure.bottom() + below * line_height + padding,
    figure,
  }
}

fn rows_above(caption: Caption, width: Int) -> List<Row> {
  rows_of(caption.heading, :soft_ink, width)
    + rows_of(caption.code, :ink, width, is_bold: true)
    + rows_of(caption.portion, :ink, width)
    + rows_of(caption.comment, :soft_ink, width)
}

fn rows_below(caption: Caption, width: Int) -> List<Row> {
  caption.findings.flat_map(finding => rows_of(finding.text, color_of(finding.trouble), width))
}

table color_of(trouble: Trouble) -> Color {
  :lost    => :amber
  :tangled => :ink
  else     => :red
}

fn rows_of(text: Str, color: Color, width: Int, is_bold: Bool = false) -> List<Row> {
  wrap(text, width / character_width).map(line => Row { text: line, color, is_bold })
}

fn labels_of(rows: [Row], corner: Point) -> List<Label> {
  List.filled_by(rows.size, index => Label {
    at: Point { x: corner.x, y: corner.y + index * line_height + line_height / 2 },
    text: rows[index].text,
    color: rows[index].color,
    size: text_size,
    is_bold: rows[index].is_bold,
  })
}

fn draw_card(shape: CardShape, caption: Caption) -> Part {
  inner = shape.width - 2 * padding
  is_bad = caption.mark is :broken | :crashed
  var labels = labels_of(rows_above(caption, inner), Point { x: padding, y: padding })
  if caption.mark != :unchecked {
    labels.push(Label {
      at: Point { x: shape.width - padding, y: padding + line_height / 2 },
      text: "{caption.mark.symbol} {verdict_word(caption.mark)}",
      color: if is_bad { :red } else { :green },
      size: text_size,
      align: :end,
      is_bold: true,
    })
  }

  labels.extend(labels_of(rows_below(caption, inner), Point {
    x: padding,
    y: shape.figure.bottom(),
  }))

  path = rounded(Rect { x: 0, y: 0, width: shape.width, height: shape.height }, 10, 10)
  border = Outline {
    path,
    stroke: if is_bad { :red } else { :faint },
    width: if is_bad { 2.0 } else { 1.0 },
  }

  Part { role: :caption, title: caption.heading, outlines: [border], labels }
}
