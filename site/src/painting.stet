// Paints a strip on a canvas.
import browser
import ./shapes { Color, Label, Outline, font }
import ./strip { Layer, Strip }

// Some browsers leave a larger canvas blank.
const most_pixels = 16_000_000.0
const longest_side = 16_000.0

// A strip is painted at twice its size, for sharp screens, if a canvas can be that large.
pub fn scale_of(strip: Strip) -> F64 {
  (width, height) = (F64(strip.width), F64(strip.height))
  min(2.0, min((most_pixels / (width * height)).sqrt(), longest_side / max(width, height)))
}

pub fn paint(canvas: HTMLCanvasElement, strip: Strip) {
  scale = scale_of(strip)
  canvas.width = (F64(strip.width) * scale).ceil()
  canvas.height = (F64(strip.height) * scale).ceil()
  pen = canvas.get_context("2d") else return
  pen.fill_style = Color.paper.css
  pen.fill_rect(0, 0, canvas.width, canvas.height)
  pen.line_join = :round
  paint_layer(pen, strip.heading, scale)
  for panel in strip.panels {
    paint_layer(pen, panel.card, scale)
    paint_layer(pen, panel.figure, scale)
  }
}

fn paint_layer(pen: CanvasRenderingContext2D, layer: Layer, scale: F64) {
  pen.set_transform(scale, 0, 0, scale, F64(layer.offset.x) * scale, F64(layer.offset.y) * scale)
  for part in layer.parts {
    for outline in part.outlines { paint_outline(pen, outline) }
    for label in part.labels { paint_label(pen, label) }
  }
}

fn paint_outline(pen: CanvasRenderingContext2D, outline: Outline) {
  path = Path2D(outline.path)
  if outline.fill != :clear {
    pen.fill_style = outline.fill.css
    pen.fill(path)
  }

  if outline.stroke != :clear {
    pen.stroke_style = outline.stroke.css
    pen.line_width = outline.width
    pen.set_line_dash(if outline.is_dashed { [5.0, 4.0] } else { [] })
    pen.stroke(path)
  }
}

fn paint_label(pen: CanvasRenderingContext2D, label: Label) {
  pen.font = "{label.weight()} {label.size}px {font}"
  pen.fill_style = label.color.css
  pen.text_align = match label.align {
    :start => :left
    :middle => :center
    :end => :right
  }

  pen.fill_text(label.text, label.at.x, label.baseline())
}
