// Writes a strip as an SVG file. It has no style sheet, so it looks the same in any viewer.
import markup
import ./shapes { Color, Label, Outline, Part, font }
import ./strip { Layer, Panel, Strip }

pub fn to_svg(strip: Strip) -> Text {
  (width, height) = (strip.width, strip.height)
  file: Html = """
    <svg xmlns="http://www.w3.org/2000/svg" width="{width}" height="{height}"
      viewBox="0 0 {width} {height}" font-family="{font}" stroke-linejoin="round">
    <rect width="{width}" height="{height}" fill="{Color.paper.css}"/>
    {layer_svg(strip.heading)}{strip.panels.map(panel_svg)}</svg>
    """
  file.xml()
}

fn panel_svg(panel: Panel) -> Html { "{layer_svg(panel.card)}{layer_svg(panel.figure)}" }

fn layer_svg(layer: Layer) -> Html {
  """
    <g transform="translate({layer.offset.x} {layer.offset.y})">{layer.parts.map(part_svg)}</g>
    """
}

fn part_svg(part: Part) -> Html {
  "<g><title>{part.title}</title>{part.outlines.map(outline_svg)}{part.labels.map(label_svg)}</g>\n"
}

fn outline_svg(outline: Outline) -> Html {
  """
    <path d="{outline.path}" fill="{outline.fill.css}" stroke="{outline.stroke.css}"
      stroke-width="{outline.width.to_fixed(2)}" stroke-dasharray="{outline.dashes()}"/>
    """
}

fn label_svg(label: Label) -> Html {
  """
    <text x="{label.at.x}" y="{label.baseline()}" fill="{label.color.css}" font-size="{label.size}"
      font-weight="{label.weight()}" text-anchor="{label.align.css}">{label.text}</text>
    """
}
