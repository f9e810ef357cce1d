// Draws the parts of a picture on the page.
import ./grid { Rect }
import ./shapes { Part, font, to_pixels }

// A small figure is enlarged to fill its place, but only this far.
const largest_percent = 160

pub view Drawing(frame: Rect, parts: [Part], label: Str, children: view()) {
  live area = to_pixels(frame)

  <svg
    class="drawing"
    viewBox="{@area.x} {@area.y} {@area.width} {@area.height}"
    font-family={font}
    stroke-linejoin="round"
    style.max-width="{@area.width * largest_percent / 100}px"
    role="img"
    aria-label={label}
  >
    for part in parts key part.title { <DrawnPart part={part}/> }
    children()
  </svg>
}

view DrawnPart(part: Part) {
  <g class="part-{part.role.name}">
    <title>{part.title}</title>
    for i, outline in part.outlines key i {
      <path
        d={outline.path}
        fill={outline.fill.css}
        stroke={outline.stroke.css}
        stroke-width={outline.width}
        stroke-dasharray={outline.dashes()}
        pathLength={if part.role == :moved { 1 }}
      />
    }
    for i, label in part.labels key i {
      <text
        x={label.at.x}
        y={label.baseline()}
        fill={label.color.css}
        font-size={label.size}
        font-weight={label.weight()}
        text-anchor={label.align.css}
      >
        {label.text}
      </text>
    }
  </g>
}
