// Turns a figure into shapes, from the back to the front.
import ./box_picture { draw_box, has_marks }
import ./figure { Arrow, Figure }
import ./shapes { Color, Outline, Part, dot, head, shaft, to_pixel }
import ./trail { Trail, draw_highlight, draw_numbers }

// Whether each of a figure's boxes is drawn once, with its marks.
pub spec fn shows_marks(parts: [Part], figure: Figure) -> Bool {
  drawn = parts.filter(part => part.role == :box)
  drawn.size == figure.boxes.size
    and every id, box in figure.boxes { has_marks(drawn[id], figure, box) }
}

spec fn is_among(part: Part, parts: [Part]) -> Bool {
  any other in parts { identical(other, part) }
}

pub fn draw(figure: Figure, trail: Trail? = none) -> List<Part> {
  claim shows_marks(result, figure)
  claim every arrow in figure.arrows { is_among(draw_arrow(figure, arrow), result) }

  var parts = List<Part>()
  if trail is some(way) { parts.push(draw_highlight(figure, way)) }
  if figure.ghost is some(ghost) { parts.push(draw_ghost(figure, ghost)) }
  for at, box in figure.boxes {
    invariant parts.filter(part => part.role == :box).size == at
    invariant every id in 0..at {
      has_marks(parts.filter(part => part.role == :box)[id], figure, figure.boxes[id])
    }

    parts.push(draw_box(figure, box))
  }

  spec boxes = parts.filter(part => part.role == :box)
  arrows = figure.arrows.sorted_by(arrow => arrow.has_moved)
  for at, arrow in arrows {
    invariant identical(parts.filter(part => part.role == :box), boxes)
    invariant every done in arrows[..at] { is_among(draw_arrow(figure, done), parts) }

    parts.push(draw_arrow(figure, arrow))
  }

  if trail is some(way) { parts.push(draw_numbers(figure, way)) }
  parts
}

fn draw_arrow(figure: Figure, arrow: Arrow) -> Part {
  claim result.role != :box
  claim (result.outlines[0].stroke == :red) == arrow.is_dangling

  // The arrow that has just moved is thick, and it's blue unless it has to be red.
  claim (result.outlines[0].width >= 3.0) == arrow.has_moved
  claim (result.outlines[0].stroke == :blue) == (arrow.has_moved and not arrow.is_dangling)

  color = arrow_color(
    arrow.is_dangling,
    arrow.has_moved,
    figure.boxes[arrow.link.slot.cell].condition == :lost,
  )
  width = if arrow.has_moved { 3.0 } else if arrow.is_dangling { 2.0 } else { 1.5 }
  var title = figure.name_of(arrow)
  if arrow.is_dangling { title.add(", dangling") }
  if arrow.has_moved { title.add(", just set") }
  var outlines: List<Outline> = [
    Outline { path: shaft(arrow.path), stroke: color, width },
    Outline { path: head(arrow.path), fill: color, stroke: color, width: width - 0.5 },
  ]

  // A dot shows which of a record's rows the arrow comes from.
  if figure.boxes[arrow.link.slot.cell].cell.kind != :pointer {
    outlines.push(Outline { path: dot(to_pixel(arrow.path[0]), 4), fill: color, stroke: :paper })
  }

  Part { role: if arrow.has_moved { :moved } else { :arrow }, title, outlines }
}

table arrow_color(is_dangling: Bool, has_moved: Bool, is_from_lost: Bool) -> Color {
  true | _    | _    => :red
  _    | true | _    => :blue
  _    | _    | true => :amber
  _    | _    | _    => :ink
}

fn draw_ghost(figure: Figure, ghost: Arrow) -> Part {
  Part {
    role: :ghost,
    title: "Before this step: {figure.name_of(ghost)}",
    outlines: [
      Outline { path: shaft(ghost.path), stroke: :faint, is_dashed: true },
      Outline { path: head(ghost.path), fill: :paper, stroke: :faint },
    ],
  }
}
