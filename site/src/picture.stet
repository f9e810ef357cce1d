// Turns a figure into shapes, from the back to the front.
import ./box_picture { draw_box }
import ./figure { Arrow, Figure }
import ./shapes { Color, Outline, Part, dot, head, shaft, to_pixel }
import ./trail { Trail, draw_highlight, draw_numbers }

pub fn draw(figure: Figure, trail: Trail? = none) -> List<Part> {
  var parts = List<Part>()
  if trail is some(way) { parts.push(draw_highlight(figure, way)) }
  if figure.ghost is some(ghost) { parts.push(draw_ghost(figure, ghost)) }
  for box in figure.boxes { parts.push(draw_box(figure, box)) }
  for arrow in figure.arrows.sorted_by(arrow => arrow.has_moved) {
    parts.push(draw_arrow(figure, arrow))
  }

  if trail is some(way) { parts.push(draw_numbers(figure, way)) }
  parts
}

fn draw_arrow(figure: Figure, arrow: Arrow) -> Part {
  color = arrow_color(
    arrow.is_dangling,
    arrow.has_moved,
    figure.boxes[arrow.link.slot.cell].condition == :lost,
  )
  width = if arrow.has_moved { 3.0 } else if arrow.is_dangling { 2.0 } else { 1.5 }
  var title = figure.name_of(arrow)
  if arrow.is_dangling { title.add(", dangling") }
  if arrow.has_moved { title.add(", just set") }
  var outlines: List<Outline> = [
    Outline { path: shaft(arrow.path), stroke: color, width },
    Outline { path: head(arrow.path), fill: color, stroke: color, width: width - 0.5 },
  ]

  // A dot shows which of a record's rows the arrow comes from.
  if figure.boxes[arrow.link.slot.cell].cell.kind != :pointer {
    outlines.push(Outline { path: dot(to_pixel(arrow.path[0]), 4), fill: color, stroke: :paper })
  }

  Part { role: if arrow.has_moved { :moved } else { :arrow }, title, outlines }
}

table arrow_color(is_dangling: Bool, has_moved: Bool, is_from_lost: Bool) -> Color {
  true | _    | _    => :red
  _    | true | _    => :blue
  _    | _    | true => :amber
  _    | _    | _    => :ink
}

fn draw_ghost(figure: Figure, ghost: Arrow) -> Part {
  Part {
    role: :ghost,
    title: "Before this step: {figure.name_of(ghost)}",
    outlines: [
      Outline { path: shaft(ghost.path), stroke: :faint, is_dashed: true },
      Outline { path: head(ghost.path), fill: :paper, stroke: :faint },
    ],
  }
}
