// Shows the way that an expectation's reader goes, as if with a highlighter pen.
import ./figure { Figure }
import ./grid { Point }
import ./machine { evaluate }
import ./memory { Slot }
import ./shapes { Color, Label, Outline, Part, dot, shaft, to_pixel }
import ./sketch { Sketch }
import ./story { Snapshot }
import ./walk { walk }

// `hops` are the pointers that the reader follows out of `records`.
pub data Trail { records: List<Int>, hops: List<Slot>, is_broken: Bool }

// The trail of a check, if it has a reader who can set off.
pub fn trail_of(sketch: Sketch, snapshot: Snapshot, check: Int) -> Trail? {
  claim terminates

  memory = snapshot.memory
  rule = sketch.checks[check].expectation.rule
  (from, field) = try rule.reader()
  start = evaluate(memory, :path(from)) catch _ { return none }
  var records = walk(memory, start, field).records
  if records.is_empty() { return none }
  var hops = records.filter_map(cell => memory.cells[cell].find_field(field)
    .map(index => Slot { cell, field: index }))

  // A reader who has a goal stops there.
  if rule is :reaches(_, _, goal) {
    target = evaluate(memory, goal) catch _ { return none }
    if records.find_where(id => target == :to(id)) is some(position) {
      records.truncate(position + 1)
      hops.truncate(position)
    }
  }

  Trail { records, hops, is_broken: snapshot.verdicts[check] is :broken(_) }
}

// The trail of the first broken check that has one.
pub fn broken_trail(sketch: Sketch, snapshot: Snapshot) -> Trail? {
  for check, verdict in snapshot.verdicts {
    if verdict is :broken(_) and trail_of(sketch, snapshot, check) is some(trail) { return trail }
  }

  none
}

// This goes behind the arrows.
pub fn draw_highlight(figure: Figure, trail: Trail) -> Part {
  stroke: Color = if trail.is_broken { :pale_red } else { :pale_green }
  arrows = figure.arrows.filter(arrow => trail.hops.has(arrow.link.slot))
  Part {
    role: :highlight,
    title: "Followed: {arrows.map(arrow => figure.name_of(arrow)).join(", ")}",
    outlines: arrows.map(arrow => Outline { path: shaft(arrow.path), stroke, width: 12.0 }),
  }
}

// Numbers the records on their corners, in the order that the reader meets them.
pub fn draw_numbers(figure: Figure, trail: Trail) -> Part {
  names = trail.records.map(id => figure.boxes[id].cell.name)
  var part = Part { role: :trail, title: "A reader meets {names.join(", ")}", outlines: [] }
  for index, id in trail.records {
    at = to_pixel(figure.boxes[id].rect.corner()).plus(Point { x: -1, y: -1 })
    part.outlines.push(Outline {
      path: dot(at, 9),
      fill: if trail.is_broken { :red } else { :green },
      stroke: :paper,
    })

    part.labels.push(Label {
      at,
      text: "{index + 1}",
      color: :paper,
      size: 11,
      align: :middle,
      is_bold: true,
    })
  }

  part
}
