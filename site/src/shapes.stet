// The few shapes that a picture is made of. The page draws them, and an export writes them to a
// file, so both look the same. All sizes here are in pixels.
import ./grid { Point, Rect, unit_height, unit_width }

pub table Color | css: Literal {
  clear         | "none"
  paper         | "#ffffff"
  ink           | "#27303f"
  soft_ink      | "#5d6778"
  faint         | "#a3abb8"
  shade         | "#edf0f5"
  blue          | "#1d5fe0"
  pale_blue     | "#e0ebff"
  red           | "#cf2138"
  pale_red      | "#ffd5da"
  amber         | "#9c5a00"
  pale_amber    | "#fff1d2"
  green         | "#14794a"
  pale_green    | "#c3efd5"
}

pub table Align | css: Literal {
  start         | "start"
  middle        | "middle"
  end           | "end"
}

pub const font: Literal = "ui-monospace, 'SF Mono', Menlo, Consolas, 'DejaVu Sans Mono', monospace"

pub data Outline {
  path: Text,
  fill: Color = :clear,
  stroke: Color = :clear,
  width: F64 = 1.5,
  is_dashed: Bool = false,
}

// `at` is level with the middle of the text.
pub data Label {
  at: Point,
  text: Text,
  color: Color = :ink,
  size: Int = 14,
  align: Align = :start,
  is_bold: Bool = false,
}

pub type Role = box | arrow | moved | ghost | highlight | trail | caption

// One thing in a picture. Its title says in words what its shapes show, and no two are the same.
pub data Part { role: Role, title: Text, outlines: List<Outline>, labels: List<Label> = [] }

const bend_radius = 7
const head_length = 9
const head_half_width = 4

pub fn Outline.dashes(self) -> Literal {
  if @is_dashed { "5 4" } else { "none" }
}

pub fn Label.weight(self) -> Int {
  if @is_bold { 700 } else { 400 }
}

pub fn Label.baseline(self) -> Int { @at.y + (@size + 1) / 3 }

pub fn to_pixel(point: Point) -> Point {
  Point { x: point.x * unit_width, y: point.y * unit_height }
}

pub fn to_pixels(rect: Rect) -> Rect {
  Rect {
    x: rect.x * unit_width,
    y: rect.y * unit_height,
    width: rect.width * unit_width,
    height: rect.height * unit_height,
  }
}

// `top` and `bottom` are the radii of the corners.
pub fn rounded(rect: Rect, top: Int, bottom: Int) -> Text {
  (left, right, high, low) = (rect.x, rect.right(), rect.y, rect.bottom())
  "M{left + top} {high}H{right - top}{arc(top, right, high + top)}V{low - bottom}"
    + "{arc(bottom, right - bottom, low)}H{left + bottom}{arc(bottom, left, low - bottom)}"
    + "V{high + top}{arc(top, left + top, high)}Z"
}

fn arc(radius: Int, x: Int, y: Int) -> Text { "A{radius} {radius} 0 0 1 {x} {y}" }

pub fn dot(center: Point, radius: Int) -> Text {
  rounded(center.as_rect().grown(radius), radius, radius)
}

// The line through the points of a path on the grid, with its bends rounded. It stops short, to
// leave room for the head.
pub fn shaft(path: [Point]) -> Text {
  start = to_pixel(path[0])
  var text = "M{start.x} {start.y}"
  for i in 1..path.size - 1 {
    (before, after) = (path[i].minus(path[i - 1]), path[i + 1].minus(path[i]))
    if before == after { continue }

    // Two bends may be only one unit apart.
    is_tight = i + 2 < path.size and path[i + 2].minus(path[i + 1]) != after
      or i > 1 and path[i - 1].minus(path[i - 2]) != before
    radius = if is_tight { unit_width / 2 } else { bend_radius }
    bend = to_pixel(path[i])
    (from, to) = (bend.plus(before, times: -radius), bend.plus(after, times: radius))
    text.add("L{from.x} {from.y}Q{bend.x} {bend.y} {to.x} {to.y}")
  }

  (tip, heading) = tip_of(path)
  end = tip.plus(heading, times: -head_length)
  "{text}L{end.x} {end.y}"
}

pub fn head(path: [Point]) -> Text {
  (tip, heading) = tip_of(path)
  base = tip.plus(heading, times: -head_length)
  across = Point { x: heading.y, y: heading.x }
  (left, right) =
    (base.plus(across, times: head_half_width), base.plus(across, times: -head_half_width))
  "M{tip.x} {tip.y}L{left.x} {left.y}L{right.x} {right.y}Z"
}

// The tip stays two pixels clear of the box, so that the two outlines don't merge.
fn tip_of(path: [Point]) -> (Point, Point) {
  heading = path[path.size - 1].minus(path[path.size - 2])
  (to_pixel(path[path.size - 1]).plus(heading, times: -2), heading)
}
