// Diagrams are laid out on a grid of whole units. A unit is one character of a plain-text diagram,
// so the picture and the text can share their boxes and their arrows.

pub const unit_width = 9
pub const unit_height = 12

pub data Point { x: Int, y: Int }

// Its edges are on the grid's lines, from x to x + width inclusive.
pub data Rect { x: Int, y: Int, width: Int, height: Int }

pub fn Point.plus(self, offset: Point, times: Int = 1) -> Point {
  Point { x: @x + offset.x * times, y: @y + offset.y * times }
}

pub fn Point.minus(self, other: Point) -> Point { @plus(other, times: -1) }
pub fn Point.as_rect(self) -> Rect { Rect { x: @x, y: @y, width: 0, height: 0 } }

// Whether a point of a path isn't midway between its neighbors.
pub spec fn turns_at(path: [Point], at: Int) -> Bool {
  0 < at < path.size - 1
    and (path[at - 1].x + path[at + 1].x != 2 * path[at].x
      or path[at - 1].y + path[at + 1].y != 2 * path[at].y)
}

pub fn bends_of(path: [Point]) -> List<Point> {
  claim every at in 0..path.size {
    if turns_at(path, at) { result.has(path[at]) }
  }

  var bends = List<Point>()
  for i in 1..path.size - 1 {
    if path[i].minus(path[i - 1]) != path[i + 1].minus(path[i]) { bends.push(path[i]) }
  }

  bends
}

pub fn Rect.right(self) -> Int { @x + @width }
pub fn Rect.bottom(self) -> Int { @y + @height }
pub fn Rect.middle(self) -> Int { @x + @width / 2 }
pub fn Rect.corner(self) -> Point { Point { x: @x, y: @y } }
pub fn Rect.moved_to(self, corner: Point) -> Rect { Rect { ..self, x: corner.x, y: corner.y } }

pub fn Rect.has(self, point: Point) -> Bool {
  @x <= point.x <= @right() and @y <= point.y <= @bottom()
}

pub fn Rect.grown(self, margin: Int) -> Rect {
  Rect { x: @x - margin, y: @y - margin, width: @width + 2 * margin, height: @height + 2 * margin }
}

// The smallest rectangle that holds them all.
pub fn bounds_of(rects: [Rect]) -> Rect {
  x = rects.map(rect => rect.x).min() else 0
  y = rects.map(rect => rect.y).min() else 0
  right = rects.map(rect => rect.right()).max() else 0
  bottom = rects.map(rect => rect.bottom()).max() else 0
  Rect { x, y, width: right - x, height: bottom - y }
}
