// Hands out places for boxes, so that none is ever moved and no two are too close.
import ./grid { Point, Rect }

// This leaves a lane for arrows all the way round each box.
const clearance = 4

const nearest_first: List<Point> = offsets_by_distance()

pub type Floor { pub readonly boxes: Map<Int, Rect> = Map() }
  claim every id, box in @boxes {
    every other_id, other in @boxes { id == other_id or are_apart(box, other) }
  }
  claim every id, box in @boxes {
    every other_id, other in @boxes { id == other_id or not overlap(box, other) }
  }

// This calls none of the code, so a slip in Rect's methods can't hide an overlap.
spec fn overlap(a: Rect, b: Rect) -> Bool {
  a.x <= b.x + b.width and b.x <= a.x + a.width and a.y <= b.y + b.height and b.y <= a.y + a.height
}

pub fn Floor.new() -> Floor { Floor {} }

pub fn are_apart(a: Rect, b: Rect) -> Bool {
  claim if result {
    every point: Point { not (a.has(point) and b.has(point)) }
  }

  a.right() + clearance <= b.x
    or b.right() + clearance <= a.x
    or a.bottom() + clearance <= b.y
    or b.bottom() + clearance <= a.y
}

pub fn Floor.box(self, id: Int) -> Rect { @boxes.get(id) else panic("every cell has a box") }

// Puts a box as near to `wish` as there's room, unless it has a place already.
pub fn Floor.place(edit self, id: Int, wish: Rect) {
  claim @boxes.has(id)
  claim every other_id, other in old @boxes { @boxes.get(other_id) == other }

  if @boxes.has(id) { return }
  for offset in nearest_first {
    box = wish.moved_to(wish.corner().plus(offset))
    if @boxes.all((_, other) => are_apart(box, other)) {
      @boxes[id] = box
      return
    }
  }

  var y = wish.y
  for _, other in @boxes {
    invariant every done, box in @boxes { _rest.has(done) or box.bottom() + clearance <= y }

    y = max(y, other.bottom() + clearance)
  }

  @boxes[id] = Rect { ..wish, y }
}

// The offsets are even, which keeps the rows of neighboring boxes in line.
fn offsets_by_distance() -> List<Point> {
  var offsets = List<Point>()
  for y in -12..=12 by 2 {
    for x in -30..=30 by 2 { offsets.push(Point { x, y }) }
  }

  offsets.sorted_by(offset => (offset.x.abs() + 3 * offset.y.abs(), -offset.y, -offset.x))
}
