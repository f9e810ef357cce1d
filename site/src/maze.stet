// Finds a tidy path along the grid for one arrow, by an A* search. It never passes through a box,
// and it avoids turns, crossings and, above all, running along another arrow.
import ./grid { Point, Rect, bounds_of }

pub table Heading | step: Point           | cost: Int {
  east            | Point { x: 1, y: 0 }  | 3
  south           | Point { x: 0, y: 1 }  | 4
  west            | Point { x: -1, y: 0 } | 3
  north           | Point { x: 0, y: -1 } | 4
}

const turn_cost = 10
const crossing_cost = 24
const overlap_cost = 400

// An arrow runs straight for this far at each end, which takes it clear of the box.
const stub = 2

// The room that's left for arrows around the outermost boxes.
const margin = 6

// A point on a box's edge that an arrow may leave or enter by, the way that it's then traveling,
// and how much that's disliked.
pub data Door { at: Point, heading: Heading, cost: Int = 0 }

// The lists have an item for each point of `area`, row by row.
pub type Maze { area: Rect, is_wall: List<Bool> }
data Traffic { goes_across: List<Bool>, goes_down: List<Bool> }

// A way of getting to a point. `parent` is a position among the trails that have been settled.
data Trail {
  at: Point,
  heading: Heading,
  cost: Int,
  estimate: Int,
  parent: Int?,
  has_arrived: Bool = false,
}

pub fn Maze.new(boxes: [Rect]) -> Maze {
  area = bounds_of(boxes).grown(margin)
  var maze = Maze { area, is_wall: List.filled((area.width + 1) * (area.height + 1), false) }
  for box in boxes {
    wall = box.grown(stub - 1)
    for y in wall.y..=wall.bottom() {
      for x in wall.x..=wall.right() { maze.is_wall[maze.index_of(Point { x, y })] = true }
    }
  }

  maze
}

// Returns each point of the path, from one of the exits to one of the entries. `others` are the
// paths that it shares the picture with.
pub fn Maze.find_path(self, exits: [Door], entries: [Door], others: [List<Point>]) -> List<Point> {
  traffic = @traffic_of(others)
  goal = bounds_of(entries.map(door => door.at.plus(door.heading.step, times: -stub).as_rect()))
  var open = Heap<Trail>()
  for door in exits {
    start = Trail { at: door.at, heading: door.heading, cost: door.cost, estimate: 0, parent: none }
    open.push(@advance(start, door.heading, stub, traffic, goal), is_cheaper)
  }

  var settled = List<Trail>()
  var is_settled = List.filled(@is_wall.size * 4, false)
  while open.pop(is_cheaper) is some(trail) {
    if trail.has_arrived { return points_of(trail, settled) }
    state = @index_of(trail.at) * 4 + Int(trail.heading)
    if is_settled[state] { continue }
    is_settled[state] = true
    here = Trail { ..trail, parent: settled.size }
    settled.push(trail)

    for heading in Heading.all {
      if @can_go(trail, heading) {
        open.push(@advance(here, heading, 1, traffic, goal), is_cheaper)
      }
    }

    if not goal.has(trail.at) { continue }
    for door in entries {
      if trail.at.plus(door.heading.step, times: stub) != door.at { continue }
      last = @advance(here, door.heading, stub, traffic, goal)
      cost = last.cost + door.cost
      open.push(Trail { ..last, cost, estimate: cost, has_arrived: true }, is_cheaper)
    }
  }

  panic("the floor leaves a lane round every box")
}

fn is_cheaper(a: Trail, b: Trail) -> Bool {
  a.estimate < b.estimate or (a.estimate == b.estimate and a.cost > b.cost)
}

fn Maze.index_of(self, point: Point) -> Int {
  (point.y - @area.y) * (@area.width + 1) + point.x - @area.x
}

fn Maze.can_go(self, trail: Trail, heading: Heading) -> Bool {
  next = trail.at.plus(heading.step)
  heading != trail.heading.opposite() and @area.has(next) and not @is_wall[@index_of(next)]
}

fn Heading.opposite(self) -> Heading { Heading.all[(Int(self) + 2) % 4] }

fn Maze.advance(
  self,
  trail: Trail,
  heading: Heading,
  distance: Int,
  traffic: Traffic,
  goal: Rect,
) -> Trail {
  var cost = trail.cost
  if heading != trail.heading {
    // A turn on top of another arrow would look like a junction.
    corner = @index_of(trail.at)
    is_taken = traffic.goes_across[corner] or traffic.goes_down[corner]
    cost += if is_taken or heading == trail.heading.opposite() { overlap_cost } else { turn_cost }
  }

  var at = trail.at
  for _ in 0..distance {
    at = at.plus(heading.step)
    index = @index_of(at)
    cost += heading.cost
    if traffic.goes_across[index] {
      cost += if heading.step.y == 0 { overlap_cost } else { crossing_cost }
    }

    if traffic.goes_down[index] {
      cost += if heading.step.x == 0 { overlap_cost } else { crossing_cost }
    }
  }

  across = max(max(goal.x - at.x, at.x - goal.right()), 0)
  down = max(max(goal.y - at.y, at.y - goal.bottom()), 0)
  estimate = cost + across * Heading.east.cost + down * Heading.south.cost
  Trail { at, heading, cost, estimate, parent: trail.parent }
}

fn Maze.traffic_of(self, paths: [List<Point>]) -> Traffic {
  var traffic = Traffic {
    goes_across: List.filled(@is_wall.size, false),
    goes_down: List.filled(@is_wall.size, false),
  }

  for path in paths {
    for i in 1..path.size {
      edit lane = if path[i].y == path[i - 1].y { traffic.goes_across } else { traffic.goes_down }
      lane[@index_of(path[i - 1])] = true
      lane[@index_of(path[i])] = true
    }
  }

  traffic
}

// The first and last moves are stubs, and those between are single steps.
fn points_of(last: Trail, settled: [Trail]) -> List<Point> {
  var points = List<Point>()
  var trail = last
  loop {
    distance = if trail.has_arrived or trail.parent is none { stub } else { 1 }
    for back in 0..distance { points.push(trail.at.plus(trail.heading.step, times: -back)) }
    parent = trail.parent else break
    trail = settled[parent]
  }

  points.push(trail.at.plus(trail.heading.step, times: -stub))
  points.reversed()
}
