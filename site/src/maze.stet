// Finds a tidy path along the grid for one arrow, by an A* search. It never passes through a box,
// and it avoids turns, crossings and, above all, running along another arrow.
import ./grid { Point, Rect, bends_of, bounds_of }

pub table Heading | step: Point           | cost: Int {
  east            | Point { x: 1, y: 0 }  | 3
  south           | Point { x: 0, y: 1 }  | 4
  west            | Point { x: -1, y: 0 } | 3
  north           | Point { x: 0, y: -1 } | 4
}

const turn_cost = 15
const crossing_cost = 18
const touching_cost = 120
const overlap_cost = 400

// An arrow runs straight for this far at each end, which takes it clear of the box.
const stub = 2

// The room that's left for arrows around the outermost boxes.
const margin = 6

// A point on a box's edge that an arrow may leave or enter by, the way that it's then traveling,
// and how much that's disliked.
pub data Door { at: Point, heading: Heading, cost: Int = 0 }

// A run of snapshots that show an arrow. Arrows that never meet may share a lane.
pub data Span { first: Int, last: Int }

// The search takes care over `patience` points. After that it hurries to the goal, however
// untidily.
pub data Request { exits: List<Door>, entries: List<Door>, lifetime: List<Span>, patience: Int }

// `path` has each point from an exit to an entry, and `searched` counts the points that were tried.
pub data Route { path: List<Point>, searched: Int, shares_lane: Bool }

// `is_wall` has an item for each point of `area`, row by row. `traffic` says when each lane is
// used, and `beside_bends` when each point is next to a bend.
pub type Maze {
  area: Rect,
  is_wall: List<Bool>,
  traffic: Map<Int, List<Span>> = Map(),
  beside_bends: Map<Point, List<Span>> = Map(),
}

// A way of getting to a point. `remaining` is the least that the rest of the way can cost, and
// `parent` is a position among the attempts that have been settled.
data Attempt {
  at: Point,
  heading: Heading,
  cost: Int,
  remaining: Int = 0,
  parent: Int? = none,
  has_arrived: Bool = false,
}

pub fn Maze.new(boxes: [Rect]) -> Maze {
  area = bounds_of(boxes).grown(margin)
  var maze = Maze { area, is_wall: List.filled((area.width + 1) * (area.height + 1), false) }
  for box in boxes {
    wall = box.grown(stub - 1)
    for y in wall.y..=wall.bottom() {
      for x in wall.x..=wall.right() { maze.is_wall[maze.index_of(Point { x, y })] = true }
    }
  }

  maze
}

// Later paths will keep off this one.
pub fn Maze.add_path(edit self, request: Request) -> Route {
  (path, searched) = @search(request)
  var lanes = List<(Point, Bool)>()
  for index, point in path {
    neighbors = path[max(index - 1, 0)..min(index + 2, path.size)]
    for is_level in [true, false] {
      if neighbors.any(other => other != point and (other.y == point.y) == is_level) {
        lanes.push((point, is_level))
      }
    }
  }

  shares_lane = lanes.any(((point, is_level)) => @is_used(point, is_level, request.lifetime))
  for (point, is_level) in lanes {
    @traffic.get_or_insert(@lane_at(point, is_level), []).extend(request.lifetime)
  }

  for bend in bends_of(path) {
    for heading in Heading.all {
      @beside_bends.get_or_insert(bend.plus(heading.step), []).extend(request.lifetime)
    }
  }

  Route { path, searched, shares_lane }
}

fn Maze.search(self, request: Request) -> (List<Point>, Int) {
  goal = bounds_of(request.entries.map(door => door.approach().as_rect()))
  starts = request.exits.map(door => {
    @advance(
      Attempt { at: door.at, heading: door.heading, cost: door.cost },
      door.heading,
      stub,
      request,
      goal,
    )
  })

  var open = Heap.of(starts, is_cheaper)
  var settled = List<Attempt>()
  var seen = Set<Int>()
  while open.pop((a, b) => comes_first(a, b, settled.size > request.patience)) is some(attempt) {
    if attempt.has_arrived { return (points_of(attempt, settled), settled.size) }
    state = @index_of(attempt.at) * Heading.all.size + Int(attempt.heading)
    if seen.has(state) { continue }
    seen.add(state)
    for next in @moves_from(Attempt { ..attempt, parent: settled.size }, request, goal) {
      open.push(next, (a, b) => comes_first(a, b, settled.size > request.patience))
    }

    if settled.size == request.patience { open = Heap.of(open.into_list(), is_nearer) }
    settled.push(attempt)
  }

  panic("the floor leaves a lane round every box")
}

fn comes_first(a: Attempt, b: Attempt, is_hurried: Bool) -> Bool {
  if is_hurried { is_nearer(a, b) } else { is_cheaper(a, b) }
}

fn is_cheaper(a: Attempt, b: Attempt) -> Bool {
  lead = b.cost + b.remaining - (a.cost + a.remaining)
  lead > 0 or (lead == 0 and a.remaining < b.remaining)
}

fn is_nearer(a: Attempt, b: Attempt) -> Bool {
  if a.has_arrived != b.has_arrived { return a.has_arrived }
  a.remaining < b.remaining or (a.remaining == b.remaining and a.cost < b.cost)
}

fn Maze.moves_from(self, here: Attempt, request: Request, goal: Rect) -> List<Attempt> {
  var moves = List<Attempt>()
  for heading in Heading.all {
    next = here.at.plus(heading.step)
    if heading == here.heading.opposite() or not @area.has(next) or @is_wall[@index_of(next)] {
      continue
    }

    moves.push(@advance(here, heading, 1, request, goal))
  }

  if here.remaining > 0 { return moves }
  for door in request.entries {
    if door.approach() != here.at { continue }
    last = @advance(here, door.heading, stub, request, goal)
    moves.push(Attempt { ..last, cost: last.cost + door.cost, has_arrived: true })
  }

  moves
}

fn Maze.advance(
  self,
  from: Attempt,
  heading: Heading,
  distance: Int,
  request: Request,
  goal: Rect,
) -> Attempt {
  is_level = heading.step.y == 0
  var cost = from.cost
  if heading != from.heading {
    // A turn on top of another arrow would look like a junction.
    is_taken = @is_used(from.at, is_level, request.lifetime)
    cost += if is_taken or heading == from.heading.opposite() { overlap_cost } else { turn_cost }

    // In the plain text, two bends that touch look like one line.
    if @beside_bends.get(from.at) is some(users) and meet(users, request.lifetime) {
      cost += touching_cost
    }
  }

  var at = from.at
  for _ in 0..distance {
    at = at.plus(heading.step)
    cost += heading.cost
    if @is_used(at, is_level, request.lifetime) { cost += overlap_cost }
    if @is_used(at, not is_level, request.lifetime) { cost += crossing_cost }
  }

  across = max(max(goal.x - at.x, at.x - goal.right()), 0)
  down = max(max(goal.y - at.y, at.y - goal.bottom()), 0)
  remaining = across * Heading.east.cost + down * Heading.south.cost
  Attempt { at, heading, cost, remaining, parent: from.parent }
}

fn Maze.is_used(self, point: Point, is_level: Bool, during: [Span]) -> Bool {
  users = @traffic.get(@lane_at(point, is_level)) else return false
  meet(users, during)
}

fn meet(users: [Span], during: [Span]) -> Bool {
  users.any(user => during.any(span => user.first <= span.last and span.first <= user.last))
}

fn Maze.index_of(self, point: Point) -> Int {
  (point.y - @area.y) * (@area.width + 1) + point.x - @area.x
}

// Two lanes pass through each point, one level and one upright.
fn Maze.lane_at(self, point: Point, is_level: Bool) -> Int {
  2 * @index_of(point) + if is_level { 0 } else { 1 }
}

fn Heading.opposite(self) -> Heading { Heading.all[(Int(self) + 2) % 4] }

// Where an arrow starts its last straight run to this entry.
fn Door.approach(self) -> Point { @at.plus(@heading.step, times: -stub) }

// The first and last moves are stubs, and those between are single steps.
fn points_of(last: Attempt, settled: [Attempt]) -> List<Point> {
  var points = List<Point>()
  var attempt = last
  loop {
    distance = if attempt.has_arrived or attempt.parent is none { stub } else { 1 }
    for back in 0..distance {
      points.push(attempt.at.plus(attempt.heading.step, times: -back))
    }

    parent = attempt.parent else break
    attempt = settled[parent]
  }

  points.push(attempt.at.plus(attempt.heading.step, times: -stub))
  points.reversed()
}
