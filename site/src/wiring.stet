// Routes each arrow of a story once, so that an arrow stays still for as long as its pointer does.
import ./floor { Floor }
import ./grid { Point, Rect }
import ./layout { row_height }
import ./maze { Door, Maze, Request, Span }
import ./memory { Cell, Memory, Slot }
import ./story { Story }

pub data Link { slot: Slot, target: Int }

// The points that may be searched with care, for all the arrows together. This keeps a crowded
// sketch from stalling the page.
const effort = 60_000

// More would seldom help, and a sketch with no room takes them all at each keystroke.
const most_retries = 3

// `blocked` are the arrows that had to run along an earlier one.
data Wiring { paths: Map<Link, List<Point>> = Map(), blocked: List<Link> = [], searched: Int = 0 }

pub fn wire(story: Story, floor: Floor) -> Map<Link, List<Point>> {
  cells = story.last().memory.cells
  lifetimes = find_lifetimes(story)

  // Early arrows go first, and short ones among those, so that they get the straightest paths.
  var links = lifetimes.keys().sorted_by(link => (lifetimes[link][0].first, length(link, floor)))
  var best = route(links, lifetimes, cells, floor)

  // They may leave a later one no way out of its row. Then it goes first, and they go round it.
  var blocked = copy best.blocked, searched = best.searched
  for _ in 0..most_retries {
    if blocked.is_empty() or searched + best.searched > effort { break }
    links = blocked + links.filter(link => not blocked.has(link))
    wiring = route(links, lifetimes, cells, floor)
    blocked = copy wiring.blocked
    searched += wiring.searched
    if blocked.size < best.blocked.size { best = wiring }
  }

  best.paths
}

fn route(links: [Link], lifetimes: Map<Link, List<Span>>, cells: [Cell], floor: Floor) -> Wiring {
  var maze = Maze(floor.boxes.values())
  var wiring = Wiring {}
  for done, link in links {
    // An arrow that's hurried may run along another, so it shares the effort that's left over.
    patience = max(effort / links.size, (effort - wiring.searched) / (links.size - done))
    found = maze.add_path(Request {
      exits: exits_of(cells[link.slot.cell], floor.box(link.slot.cell), link.slot.field),
      entries: entries_of(floor.box(link.target)),
      lifetime: lifetimes[link],
      patience,
    })

    if found.shares_lane { wiring.blocked.push(link) }
    wiring.searched += found.searched
    wiring.paths[link] = found.path
  }

  wiring
}

spec fn is_in(memory: Memory, link: Link) -> Bool {
  memory.has_slot(link.slot) and memory.value_at(link.slot) == :to(link.target)
}

pub fn links_of(memory: Memory) -> List<Link> {
  claim every link: Link { result.has(link) == is_in(memory, link) }

  var links = List<Link>()
  for id, cell in memory.cells {
    for index, field in cell.fields {
      invariant every link: Link {
        links.has(link) == (link.slot.is_before(id, index) and is_in(memory, link))
      }

      if field.value is :to(target) {
        links.push(Link { slot: Slot { cell: id, field: index }, target })
      }
    }
  }

  links
}

fn find_lifetimes(story: Story) -> Map<Link, List<Span>> {
  var lifetimes = Map<Link, List<Span>>()
  for index, snapshot in story.snapshots {
    for link in links_of(snapshot.memory) {
      edit spans = lifetimes.get_or_insert(link, [])
      if spans.last()?.last == index - 1 {
        spans[spans.size - 1].last = index
      } else {
        spans.push(Span { first: index, last: index })
      }
    }
  }

  lifetimes
}

fn length(link: Link, floor: Floor) -> Int {
  (from, to) = (floor.box(link.slot.cell), floor.box(link.target))
  (from.middle() - to.middle()).abs() + 2 * (from.y - to.y).abs()
}

// The line through the middle of a field's row.
pub fn field_y(box: Rect, field: Int) -> Int { box.y + row_height * (field + 1) + 1 }

fn exits_of(cell: Cell, box: Rect, field: Int) -> List<Door> {
  is_pointer = cell.kind == :pointer
  y = if is_pointer { box.y + 1 } else { field_y(box, field) }

  // If either side would do, a field's arrow leaves by the one that's kept free for it.
  var doors: List<Door> = [
    Door { at: Point { x: box.right(), y }, heading: :east, cost: field % 2 },
    Door { at: Point { x: box.x, y }, heading: :west, cost: 1 - field % 2 },
  ]

  if is_pointer {
    doors.push(Door { at: Point { x: box.middle(), y: box.bottom() }, heading: :south })
    doors.push(Door { at: Point { x: box.middle(), y: box.y }, heading: :north })
  }

  doors
}

fn entries_of(box: Rect) -> List<Door> {
  var doors = List<Door>()
  reach = (box.width / 2 - 2) / 2
  for offset in -reach..=reach {
    // Being off center has to cost more than the steps that it saves, or no arrow would be
    // centered.
    (x, cost) = (box.middle() + 2 * offset, 7 * offset.abs())
    doors.push(Door { at: Point { x, y: box.y }, heading: :south, cost })
    doors.push(Door { at: Point { x, y: box.bottom() }, heading: :north, cost })
  }

  // Each field's row can be entered from one side only, which keeps the other free for its own
  // arrow. The sides alternate, so that next and prev run straight between neighbors.
  for depth in 1..box.height {
    (row, is_between_rows) = (depth / row_height, depth % row_height == 0)
    (y, cost) = (box.y + depth, if is_between_rows { 30 } else if row == 0 { 16 } else { 9 })
    if is_between_rows or row == 0 or row % 2 == 1 {
      doors.push(Door { at: Point { x: box.x, y }, heading: :east, cost })
    }

    if is_between_rows or row % 2 == 0 {
      doors.push(Door { at: Point { x: box.right(), y }, heading: :west, cost })
    }
  }

  doors
}
