// Gives each cell of a story one box, which it keeps at every step. A box's place depends only on
// what came before it, so writing another step moves nothing that's already drawn.
import ./floor { Floor }
import ./grid { Point, Rect, bounds_of }
import ./memory { Cell, Memory }
import ./story { Story }

const longest_row = 6
const column_gap = 6
const row_gap = 6
const pointer_gap = 4

// The name and each field take a row of this height.
pub const row_height = 2

pub fn lay_out(story: Story) -> Floor {
  var floor = Floor()
  for id, cell in story.last().memory.cells {
    if story.sketch.pins.get(cell.name) is some(corner) {
      floor.place(id, size_of(cell).moved_to(corner))
    }
  }

  place_rows(edit floor, story.sketch.start, story.sketch.rows)
  records = bounds_of(story.sketch.rows.flat_map(row => row.map(id => floor.box(id))))
  for snapshot in story.snapshots {
    for id, cell in snapshot.memory.cells {
      if floor.boxes.has(id) { continue }
      floor.place(id, wish_for(cell, floor, records, is_declared: snapshot.instruction is none))
    }
  }

  floor
}

// Where a box would land if it were dragged by `offset`, with the others staying put.
pub fn landing(floor: Floor, id: Int, offset: Point) -> Rect {
  var others = Floor()
  for other, box in floor.boxes {
    if other != id { others.place(other, box) }
  }

  box = floor.box(id)
  others.place(id, box.moved_to(box.corner().plus(offset)))
  others.box(id)
}

// Each row is centered, so that rows of one, two and three records look like a tree.
fn place_rows(edit floor: Floor, memory: Memory, rows: [List<Int>]) {
  var y = 0
  for paragraph in rows {
    for row in paragraph.chunks(longest_row) {
      sizes = row.map(id => size_of(memory.cells[id]))
      var x = -(sizes.sum(size => size.width + column_gap) - column_gap) / 2
      for index, size in sizes {
        floor.place(row[index], Rect { ..size, x, y })
        x += size.width + column_gap
      }

      y += bounds_of(sizes).height + row_gap
    }
  }
}

// A root pointer goes above its first target, and a local one below. A new record goes under the
// declared ones.
fn wish_for(cell: Cell, floor: Floor, records: Rect, is_declared: Bool) -> Rect {
  size = size_of(cell)
  is_pointer = cell.kind == :pointer
  anchor = if is_pointer and cell.fields[0].value is :to(target) {
    floor.box(target)
  } else {
    records
  }

  gap = if is_pointer { pointer_gap } else { row_gap }
  y = if is_declared { anchor.y - gap - size.height } else { anchor.bottom() + gap }
  Rect { ..size, x: anchor.middle() - size.width / 2, y }
}

// A record has room for a word such as "freed" beside its name, and "POISON" beside each field.
fn size_of(cell: Cell) -> Rect {
  if cell.kind == :pointer {
    return Rect { x: 0, y: 0, width: even(max(cell.name.size, 5) + 3), height: row_height }
  }

  longest = cell.fields.map(field => field.name.size).max() else 0
  width = even(max(max(cell.name.size, longest), 4) + 8)
  Rect { x: 0, y: 0, width, height: row_height * (cell.fields.size + 1) }
}

fn even(number: Int) -> Int { number + number % 2 }
