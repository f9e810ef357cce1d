// Finds the arrows of a figure that a reader could follow to the wrong record, and says where they
// point.
import ./figure { Arrow, Figure }
import ./grid { Point, bends_of, turns_at }

pub type Medium = picture | plain_text

// The last words under a figure, such as "d->prev is b. done->next is c.", if it needs any.
pub fn describe_tangles(figure: Figure, medium: Medium) -> Text? {
  sentences = tangled_arrows(figure.arrows, medium).map(arrow => {
    (slot, target) = (arrow.link.slot, arrow.link.target)
    "{figure.boxes[slot.cell].cell.pointer_name(slot.field)} is {figure.boxes[target].cell.name}."
  })

  if sentences.is_empty() { none } else { sentences.join(" ") }
}

// Whether two paths run along each other or bend at the same spot, or in the plain text, have bends
// that touch.
spec fn are_joined(a: [Point], b: [Point], medium: Medium) -> Bool {
  any i in 1..a.size {
    any j in 1..b.size {
      (a[i - 1] == b[j - 1] and a[i] == b[j])
        or (a[i - 1] == b[j] and a[i] == b[j - 1])
        or (turns_at(a, i) and turns_at(b, j) and are_close(a[i], b[j], medium))
    }
  }
}

spec fn are_close(a: Point, b: Point, medium: Medium) -> Bool {
  (a.x - b.x).abs() + (a.y - b.y).abs() <= if medium == :plain_text { 1 } else { 0 }
}

fn tangled_arrows(arrows: [Arrow], medium: Medium) -> List<Arrow> {
  // An arrow that isn't named is joined only to others that aren't, and that go to its own record.
  // So however often a reader strays from it, she ends up in the right place.
  claim every arrow in arrows {
    result.has(arrow) or every other in arrows {
      if are_joined(arrow.path, other.path, medium) {
        other.link.target == arrow.link.target and not result.has(other)
      }
    }
  }

  spots = arrows.map(arrow => spots_of(arrow, medium))
  knots = knots_of(spots)
  prove every i, a in arrows {
    every j, b in arrows {
      if are_joined(a.path, b.path, medium) { knots[i] == knots[j] }
    }
  } by {
    joined_paths_share_a_spot(a.path, b.path, spots[i], spots[j], medium)
  }

  var tangled = List<Arrow>()
  for index, arrow in arrows {
    invariant every at in 0..index {
      if is_mixed(arrows, knots, at) { tangled.has(arrows[at]) }
    }

    invariant every named in tangled {
      any at in 0..index { arrows[at] == named and is_mixed(arrows, knots, at) }
    }

    if is_mixed(arrows, knots, index) { tangled.push(arrow) }
  }

  tangled
}

// Whether an arrow's knot has one that goes to another record.
fn is_mixed(arrows: [Arrow], knots: [Int], index: Int) -> Bool {
  any at, other in arrows {
    knots[at] == knots[index] and other.link.target != arrows[index].link.target
  }
}

// Gives each arrow a number, which is the same for those that share a spot, even by way of others.
fn knots_of(spots: [List<Point>]) -> List<Int> {
  claim result.size == spots.size
  claim every i, own in spots {
    every j, others in spots {
      every spot in own {
        if others.has(spot) { result[i] == result[j] }
      }
    }
  }

  var knots = List.filled_by(spots.size, index => index)
  var first_at = Map<Point, Int>()
  for index, own in spots {
    invariant knots.size == spots.size and every _, first in first_at { 0 <= first < spots.size }
    invariant every i in 0..index { is_tied(spots[i], i, knots, first_at) }

    for at, spot in own {
      invariant knots.size == spots.size and every _, first in first_at { 0 <= first < spots.size }
      invariant every i in 0..index { is_tied(spots[i], i, knots, first_at) }
      invariant is_tied(own[..at], index, knots, first_at)

      (mine, theirs) = (knots[index], knots[first_at.get_or_insert(spot, index)])
      if mine != theirs {
        knots = knots.map(knot => if knot == theirs { mine } else { knot })
      }
    }
  }

  knots
}

// Whether an arrow is in the same knot as the first arrow at each of these spots.
spec fn is_tied(spots: [Point], index: Int, knots: [Int], first_at: Map<Point, Int>) -> Bool {
  every spot in spots {
    first_at.get(spot) is some(first) and knots.get(first) == knots.get(index)
  }
}

// Where another arrow could be taken for this one, in half units. Two that just cross share none.
fn spots_of(arrow: Arrow, medium: Medium) -> List<Point> {
  claim covers(result, arrow.path, medium)

  path = arrow.path
  var spots = List<Point>()
  for i in 1..path.size {
    invariant every done in 1..i { has_middle(spots, path[done - 1], path[done]) }

    middle = path[i - 1].plus(path[i])
    spots.push(middle)

    // A thick arrow's uprights are written with the same # as its bends.
    if medium == :plain_text and arrow.has_moved and path[i - 1].x == path[i].x {
      spots.extend([Point { ..middle, x: middle.x - 1 }, Point { ..middle, x: middle.x + 1 }])
    }
  }

  bends = bends_of(path)
  for at, bend in bends {
    invariant every i in 1..path.size { has_middle(spots, path[i - 1], path[i]) }
    invariant every done in bends[..at] { covers_bend(spots, done, medium) }

    (x, y) = (2 * bend.x, 2 * bend.y)
    spots.push(Point { x, y })

    // A + or a # seems to go on in all four directions.
    if medium == :plain_text {
      spots.extend([Point { x: x - 1, y }, Point { x: x + 1, y }])
      spots.extend([Point { x, y: y - 1 }, Point { x, y: y + 1 }])
    }
  }

  spots
}

spec fn covers(spots: [Point], path: [Point], medium: Medium) -> Bool {
  every i in 1..path.size {
    has_middle(spots, path[i - 1], path[i])
      and (not turns_at(path, i) or covers_bend(spots, path[i], medium))
  }
}

spec fn covers_bend(spots: [Point], bend: Point, medium: Medium) -> Bool {
  every near: Point {
    if are_close(bend, near, medium) { has_middle(spots, bend, near) }
  }
}

spec fn has_middle(spots: [Point], a: Point, b: Point) -> Bool {
  any spot in spots { spot.x == a.x + b.x and spot.y == a.y + b.y }
}

proof fn joined_paths_share_a_spot(
  a: [Point],
  b: [Point],
  of_a: [Point],
  of_b: [Point],
  medium: Medium,
) {
  require covers(of_a, a, medium) and covers(of_b, b, medium)
  claim if are_joined(a, b, medium) {
    any spot in of_a { of_b.has(spot) }
  }
}
