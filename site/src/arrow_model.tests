// A plain model of a reader who follows arrows with a finger. It shares no code with the page.
import ./figure { Arrow, Figure }
import ./grid { Point }

// The sentences that must end a figure's: one for each arrow that could lead her to another record.
pub fn owed_by(figure: Figure, is_text: Bool) -> Text {
  arrows = figure.arrows
  var is_unsure = arrows.map(_ => false)
  var joined = List<(Int, Int)>()
  for i, a in arrows {
    for j, b in arrows {
      is_blur = is_text and a.has_moved and b.has_moved and stand_side_by_side(a.path, b.path)
      if i != j and (is_blur or can_stray(a.path, b.path, is_text)) { joined.push((i, j)) }
    }
  }

  // Once she has strayed onto an arrow, she may stray again from that.
  for _ in arrows {
    for (i, j) in joined {
      if arrows[i].link.target != arrows[j].link.target or is_unsure[j] { is_unsure[i] = true }
    }
  }

  var sentences = List<Text>()
  for i, arrow in arrows {
    if is_unsure[i] { sentences.push(sentence_for(figure, arrow)) }
  }

  sentences.join(" ")
}

fn sentence_for(figure: Figure, arrow: Arrow) -> Text {
  owner = figure.boxes[arrow.link.slot.cell].cell
  field = if owner.kind == :pointer { "" } else { "->{owner.fields[arrow.link.slot.field].name}" }
  "{owner.name}{field} is {figure.boxes[arrow.link.target].cell.name}."
}

fn can_stray(a: [Point], b: [Point], is_text: Bool) -> Bool {
  for i in 1..a.size {
    for j in 1..b.size {
      distance = (a[i].x - b[j].x).abs() + (a[i].y - b[j].y).abs()
      if distance > 1 { continue }
      run_along = (a[i] == b[j] and a[i - 1] == b[j - 1]) or (a[i] == b[j - 1] and a[i - 1] == b[j])
      if run_along or (bends(a, i) and bends(b, j) and (distance == 0 or is_text)) { return true }

      // An arrow that doubles back can bend on another's line without running along it.
      if is_text and distance == 0 and (bends(a, i) or bends(b, j)) { return true }
    }
  }

  false
}

// Two thick arrows then make a column of ##, which looks just like bends that touch.
fn stand_side_by_side(a: [Point], b: [Point]) -> Bool {
  any i in 1..a.size {
    a[i].x == a[i - 1].x and any j in 1..b.size {
      b[j].x == b[j - 1].x
        and (a[i].x - b[j].x).abs() == 1
        and min(a[i].y, a[i - 1].y) == min(b[j].y, b[j - 1].y)
    }
  }
}

// It doesn't go straight on, which would leave it two units from where it was.
fn bends(path: [Point], at: Int) -> Bool {
  next = path.get(at + 1) else return false
  (next.x - path[at - 1].x).abs() != 2 and (next.y - path[at - 1].y).abs() != 2
}
