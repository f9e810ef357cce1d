// Looks for one line to move that would make a troubled sketch safe.
import ./machine { apply }
import ./sketch { Sketch }
import ./story { Story, tell }

// Steps that are further apart than this seldom belong to the same change.
const furthest = 6

// Line `from` is to take the place of line `to`, and the lines between them shift over.
pub data Advice { from: Int, to: Int }

// The shortest move after which nothing is broken at any step, and memory ends up as it did. A
// sketch that crashes has no end to compare with.
pub fn advise(story: Story) -> Advice? {
  steps = story.sketch.steps
  trouble = try story.first_trouble()
  if not story.sketch.mistakes.is_empty() { return none }
  for distance in 1..=furthest {
    // Only a move that involves or passes the troubled step can help.
    for early in max(trouble - 1 - distance, 0)..min(trouble, steps.size - distance) {
      for (from, to) in [(early, early + distance), (early + distance, early)] {
        sketch = Sketch { ..story.sketch, steps: moved(steps, from, to) }
        if ends_alike(sketch, story) and mends(tell(sketch), story) {
          return Advice { from: steps[from].line, to: steps[to].line }
        }
      }
    }
  }

  none
}

// An expectation waits for the pointers that it names, so a later `let` could hide a break from it.
fn mends(story: Story, original: Story) -> Bool {
  if story.first_trouble() is not none { return false }
  for was in original.snapshots {
    now = story.snapshots.first_where(snapshot => snapshot.step?.line == was.step?.line)
      else panic("with no crash, every step has a snapshot")
    for check, verdict in was.verdicts {
      if verdict is :broken(_) and now.verdicts[check] is not :holds { return false }
    }
  }

  true
}

// This is much quicker than telling the story, since it judges nothing.
fn ends_alike(sketch: Sketch, original: Story) -> Bool {
  var memory = copy sketch.start
  for step in sketch.steps {
    _ = apply(edit memory, sketch.structs, step.update) catch _ { return false }
  }

  original.last().crash is not none or memory == original.last().memory
}

fn moved<T: Copy + Owned>(items: [T], from: Int, to: Int) -> List<T> {
  var reordered: List<T> = items
  item = reordered.remove(from)
  reordered.insert(to, item)
  reordered
}

pub fn Advice.describe(self) -> Text {
  "Moving line {@from} {if @from < @to { "below" } else { "above" }} line {@to} keeps every expectation at every step."
}

pub fn Advice.apply_to(self, text: Str) -> Text {
  moved(text.split('\n').list().map(line => Text(line)), @from - 1, @to - 1).join("\n")
}
