// Chooses the figures of an export. The strip and the plain text are both made from these.
import ./figure { Diagram, Figure }
import ./story { Story }

pub table Detail | label: Str {
  every_store    | "Every store"
  one_per_line   | "One per line"
}

// What one exported figure stands for: a step, or all the steps that ran of a call. The numbers are
// the page's, in which the start is 0.
pub type Scene = step(Int) | call(first: Int, last: Int)

// The step that it's drawn at.
pub table Scene.last(self) -> Int {
  :step(index)   => index
  :call(_, last) => last
}

pub fn scenes_of(story: Story, detail: Detail) -> List<Scene> {
  var scenes = List<Scene>()
  for index, snapshot in story.snapshots {
    if detail == :every_store or snapshot.step?.operation is not some(:call(_)) {
      scenes.push(:step(index))
    } else if snapshot.portion.stores_left() == 0 or snapshot.crash is not none {
      scenes.push(:call(index + 1 - snapshot.portion.number(), index))
    }
  }

  scenes
}

pub fn Scene.figure(self, diagram: Diagram) -> Figure {
  snapshots = diagram.story.snapshots
  match self {
    :step(index) => diagram.figure(snapshots[index])
    :call(first, last) => diagram.figure(snapshots[last]).since(snapshots[first - 1].memory)
  }
}
