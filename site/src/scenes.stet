// Chooses the figures of an export. The strip and the plain text are both made from these.
import ./figure { Diagram, Figure }
import ./memory { Slot }
import ./story { Steps, Story, lines_run_in_order }

pub table Detail | label: Str {
  every_store    | "Every store"
  one_per_line   | "One per line"
}

// What one exported figure stands for: a step, or all the steps that ran of a call. The numbers are
// the page's, in which the start is 0.
pub type Scene = step(Int) | call(first: Int, last: Int)

// The step that it's drawn at.
pub table Scene.last(self) -> Int {
  :step(step)    => step
  :call(_, last) => last
}

spec fn Scene.first(self) -> Int {
  if self is :call(first, _) { first } else { @last() }
}

// Whether a scene has just the steps that ran of one line, and is a call if that line is. Lines are
// counted from 1 among the instructions, so 0 is the start.
spec fn Scene.is_line(self, story: Story, begun: Int) -> Bool {
  0 <= @first() <= @last() < story.snapshots.size
    and (every index, snapshot in story.snapshots {
      (snapshot.begun == begun) == (@first() <= index <= @last())
    })
    and (self is :call(_, _))
      == (story.sketch.instructions.get(begun - 1)?.operation is some(:call(_)))
}

pub fn scenes_of(story: Story, detail: Detail) -> List<Scene> {
  claim if detail == :every_store {
    result.size == story.snapshots.size and every index, scene in result { scene == :step(index) }
  }

  claim if detail == :one_per_line {
    result.size == 1 + story.last().begun
      and every begun, scene in result { scene.is_line(story, begun) }
  }

  // The figure before a call's is of the step before its first.
  claim every index in 1..result.size { result[index - 1].last() == result[index].first() - 1 }

  prove every late in 0..story.snapshots.size {
    every early in 0..=late { story.snapshots[early].begun <= story.snapshots[late].begun }
  } by {
    lines_run_in_order(story, late)
  }

  if detail == :every_store {
    return List.filled_by(story.snapshots.size, step => Scene.step(step))
  }

  var scenes: List<Scene> = [:step(0)]
  for index, instruction in story.sketch.instructions {
    invariant scenes.size == index + 1
      and every begun, scene in scenes { scene.is_line(story, begun) }

    // If the story goes on at all, it goes on with this instruction.
    prove story.last().begun == index
      or story.snapshots.get(scenes[index].last() + 1)?.begun == index + 1

    Steps { first, last } = story.steps_of_line(instruction.line) else break
    scenes.push(if instruction.operation is :call(_) { :call(first, last) } else { :step(last) })
  }

  scenes
}

pub fn Scene.figure(self, diagram: Diagram) -> Figure {
  spec drawn = diagram.figure(diagram.story.snapshots[@last()])

  // A figure's arrows and marks follow from its boxes, so they're those of its step too.
  claim result.boxes == drawn.boxes
  claim if self is :call(first, _) {
    before = diagram.story.snapshots[first - 1].memory
    result.ghost is none
      and (every slot: Slot { result.written.has(slot) == drawn.differs(before, slot) })
      and every arrow in result.arrows { arrow.has_moved == drawn.differs(before, arrow.link.slot) }
  } else {
    identical(result, drawn)
  }

  snapshots = diagram.story.snapshots
  match self {
    :step(step) => diagram.figure(snapshots[step])
    :call(first, last) => diagram.figure(snapshots[last]).since(snapshots[first - 1].memory)
  }
}
