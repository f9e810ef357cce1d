// The words that go with an exported figure.
import ./figure { Figure }
import ./findings { Finding, findings_under, mended_breaks }
import ./margin { is_mark_of_line, line_note }
import ./scenes { Scene }
import ./sketch { count_steps, most_lines }
import ./step_words { describe_portion }
import ./story { Mark, Snapshot, Story }
import ./tangles { Medium }

pub data Caption {
  heading: Text,
  code: Text,
  portion: Text,
  comment: Text,
  mark: Mark,
  findings: List<Finding>,
}

// `figure` is the scene's own.
pub fn caption_of(story: Story, scene: Scene, figure: Figure, medium: Medium) -> Caption {
  // A figure that stands for a whole call has the mark that the margin gives its line.
  claim if scene is :call(_, last) and story.snapshots[last].instruction is some(instruction) {
    is_mark_of_line(result.mark, story, instruction.line)
  }

  // No figure says "holds" if any step that it stands for breaks an expectation or crashes.
  claim if result.mark == :holds {
    drawn = story.snapshots[scene.last()]
    not drawn.is_troubled() and every it in story.snapshots {
      if scene is :call(_, _)
          and it.instruction is some(instruction)
          and drawn.instruction?.line == instruction.line {
        not it.is_troubled()
      }
    }
  }

  snapshot = story.snapshots[scene.last()]
  found = findings_under(story.sketch, snapshot, figure, medium)
  match scene {
    :step(step) => step_caption(snapshot, step, found)
    :call(first, last) => call_caption(story, first, last, found)
  }
}

fn step_caption(snapshot: Snapshot, step: Int, take findings: List<Finding>) -> Caption {
  Caption {
    heading: if step == 0 { "Start" } else { "Step {step}" },
    code: snapshot.instruction?.code else "",
    portion: describe_portion(snapshot.portion),
    comment: snapshot.instruction?.comment else "",
    mark: snapshot.mark(),
    findings,
  }
}

// The reader can't see a call's earlier stores, so its caption has to speak for them.
fn call_caption(story: Story, first: Int, last: Int, at_last: [Finding]) -> Caption {
  end = story.snapshots[last]
  call = end.instruction else panic("only the start has no instruction")
  has_made_every_store = end.portion is :store(_, _, _) and end.crash is none
  Caption {
    heading: if first < last { "Steps {first} to {last}" } else { "Step {last}" },
    code: call.code,
    portion: if has_made_every_store { "" } else { describe_portion(end.portion) },
    comment: call.comment,
    mark: line_note(story, call.line).mark,
    findings: mended_breaks(story.sketch, story.snapshots[first..=last]) + at_last,
  }
}

// What goes under the title. A reviewer can't see the sketch, so it says what was checked and what
// was left out.
pub fn preamble(story: Story) -> List<Text> {
  sketch = story.sketch
  var lines = sketch.checks.map(check => "expect {check.text}")
  if not sketch.mistakes.is_empty() {
    lines.push(
      "Left out, in whole or in part: {sketch.mistakes.size.with_noun("line", "lines")} with a mistake."
    )
  }

  if sketch.mistakes.any(mistake => mistake.line > most_lines) {
    lines.push("Left out: every line after the first {most_lines}.")
  }

  skipped =
    story.last().portion.stores_left() + count_steps(sketch.instructions[story.last().begun..])
  if skipped > 0 {
    lines.push("Left out: {skipped.with_noun("step", "steps")} after the crash.")
  }

  lines
}

pub table verdict_word(mark: Mark) -> Str {
  :holds   => "holds"
  :broken  => "broken"
  :crashed => "crashes"
  else     => ""
}
