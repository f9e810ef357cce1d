// The words that go with an exported figure.
import ./figure { Diagram }
import ./findings { Finding, findings, mended_breaks }
import ./margin { is_mark_of_line, line_note }
import ./scenes { Scene }
import ./sketch { count_steps, most_lines }
import ./step_words { describe_portion }
import ./story { Mark, Story }
import ./tangles { Medium, tangles }

pub data Caption {
  heading: Text,
  code: Text,
  portion: Text,
  comment: Text,
  mark: Mark,
  findings: List<Finding>,
}

pub fn caption_of(diagram: Diagram, scene: Scene, medium: Medium) -> Caption {
  spec told = diagram.story

  // A figure that stands for a whole call has the mark that the margin gives its line.
  claim if scene is :call(_, last) and told.snapshots[last].instruction is some(instruction) {
    is_mark_of_line(result.mark, told, instruction.line)
  }

  // No figure says "holds" if any step that it stands for breaks an expectation or crashes.
  claim if result.mark == :holds {
    drawn = told.snapshots[scene.last()]
    not drawn.is_troubled() and every it in told.snapshots {
      if scene is :call(_, _)
          and it.instruction is some(instruction)
          and drawn.instruction?.line == instruction.line {
        not it.is_troubled()
      }
    }
  }

  story = diagram.story
  snapshot = story.snapshots[scene.last()]
  is_finished_call =
    scene is :call(_, _) and snapshot.portion is :store(_, _, _) and snapshot.crash is none
  var caption = Caption {
    heading: heading_of(scene),
    code: snapshot.instruction?.code else "",
    portion: if is_finished_call { "" } else { describe_portion(snapshot.portion) },
    comment: snapshot.instruction?.comment else "",
    mark: snapshot.mark(),
    findings: findings(story.sketch, snapshot) + tangles(scene.figure(diagram), medium),
  }

  // The reader can't see a call's earlier stores, so this figure has to speak for them.
  if scene is :call(first, last) and snapshot.instruction is some(instruction) {
    caption.mark = line_note(story, instruction.line).mark
    caption.findings = mended_breaks(story.sketch, story.snapshots[first..=last]) + caption.findings
  }

  caption
}

fn heading_of(scene: Scene) -> Text {
  match scene {
    :step(0) => "Start"
    :call(first, last) if first < last => "Steps {first} to {last}"
    else => "Step {scene.last()}"
  }
}

// What goes under the title. A reviewer can't see the sketch, so it says what was checked and what
// was left out.
pub fn preamble(story: Story) -> List<Text> {
  sketch = story.sketch
  var lines = sketch.checks.map(check => "expect {check.text}")
  if not sketch.mistakes.is_empty() {
    lines.push(
      "Left out, in whole or in part: {sketch.mistakes.size.with_noun("line", "lines")} with a mistake."
    )
  }

  if sketch.mistakes.any(mistake => mistake.line > most_lines) {
    lines.push("Left out: every line after the first {most_lines}.")
  }

  skipped =
    story.last().portion.stores_left() + count_steps(sketch.instructions[story.last().begun..])
  if skipped > 0 {
    lines.push("Left out: {skipped.with_noun("step", "steps")} after the crash.")
  }

  lines
}

pub table verdict_word(mark: Mark) -> Str {
  :holds   => "holds"
  :broken  => "broken"
  :crashed => "crashes"
  else     => ""
}
