// The words that go with an exported figure.
import unicode { display_width }
import ./figure { Diagram }
import ./findings { Finding, findings, mended_breaks }
import ./margin { is_mark_of_line, line_note }
import ./scenes { Scene }
import ./sketch { count_steps, most_lines }
import ./step_words { describe_portion }
import ./story { Mark, Story }
import ./tangles { Medium, tangles }

pub data Caption {
  heading: Text,
  code: Text,
  portion: Text,
  comment: Text,
  mark: Mark,
  findings: List<Finding>,
}

pub fn caption_of(diagram: Diagram, scene: Scene, medium: Medium) -> Caption {
  spec told = diagram.story

  // A figure that stands for a whole call has the mark that the margin gives its line.
  claim if scene is :call(_, last) and told.snapshots[last].instruction is some(instruction) {
    is_mark_of_line(result.mark, told, instruction.line)
  }

  // No figure says "holds" if any step that it stands for breaks an expectation or crashes.
  claim if result.mark == :holds {
    drawn = told.snapshots[scene.last()]
    not drawn.is_troubled() and every it in told.snapshots {
      if scene is :call(_, _)
          and it.instruction is some(instruction)
          and drawn.instruction?.line == instruction.line {
        not it.is_troubled()
      }
    }
  }

  story = diagram.story
  snapshot = story.snapshots[scene.last()]
  is_finished_call =
    scene is :call(_, _) and snapshot.portion is :store(_, _, _) and snapshot.crash is none
  var caption = Caption {
    heading: heading_of(scene),
    code: snapshot.instruction?.code else "",
    portion: if is_finished_call { "" } else { describe_portion(snapshot.portion) },
    comment: snapshot.instruction?.comment else "",
    mark: snapshot.mark(),
    findings: findings(story.sketch, snapshot) + tangles(scene.figure(diagram), medium),
  }

  // The reader can't see a call's earlier stores, so this figure has to speak for them.
  if scene is :call(first, last) and snapshot.instruction is some(instruction) {
    caption.mark = line_note(story, instruction.line).mark
    caption.findings = mended_breaks(story.sketch, story.snapshots[first..=last]) + caption.findings
  }

  caption
}

fn heading_of(scene: Scene) -> Text {
  match scene {
    :step(0) => "Start"
    :call(first, last) if first < last => "Steps {first} to {last}"
    else => "Step {scene.last()}"
  }
}

// What goes under the title. A reviewer can't see the sketch, so it says what was checked and what
// was left out.
pub fn preamble(story: Story) -> List<Text> {
  sketch = story.sketch
  var lines = sketch.checks.map(check => "expect {check.text}")
  if not sketch.mistakes.is_empty() {
    lines.push(
      "Left out, in whole or in part: {sketch.mistakes.size.with_noun("line", "lines")} with a mistake."
    )
  }

  if sketch.mistakes.any(mistake => mistake.line > most_lines) {
    lines.push("Left out: every line after the first {most_lines}.")
  }

  skipped =
    story.last().portion.stores_left() + count_steps(sketch.instructions[story.last().begun..])
  if skipped > 0 {
    lines.push("Left out: {skipped.with_noun("step", "steps")} after the crash.")
  }

  lines
}

pub table verdict_word(mark: Mark) -> Str {
  :holds   => "holds"
  :broken  => "broken"
  :crashed => "crashes"
  else     => ""
}

// Breaks text at its spaces into lines of up to `width` columns, and cuts a longer word. A letter
// such as 链 takes two columns.
pub fn wrap(text: Str, width: Int) -> List<Text> {
  require width > 0

  var lines = List<Text>()
  for word in text.words() {
    if lines.last() is some(line) and display_width(line) + 1 + display_width(word) <= width {
      lines[lines.size - 1].add(" {word}")
      continue
    }

    var piece = "", used = 0
    for letter in unicode.graphemes(word) {
      if used > 0 and used + display_width(letter) > width {
        lines.push(replace(edit piece, ""))
        used = 0
      }

      piece.add(letter)
      used += display_width(letter)
    }

    lines.push(piece)
  }

  lines
}

const not_in_file_names = ascii_set_where(c => c is not ('a'..='z' | '0'..='9' | '_'))

pub fn file_stem(title: Str) -> Text {
  words =
    title.lower_ascii().split_in(not_in_file_names).filter(word => not word.is_empty()).join("-")
  if words.is_empty() { "sketch" } else { words.first_bytes(60) }
}
