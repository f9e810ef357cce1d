// The marks that go beside the lines of a sketch.
import ./findings { damage, findings }
import ./sketch { Sketch }
import ./step_words { at_store, describe_portion }
import ./story { Mark, Snapshot, Story }

pub data Note {
  key line: Int,
  mark: Mark,
  text: Text,
  has_lost: Bool = false,
  has_dangling: Bool = false,
}

// Whether a mark is the worst of those of a line's steps.
pub spec fn is_mark_of_line(mark: Mark, story: Story, line: Int) -> Bool {
  crashes = any it in story.snapshots { it.instruction?.line == line and it.crash is not none }
  is_troubled = any it in story.snapshots { it.instruction?.line == line and it.is_troubled() }
  has_held = any it in story.snapshots { it.instruction?.line == line and it.verdicts.has(:holds) }
  mark is not (:not_run | :unreadable)
    and (mark == :crashed) == crashes
    and (mark is :crashed | :broken) == is_troubled
    and (mark == :holds) == (has_held and not is_troubled)
}

// A line's icons are those of its last step.
spec fn is_for_line(note: Note, story: Story, line: Int) -> Bool {
  last = story.snapshots.find_last_where(it => it.instruction?.line == line)
    else return note.line == line and note.mark == :not_run
  note.line == line
    and is_mark_of_line(note.mark, story, line)
    and note.has_lost == (story.snapshots[last].lost.size > 0)
    and note.has_dangling == (story.snapshots[last].dangling.size > 0)
}

spec fn is_for_check(note: Note, story: Story, index: Int) -> Bool {
  is_broken = any snapshot in story.snapshots { snapshot.verdicts[index] is :broken(_) }
  has_held = any snapshot in story.snapshots { snapshot.verdicts[index] == :holds }
  note.line == story.sketch.checks[index].line
    and (note.mark == :broken) == is_broken
    and (note.mark == :holds) == (has_held and not is_broken)
}

// There's a note for each instruction, expectation and mistake, in the order of their lines.
pub fn notes(story: Story) -> List<Note> {
  spec sketch = story.sketch
  claim result.size == sketch.mistakes.size + sketch.instructions.size + sketch.checks.size
  claim every mistake in sketch.mistakes {
    any note in result { note.line == mistake.line and note.mark == :unreadable }
  }

  claim every instruction in sketch.instructions {
    any note in result { is_for_line(note, story, instruction.line) }
  }

  claim every index in 0..sketch.checks.size {
    any note in result { is_for_check(note, story, index) }
  }

  // No line gets a tick if any of its steps breaks an expectation or crashes.
  claim every note in result {
    if note.mark == :holds and every check in sketch.checks { check.line != note.line } {
      every it in story.snapshots { it.instruction?.line != note.line or not it.is_troubled() }
    }
  }

  var found = story.sketch.mistakes.map(mistake => Note {
    line: mistake.line,
    mark: :unreadable,
    text: mistake.message,
  })

  for instruction in story.sketch.instructions { found.push(line_note(story, instruction.line)) }
  for index in 0..story.sketch.checks.size { found.push(check_note(story, index)) }
  found.sorted_by(note => note.line)
}

// The note for the line of an instruction.
pub fn line_note(story: Story, line: Int) -> Note {
  claim is_for_line(result, story, line)

  steps = story.steps_of_line(line)
    else return Note { line, mark: :not_run, text: "It isn't run, because of the crash above." }

  worst = worst_of(story.snapshots[steps.first..=steps.last])
  end = story.snapshots[steps.last]
  Note {
    line,
    mark: worst.mark(),
    text: describe_line(story.sketch, worst, end),
    has_lost: not end.lost.is_empty(),
    has_dangling: not end.dangling.is_empty(),
  }
}

fn describe_line(sketch: Sketch, worst: Snapshot, end: Snapshot) -> Text {
  var sentences = findings(sketch, worst).map(finding => finding.text)
  match worst.mark() {
    :holds => sentences.insert(0, "The expectations hold.")
    :unchecked => sentences.insert(0, "No expectation applies here.")
    _ if worst.portion is :store(_, _, _) =>
      sentences.insert(0, "Store {describe_portion(worst.portion)}.")
    else => {}
  }

  // This explains the icons.
  if worst.portion.number() < end.portion.number() and not damage(end).is_empty() {
    sentences.push("After the call: {damage(end).map(finding => finding.text).join(" ")}")
  }

  sentences.join(" ")
}

// A crash, or else the first break, or else the last at which anything holds, or else the last.
fn worst_of(snapshots: [Snapshot]) -> read Snapshot {
  snapshots.first_where(it => it.mark() == :crashed)
    else snapshots.first_where(it => it.mark() == :broken)
    else snapshots.last_where(it => it.mark() == :holds)
    else snapshots[snapshots.size - 1]
}

fn check_note(story: Story, check: Int) -> Note {
  claim is_for_check(result, story, check)

  line = story.sketch.checks[check].line
  verdicts = story.snapshots.map(snapshot => snapshot.verdicts[check])
  if verdicts.find_where(verdict => verdict is :broken(_)) is some(step) {
    when = match story.snapshots[step].portion {
      _ if step == 0 => "at the start"
      :store(_, _, _) => "by line {story.line_of(step)}{at_store(story.snapshots[step])}"
      else => "after line {story.line_of(step)}"
    }

    return Note { line, mark: :broken, text: "It's first broken {when}." }
  }

  if verdicts.has(:holds) {
    return Note { line, mark: :holds, text: "It's never broken." }
  }

  Note { line, mark: :unchecked, text: "It isn't checked, because of the crash." }
}
