// The marks that go beside the lines of a sketch.
import ./report { findings }
import ./sketch { Sketch }
import ./story { Mark, Snapshot, Story }

pub data Note {
  key line: Int,
  mark: Mark,
  text: Text,
  has_lost: Bool = false,
  has_dangling: Bool = false,
}

spec fn is_for_step(note: Note, story: Story, index: Int) -> Bool {
  note.line == story.sketch.steps[index].line and match story.snapshots.get(index + 1) {
    some(snapshot) => note.mark == snapshot.mark()
      and note.has_lost == (snapshot.lost.size > 0)
      and note.has_dangling == (snapshot.dangling.size > 0)
    none => note.mark == :not_run
  }
}

spec fn is_for_check(note: Note, story: Story, index: Int) -> Bool {
  is_broken = any snapshot in story.snapshots { snapshot.verdicts[index] is :broken(_) }
  has_held = any snapshot in story.snapshots { snapshot.verdicts[index] == :holds }
  note.line == story.sketch.checks[index].line
    and (note.mark == :broken) == is_broken
    and (note.mark == :holds) == (has_held and not is_broken)
}

// There's a note for each step, expectation and mistake, in the order of their lines.
pub fn notes(story: Story) -> List<Note> {
  spec sketch = story.sketch
  claim result.size == sketch.mistakes.size + sketch.steps.size + sketch.checks.size
  claim every mistake in sketch.mistakes {
    any note in result { note.line == mistake.line and note.mark == :unreadable }
  }

  claim every index in 0..sketch.steps.size {
    any note in result { is_for_step(note, story, index) }
  }

  claim every index in 0..sketch.checks.size {
    any note in result { is_for_check(note, story, index) }
  }

  var found = story.sketch.mistakes.map(mistake => Note {
    line: mistake.line,
    mark: :unreadable,
    text: mistake.message,
  })

  for index, step in story.sketch.steps {
    found.push(match story.snapshots.get(index + 1) {
      some(snapshot) => step_note(story.sketch, snapshot, step.line)
      none => Note {
        line: step.line,
        mark: :not_run,
        text: "It isn't run, because of the crash above.",
      }
    })
  }

  for index in 0..story.sketch.checks.size { found.push(check_note(story, index)) }
  found.sorted_by(note => note.line)
}

fn step_note(sketch: Sketch, snapshot: Snapshot, line: Int) -> Note {
  var sentences = findings(sketch, snapshot).map(finding => finding.text)
  match snapshot.mark() {
    :holds => sentences.insert(0, "The expectations hold.")
    :unchecked => sentences.insert(0, "No expectation applies here.")
    else => {}
  }

  Note {
    line,
    mark: snapshot.mark(),
    text: sentences.join(" "),
    has_lost: not snapshot.lost.is_empty(),
    has_dangling: not snapshot.dangling.is_empty(),
  }
}

fn check_note(story: Story, check: Int) -> Note {
  claim is_for_check(result, story, check)

  line = story.sketch.checks[check].line
  verdicts = story.snapshots.map(snapshot => snapshot.verdicts[check])
  if verdicts.find_where(verdict => verdict is :broken(_)) is some(index) {
    when = if index == 0 { "at the start" } else { "after line {story.line_of(index)}" }
    return Note { line, mark: :broken, text: "It's first broken {when}." }
  }

  if verdicts.has(:holds) {
    return Note { line, mark: :holds, text: "It's never broken." }
  }

  Note { line, mark: :unchecked, text: "It isn't checked, because of the crash." }
}
