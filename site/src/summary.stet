// Says how the whole story went, and where to look first.
import ./findings { damage }
import ./step_words { at_store }
import ./story { Cursor, Mark, Story }

// `cursor` is where "Show" goes.
pub data Summary { mark: Mark, text: Text, cursor: Cursor? = none }

// A mistake comes before any verdict, since its line was left out. One on `current_line` is first.
pub fn summarize(story: Story, current_line: Int = 0) -> Summary {
  spec is_all_well = story.sketch.mistakes.is_empty()
    and story.last().is_last_of(story.sketch)
    and (every snapshot in story.snapshots { not snapshot.is_troubled() })
    and not story.sketch.checks.is_empty()

  // Nobody is told that all is well if a line was left out, crashed or broke an expectation. Only
  // "Every expectation holds." begins with that word.
  claim result.text.starts_with("Every") == is_all_well
  claim (result.mark == :holds)
    == (is_all_well and story.last().lost.is_empty() and story.last().dangling.is_empty())

  if story.sketch.mistakes.min_by(mistake => mistake.line != current_line) is some(mistake) {
    return Summary {
      mark: :unreadable,
      text: "Line {mistake.line} has a mistake. {mistake.message}",
      cursor: Cursor { line: mistake.line },
    }
  }

  if story.first_trouble() is some(step) { return summarize_trouble(story, step) }
  has_checks = not story.sketch.checks.is_empty()
  mark: Mark = if has_checks { :holds } else { :unchecked }
  text = if has_checks { "Every expectation holds." } else { "There are no expectations to check." }
  leftovers = damage(story.last())
  if leftovers.is_empty() { return Summary { mark, text } }
  Summary {
    mark: :unchecked,
    text: "{text} But look at the end. {leftovers.map(finding => finding.text).join(" ")}",
    cursor: Cursor { line: story.line_of(story.snapshots.size - 1) },
  }
}

fn summarize_trouble(story: Story, step: Int) -> Summary {
  // `summarize` relies on this, to prove that trouble never reads as "Every expectation holds."
  claim not result.text.starts_with("Every")

  snapshot = story.snapshots[step]
  cursor = story.cursor_at(step)
  if snapshot.crash is some(message) {
    return Summary {
      mark: :crashed,
      text: "Line {cursor.line} crashes{at_store(snapshot)}. {message}",
      cursor,
    }
  }

  broken = snapshot.first_broken() else panic("trouble is a crash or a broken expectation")
  var text = describe_break(story, broken, step)
  if story.snapshots[step..].first_where(later => later.verdicts[broken] == :holds) is some(mended)
      and mended.instruction is some(instruction) {
    text.add(" Line {instruction.line} mends it{at_store(mended)}.")

    // That mustn't be the last word on a sketch that ends broken.
    if story.last().crash is none and story.last().first_broken() is some(check) {
      text.add(" {describe_break(story, check, broken_since(story, check), how_long: " for good")}")
    }
  }

  if story.last().crash is not none {
    text.add(" Line {story.line_of(story.snapshots.size - 1)} crashes{at_store(story.last())}.")
  }

  Summary { mark: :broken, text, cursor }
}

fn describe_break(story: Story, check: Int, step: Int, how_long: Str = "") -> Text {
  // A summary may begin with this, so an expectation's own text, which could begin with "Every",
  // never comes first.
  claim result.starts_with("“") or result.starts_with("Line")

  text = story.sketch.checks[check].text
  if story.sketch.checks[check].expectation.timing == :at_end { return "“{text}” isn't met." }
  if step == 0 { return "“{text}” is broken from the start." }
  "Line {story.line_of(step)} breaks “{text}”{how_long}{at_store(story.snapshots[step])}."
}

// The first step that breaks an expectation, of those after which it never holds again.
fn broken_since(story: Story, check: Int) -> Int {
  require story.last().verdicts[check] is :broken(_)
  claim story.snapshots[result].verdicts[check] is :broken(_)
  claim every later in result..story.snapshots.size {
    story.snapshots[later].verdicts[check] != :holds
  }

  claim every earlier in 0..result {
    if story.snapshots[earlier].verdicts[check] is :broken(_) {
      any mended in earlier..result { story.snapshots[mended].verdicts[check] == :holds }
    }
  }

  var step = (story.snapshots.find_last_where(it => it.verdicts[check] == :holds) else -1) + 1
  while story.snapshots[step].verdicts[check] == :idle { step += 1 }
  step
}
