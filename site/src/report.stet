// Puts into words what a step did, what's wrong after it, and how the whole story went.
import ./sketch { Sketch }
import ./stores { Portion }
import ./story { Cursor, Mark, Snapshot, Story }
import ./verdict { tell_dangling, tell_lost }

pub type Trouble = crash | broken | lost | dangling | tangled

pub data Finding { trouble: Trouble, text: Text }

// `line` is where to look first, and `store` is which of its steps.
pub data Summary { mark: Mark, text: Text, line: Int? = none, store: Int? = none }

// What goes under a call, to tell one of its steps from another. It's empty for any other line.
pub fn describe_portion(portion: Portion) -> Text {
  match portion {
    :whole => ""
    :store(number, count, code) => "{number} of {count}: {code}"
    :empty_splice(list) => "{list} is empty, so nothing is spliced."
  }
}

// The words that narrow a sentence about a line down to one of its stores.
pub fn at_store(snapshot: Snapshot) -> Text {
  :store(number, count, code) = snapshot.portion else return ""
  " at store {number} of {count} ({code})"
}

pub fn describe_change(snapshot: Snapshot) -> Text {
  if snapshot.step is none { return "Nothing has changed yet." }
  if snapshot.crash is not none and snapshot.portion.number() > 1 {
    return "It stops before this store. The earlier ones stay."
  }

  if snapshot.crash is not none { return "It stops before it can change anything." }
  memory = snapshot.memory
  match snapshot.change {
    :nothing => "Nothing changes."
    :freed(id) => "{memory.cells[id].name} is freed."
    :wrote(slot, was) => {
      (name, now) = (memory.slot_name(slot), memory.value_name(memory.value_at(slot)))
      before = memory.value_name(was else return "{name} starts as {now}.")
      if before == now {
        "{name} was {now} already."
      } else {
        "{name} was {before}, and is now {now}."
      }
    }
  }
}

pub fn findings(sketch: Sketch, snapshot: Snapshot) -> List<Finding> {
  var found = List<Finding>()
  if snapshot.crash is some(message) {
    found.push(Finding { trouble: :crash, text: "Crash. {message}" })
  }

  for index, verdict in snapshot.verdicts {
    :broken(reason) = verdict else continue
    found.push(Finding {
      trouble: :broken,
      text: "“{sketch.checks[index].text}” is broken. {reason}",
    })
  }

  // A broken "nothing lost" or "nothing dangling" has said the same already.
  found
    + damage(snapshot).filter(finding => not found.any(said => said.text.ends_with(finding.text)))
}

// The expectations that are broken at some of a call's stores, but not at the last.
pub fn mended_breaks(sketch: Sketch, stores: [Snapshot]) -> List<Finding> {
  var found = List<Finding>()
  for index, check in sketch.checks {
    if stores[stores.size - 1].verdicts[index] is :broken(_) { continue }
    first = stores.first_where(store => store.verdicts[index] is :broken(_)) else continue
    found.push(Finding {
      trouble: :broken,
      text: "“{check.text}” is broken{at_store(first)}, and mended later in this line.",
    })
  }

  found
}

pub fn damage(snapshot: Snapshot) -> List<Finding> {
  var found = List<Finding>()
  if tell_lost(snapshot.memory, snapshot.lost) is some(text) {
    found.push(Finding { trouble: :lost, text })
  }

  if tell_dangling(snapshot.memory, snapshot.dangling) is some(text) {
    found.push(Finding { trouble: :dangling, text })
  }

  found
}

// A mistake comes before any verdict, since its line was left out. The one at `cursor` comes first.
pub fn summarize(story: Story, cursor: Int = 0) -> Summary {
  spec is_all_well = story.sketch.mistakes.is_empty()
    and story.last().is_last_of(story.sketch)
    and (every snapshot in story.snapshots { not snapshot.is_troubled() })
    and not story.sketch.checks.is_empty()

  // Nobody is told that all is well if a line was left out, crashed or broke an expectation.
  claim result.text.starts_with("Every") == is_all_well
  claim (result.mark == :holds)
    == (is_all_well and story.last().lost.is_empty() and story.last().dangling.is_empty())

  if story.sketch.mistakes.min_by(mistake => mistake.line != cursor) is some(mistake) {
    return Summary {
      mark: :unreadable,
      text: "Line {mistake.line} has a mistake. {mistake.message}",
      line: mistake.line,
    }
  }

  if story.first_trouble() is some(index) { return summarize_trouble(story, index) }
  has_checks = not story.sketch.checks.is_empty()
  mark: Mark = if has_checks { :holds } else { :unchecked }
  text = if has_checks { "Every expectation holds." } else { "There are no expectations to check." }
  leftovers = damage(story.last())
  if leftovers.is_empty() { return Summary { mark, text } }
  Summary {
    mark: :unchecked,
    text: "{text} But look at the end. {leftovers.map(finding => finding.text).join(" ")}",
    line: story.line_of(story.snapshots.size - 1),
  }
}

fn summarize_trouble(story: Story, index: Int) -> Summary {
  claim not result.text.starts_with("Every")

  snapshot = story.snapshots[index]
  Cursor { line, store } = story.cursor_at(index)
  if snapshot.crash is some(message) {
    return Summary {
      mark: :crashed,
      text: "Line {line} crashes{at_store(snapshot)}. {message}",
      line,
      store,
    }
  }

  broken = snapshot.first_broken() else panic("trouble is a crash or a broken expectation")
  var text = tell_break(story, broken, index)
  if story.snapshots[index..].first_where(later => later.verdicts[broken] == :holds) is some(mended)
      and mended.step is some(step) {
    text.add(" Line {step.line} mends it{at_store(mended)}.")

    // That mustn't be the last word on a sketch that ends broken.
    if story.last().crash is none and story.last().first_broken() is some(check) {
      text.add(" {tell_break(story, check, broken_since(story, check), how_long: " for good")}")
    }
  }

  if story.last().crash is not none {
    text.add(" Line {story.line_of(story.snapshots.size - 1)} crashes{at_store(story.last())}.")
  }

  Summary { mark: :broken, text, line, store }
}

fn tell_break(story: Story, check: Int, index: Int, how_long: Str = "") -> Text {
  claim result.starts_with("“") or result.starts_with("Line")

  text = story.sketch.checks[check].text
  if story.sketch.checks[check].expectation.timing == :at_end { return "“{text}” isn't met." }
  if index == 0 { return "“{text}” is broken from the start." }
  "Line {story.line_of(index)} breaks “{text}”{how_long}{at_store(story.snapshots[index])}."
}

// The first step that breaks an expectation, of those after which it never holds again.
fn broken_since(story: Story, check: Int) -> Int {
  require story.last().verdicts[check] is :broken(_)
  claim story.snapshots[result].verdicts[check] is :broken(_)
  claim every later in result..story.snapshots.size {
    story.snapshots[later].verdicts[check] != :holds
  }

  claim every earlier in 0..result {
    if story.snapshots[earlier].verdicts[check] is :broken(_) {
      any mended in earlier..result { story.snapshots[mended].verdicts[check] == :holds }
    }
  }

  var index = (story.snapshots.find_last_where(it => it.verdicts[check] == :holds) else -1) + 1
  while story.snapshots[index].verdicts[check] == :idle { index += 1 }
  index
}
