// The sentences under a figure, which say what's wrong in it.
import ./figure { Figure }
import ./sketch { Sketch }
import ./step_words { at_store }
import ./story { Snapshot }
import ./tangles { Medium, describe_tangles }
import ./verdict { describe_dangling, describe_lost }

pub type Trouble = crash | broken | lost | dangling | tangled

pub data Finding { trouble: Trouble, text: Text }

// All that's said under a step's figure. The tangled arrows come last.
pub fn findings_under(
  sketch: Sketch,
  snapshot: Snapshot,
  figure: Figure,
  medium: Medium,
) -> List<Finding> {
  var found = findings(sketch, snapshot)
  if describe_tangles(figure, medium) is some(text) {
    found.push(Finding { trouble: :tangled, text })
  }

  found
}

pub fn findings(sketch: Sketch, snapshot: Snapshot) -> List<Finding> {
  var found = List<Finding>()
  if snapshot.crash is some(message) {
    found.push(Finding { trouble: :crash, text: "Crash. {message}" })
  }

  for index, verdict in snapshot.verdicts {
    :broken(reason) = verdict else continue
    found.push(Finding {
      trouble: :broken,
      text: "“{sketch.checks[index].text}” is broken. {reason}",
    })
  }

  // A broken "nothing lost" or "nothing dangling" has said the same already.
  found
    + damage(snapshot).filter(finding => not found.any(said => said.text.ends_with(finding.text)))
}

// The expectations that are broken at some of a call's stores, but not at the last.
pub fn mended_breaks(sketch: Sketch, stores: [Snapshot]) -> List<Finding> {
  var found = List<Finding>()
  for index, check in sketch.checks {
    if stores[stores.size - 1].verdicts[index] is :broken(_) { continue }
    first = stores.first_where(store => store.verdicts[index] is :broken(_)) else continue
    found.push(Finding {
      trouble: :broken,
      text: "“{check.text}” is broken{at_store(first)}, and mended later in this line.",
    })
  }

  found
}

pub fn damage(snapshot: Snapshot) -> List<Finding> {
  var found = List<Finding>()
  if describe_lost(snapshot.memory, snapshot.lost) is some(text) {
    found.push(Finding { trouble: :lost, text })
  }

  if describe_dangling(snapshot.memory, snapshot.dangling) is some(text) {
    found.push(Finding { trouble: :dangling, text })
  }

  found
}
