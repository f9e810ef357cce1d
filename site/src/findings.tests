import ./examples { Example }
import ./story { story_of }

test "damage that an expectation has reported isn't repeated" {
  story = story_of(Example.free.text)
  expect findings(story.sketch, story.snapshots[2]).map(finding => finding.text) == [
    "“first reaches NULL by next” is broken. A reader goes a → b, which has been freed.",
    "“nothing lost” is broken. No root reaches c or d.",
    "a->next and victim point to freed memory.",
  ]
}
