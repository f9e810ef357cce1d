import ./helpers { lists_with, ring_with }
import ./story { story_of }

test "each kind of change is described" {
  story = story_of(ring_with(["let p = a", "p = NULL", "free(p)", "head->next = a", "free(a)"]))
  expect story.snapshots.map(describe_change) == [
    "Nothing has changed yet.",
    "p starts as a.",
    "p was a, and is now NULL.",
    "Nothing changes.",
    "head->next was a already.",
    "a is freed.",
  ]
}

test "a crash inside a call isn't said to have changed nothing" {
  story = story_of(lists_with(["list_add(NULL, &done);"]))
  expect describe_change(story.last()) == "It stops before this store. The earlier ones stay."
}
