import ./comment_model { Remark, comments_by_hand, remarked }
import ./examples { Example }
import ./helpers { Scrap }
import ./layout { lay_out }
import ./sketch { read_sketch }
import ./story { story_of }

fn pinned(text: Str, name: Str) -> Text {
  with_pin(text, Pin { name, corner: Point { x: -8, y: 20 } })
}

test "a pin is added to the last place line, or to a new one" {
  expect pinned("node a", "a") == "node a\n\nplace a -8 20\n"
  expect pinned("place a 1 2, b 3 4 // Mine\nnode a", "a") == "place b 3 4, a -8 20 // Mine\nnode a"
  expect pinned("place a 1 2\nplace b 3 4\nplace ?", "a")
    == "place a 1 2\nplace b 3 4, a -8 20\nplace ?"
}

test "a pin changes its line's code, and none of its comments" {
  expect pinned("/* place a 1 2 */ place a 1 2", "a") == "/* place a 1 2 */ place a -8 20"
  expect pinned("place b 3 4, /* Mine */ a 1 2 # too", "a")
    == "place b 3 4, a -8 20 /* Mine */  # too"
}

test "a pin goes above a comment that's never closed, and outside any other" {
  expect pinned("/* One\n*/ place a 1 2 /* Two", "a")
    == "place a -8 20\n/* One\n*/ place a 1 2 /* Two"
  expect pinned("/* One\n*/ place a 1 2\n/* Two", "a") == "/* One\n*/ place a -8 20\n/* Two"
}

test "a pinned box goes where it's told, even one that a step allocates" {
  story = story_of(pinned(Example.push.text, "item#1"))
  expect story.sketch.mistakes.is_empty()
  expect lay_out(story).box(4).corner() == Point { x: -8, y: 20 }
}

test "two boxes that are pinned to one spot don't overlap" {
  floor = lay_out(story_of("{Example.blank.text}place a 0 0, b 0 0, gone 5 5"))
  expect floor.box(0).corner() == Point { x: 0, y: 0 }
    and floor.box(1).corner() == Point { x: 16, y: 0 }
}

test "a spot that's too far out is refused" {
  expect read_sketch("place a 0 -151").mistakes[0].message
    == "Expected a number from -150 to 150, but found “-151”."
}

test "a pin takes effect, and changes no comment and no other code" (
  lines: List<(Remark, Scrap, Remark)>,
) {
  // Nothing after line 500 is read, so this leaves room for a place line.
  text = remarked(lines[..min(lines.size, 490)])
  (before, after) = (read_sketch(text), read_sketch(pinned(text, "a")))
  var pins = before.pins
  pins["a"] = Point { x: -8, y: 20 }
  expect after.pins == pins and after.start == before.start
  expect after.instructions.map(instruction => instruction.code)
    == before.instructions.map(instruction => instruction.code)
  expect after.checks.map(check => check.text) == before.checks.map(check => check.text)
  expect after.mistakes.map(it => it.message) == before.mistakes.map(it => it.message)
  expect comments_by_hand(pinned(text, "a")).words().list() == comments_by_hand(text).words().list()
}
