// Looks for one line to move that would make a troubled sketch safe.
import ./comments { SourceLine, source_lines, span_at, split_comment }
import ./sketch { Sketch }
import ./story { Story, carry_out, run_sketch }

// Instructions that are further apart than this seldom belong to the same change.
const furthest = 6

// Line `from` is to take the place of line `to`, and the lines between them shift over. Each of
// the two keeps the other lines of its comments.
pub data Advice { from: Int, to: Int }

// The shortest move after which nothing is broken at any step, and memory ends up as it did. A
// sketch that crashes has no end to compare with.
pub fn advise(story: Story, text: Str) -> Advice? {
  instructions = story.sketch.instructions
  trouble = story.snapshots[try story.first_trouble()].begun
  if not story.sketch.mistakes.is_empty() { return none }
  lines = source_lines(text)
  for distance in 1..=furthest {
    // Only a move that involves or passes the troubled instruction can help.
    for early in max(trouble - 1 - distance, 0)..min(trouble, instructions.size - distance) {
      if is_tied(lines, instructions[early].line)
          or is_tied(lines, instructions[early + distance].line) {
        continue
      }

      for (from, to) in [(early, early + distance), (early + distance, early)] {
        sketch = Sketch { ..story.sketch, instructions: moved(instructions, from, to) }
        if ends_alike(sketch, story) and mends(run_sketch(sketch), story) {
          return Advice { from: instructions[from].line, to: instructions[to].line }
        }
      }
    }
  }

  none
}

// Whether a comment ties a line to other code, which would have to move with it.
fn is_tied(lines: [SourceLine], number: Int) -> Bool {
  span = span_at(lines, number - 1)
  lines[span.first..=span.last].count(line => not split_comment(line).0.is_empty()) > 1
}

// An expectation waits for the pointers that it names, so a later `let` could hide a break from it.
fn mends(story: Story, original: Story) -> Bool {
  if story.first_trouble() is not none { return false }
  for was in original.snapshots {
    // Whatever applies to any store of a call applies to its last.
    now = story.snapshots[if was.instruction is some(it) { last_step(story, it.line) } else { 0 }]
    for check, verdict in was.verdicts {
      if verdict is :broken(_) and now.verdicts[check] is not :holds { return false }
    }
  }

  true
}

fn last_step(story: Story, line: Int) -> Int {
  story.steps_of_line(line)?.last else panic("with no crash, every instruction runs")
}

// This is much quicker than `run_sketch`, since it judges nothing.
fn ends_alike(sketch: Sketch, original: Story) -> Bool {
  var memory = copy sketch.start
  for instruction in sketch.instructions {
    var outcomes = carry_out(memory, sketch.structs, instruction.operation)
    last = outcomes.pop() else panic("an instruction has at least one step")
    if last.crash is not none { return false }
    memory = take last.memory
  }

  original.last().crash is not none or memory == original.last().memory
}

fn moved<T: Copy + Owned>(items: [T], from: Int, to: Int) -> List<T> {
  var reordered: List<T> = items
  item = reordered.remove(from)
  reordered.insert(to, item)
  reordered
}

pub fn Advice.describe(self) -> Text {
  "Moving line {@from} {if @from < @to { "below" } else { "above" }} line {@to} keeps every expectation at every step."
}

// The number that line `from` has after the move.
pub fn Advice.new_line(self, text: Str) -> Int {
  lines = source_lines(text)
  (from, to) = (span_at(lines, @from - 1), span_at(lines, @to - 1))
  @from + if @from < @to { to.last - from.last } else { to.first - from.first }
}

pub fn Advice.apply_to(self, text: Str) -> Text {
  lines = text.split('\n').list()
  span = span_at(source_lines(text), @from - 1)
  others = lines[..span.first] + lines[span.last + 1..]
  at = span.first + @new_line(text) - @from
  (others[..at] + lines[span.first..=span.last] + others[at..]).join("\n")
}
