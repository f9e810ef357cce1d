// Reads a whole sketch. Its declarations make the starting memory, wherever they stand, and its
// updates are the steps. What can't be read is left out, and listed as a mistake.
import ./declarations { declare }
import ./memory { Memory }
import ./parse { parse_line, split_comment }
import ./scope { Scope }
import ./syntax { Statement, Struct, Unreadable, Update }

// The page redraws every step at each keystroke, so their number is limited.
pub const most_steps = 80

// Lines are numbered from 1.
pub data Line { number: Int, code: Text, comment: Text, statement: Statement }
pub data Step { line: Int, code: Text, comment: Text, update: Update }
pub data Mistake { line: Int, message: Text }

pub data Sketch {
  title: Text = "",
  structs: List<Struct> = [],
  start: Memory = Memory(),
  steps: List<Step> = [],
  mistakes: List<Mistake> = [],
}

pub fn read_sketch(text: Str) -> Sketch {
  var sketch = Sketch {}
  lines = read_lines(text, edit sketch.mistakes)
  if lines.first() is some(first) and first.code.is_empty() { sketch.title = first.comment }
  declare(edit sketch, lines)
  add_steps(edit sketch, lines)
  sketch.mistakes.sort_by(mistake => mistake.line)
  sketch
}

pub fn Sketch.note_mistake(edit self, line: Int, problem: Unreadable) {
  if @mistakes.all(mistake => mistake.line != line) {
    @mistakes.push(Mistake { line, message: problem.message })
  }
}

fn read_lines(text: Str, edit mistakes: List<Mistake>) -> List<Line> {
  var lines = List<Line>()
  for index, source in text.lines() {
    (code, comment) = split_comment(source)
    statement = parse_line(code) catch e {
      mistakes.push(Mistake { line: index + 1, message: e.message })
      continue
    }

    lines.push(Line { number: index + 1, code, comment, statement })
  }

  lines
}

fn add_steps(edit sketch: Sketch, lines: [Line]) {
  var scope = Scope(sketch.structs, sketch.start)
  for line in lines {
    :update(update) = line.statement else continue
    {
      if sketch.steps.size == most_steps {
        fail Unreadable { message: "A sketch can have up to {most_steps} steps." }
      }

      scope.admit(update)
      sketch.steps.push(Step { line: line.number, code: line.code, comment: line.comment, update })
    } catch e {
      sketch.note_mistake(line.number, e)
    }
  }
}
