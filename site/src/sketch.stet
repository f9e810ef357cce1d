// Reads a whole sketch. Its declarations make the starting memory, wherever they stand, and its
// updates are the steps. What can't be read is left out, and listed as a mistake.
import ./comments { split_comment }
import ./declarations { declare }
import ./grid { Point }
import ./memory { Memory }
import ./parse { parse_line }
import ./scope { Scope }
import ./syntax { Expectation, Statement, Struct, Unreadable, Update }

// The page redraws every step at each keystroke, so these are limited.
const most_steps = 80
const most_checks = 20
const most_lines = 500

// Lines are numbered from 1.
pub data Line { number: Int, code: Text, comment: Text, statement: Statement }
pub data Step { line: Int, code: Text, comment: Text, update: Update }
pub data Check { line: Int, text: Text, expectation: Expectation }
pub data Mistake { line: Int, message: Text }

pub data Sketch {
  title: Text = "",
  structs: List<Struct> = [],
  start: Memory = Memory(),
  // The declared records, in a row for each paragraph of the text.
  rows: List<List<Int>> = [],
  // The corners that `place` lines give to boxes, by name.
  pins: Map<Text, Point> = Map(),
  steps: List<Step> = [],
  checks: List<Check> = [],
  mistakes: List<Mistake> = [],
}

pub fn read_sketch(text: Str) -> Sketch {
  var sketch = Sketch {}
  lines = read_lines(text, edit sketch.mistakes)
  if lines.first() is some(first) and first.code.is_empty() { sketch.title = first.comment }
  declare(edit sketch, lines)
  sketch.rows = find_rows(lines, sketch.start)
  for line in lines {
    :pins(pins) = line.statement else continue
    for pin in pins { sketch.pins[pin.name] = pin.corner }
  }

  // The steps come first, so that an expectation can name a pointer that one of them declares.
  var scope = Scope(sketch.structs, sketch.start)
  for line in lines {
    sketch.add_step(line, edit scope) catch e { sketch.note_mistake(line.number, e) }
  }

  for line in lines {
    sketch.add_check(line, scope) catch e { sketch.note_mistake(line.number, e) }
  }

  sketch.mistakes.sort_by(mistake => mistake.line)
  sketch
}

pub fn Sketch.note_mistake(edit self, line: Int, problem: Unreadable) {
  if @mistakes.all(mistake => mistake.line != line) {
    @mistakes.push(Mistake { line, message: problem.message })
  }
}

fn read_lines(text: Str, edit mistakes: List<Mistake>) -> List<Line> {
  var lines = List<Line>()
  for index, source in text.lines() {
    if index == most_lines {
      mistakes.push(Mistake {
        line: index + 1,
        message: "Only the first {most_lines} lines are read.",
      })

      break
    }

    (code, comment) = split_comment(source)
    statement = parse_line(code) catch e {
      mistakes.push(Mistake { line: index + 1, message: e.message })
      continue
    }

    lines.push(Line { number: index + 1, code, comment, statement })
  }

  lines
}

fn find_rows(lines: [Line], start: Memory) -> List<List<Int>> {
  var rows: List<List<Int>> = [[]]
  for line in lines {
    if line.code.is_empty() and line.comment.is_empty() { rows.push([]) }
    :records(records) = line.statement else continue
    for id in records.filter_map(record => start.find(record.name)) {
      if start.cells[id].kind != :pointer and not rows.any(row => row.has(id)) {
        rows[rows.size - 1].push(id)
      }
    }
  }

  rows.filter(row => not row.is_empty())
}

fn Sketch.add_step(edit self, line: Line, edit scope: Scope) {
  :update(update) = line.statement else return
  if @steps.size == most_steps {
    fail Unreadable { message: "A sketch can have up to {most_steps} steps." }
  }

  scope.admit(update)
  @steps.push(Step { line: line.number, code: line.code, comment: line.comment, update })
}

fn Sketch.add_check(edit self, line: Line, scope: Scope) {
  :expectation(expectation) = line.statement else return
  if @checks.size == most_checks {
    fail Unreadable { message: "A sketch can have up to {most_checks} expectations." }
  }

  scope.check_rule(expectation.rule)
  text = line.code.trim_prefix("expect").trim_suffix(";").trim()
  @checks.push(Check { line: line.number, text, expectation })
}
