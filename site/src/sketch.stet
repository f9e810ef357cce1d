// Reads a whole sketch. Its declarations make the starting memory, wherever they stand, and its
// updates and calls are the instructions. What can't be read is left out, and listed as a mistake.
import ./comments { SourceLine, find_unclosed, has_code, source_lines, split_comment }
import ./declarations { declare, declare_structs, is_declared }
import ./grid { Point }
import ./members { Members }
import ./memory { Memory }
import ./parse { parse_line }
import ./scope { Scope }
import ./syntax { Expectation, Operation, Statement, Struct, Unreadable }
import ./words { is_conditional }

// The page redraws every step at each keystroke, so these are limited.
const most_steps = 80
const most_checks = 20
pub const most_lines = 500

// Lines are numbered from 1. A gap ends a paragraph.
pub data Line { number: Int, code: Text, comment: Text, statement: Statement, is_gap: Bool }

// A line that runs. An update makes one step of the story, and a call makes one for each store.
pub data Instruction { line: Int, code: Text, comment: Text, operation: Operation }

pub data Check { line: Int, text: Text, expectation: Expectation }
pub data Mistake { line: Int, message: Text }

pub data Sketch {
  title: Text = "",
  structs: List<Struct> = [],
  start: Memory = Memory(),
  // The declared records, in a row for each paragraph of the text.
  rows: List<List<Int>> = [],
  // The corners that `place` lines give to boxes, by name.
  pins: Map<Text, Point> = Map(),
  instructions: List<Instruction> = [],
  checks: List<Check> = [],
  mistakes: List<Mistake> = [],
}

pub spec fn is_mistaken(mistakes: [Mistake], line: Int) -> Bool {
  any mistake in mistakes { mistake.line == line }
}

// Whether the sketch has what a line says, or for a declaration, all that it names.
spec fn is_taken_in(sketch: Sketch, line: Int, statement: Statement) -> Bool {
  match statement {
    :blank => false
    :struct(_) | :records(_) | :list_head(_) | :ring(_) | :roots(_) =>
      is_declared(sketch.structs, sketch.start, statement)
    :pins(pins) => every pin in pins { sketch.pins.has(pin.name) }
    :operation(operation) => has_instruction(sketch.instructions, line, operation)
    :expectation(expectation) => has_check(sketch.checks, line, expectation)
  }
}

spec fn has_line(lines: [Line], number: Int, statement: Statement) -> Bool {
  any line in lines { line.number == number and line.statement == statement }
}

spec fn has_instruction(instructions: [Instruction], line: Int, operation: Operation) -> Bool {
  any instruction in instructions {
    instruction.line == line and instruction.operation == operation
  }
}

spec fn is_in_order(instructions: [Instruction]) -> Bool {
  every i in 1..instructions.size { instructions[i - 1].line < instructions[i].line }
}

pub spec fn has_distinct_lines(instructions: [Instruction]) -> Bool {
  every i, a in instructions {
    every j, b in instructions { i == j or a.line != b.line }
  }
}

spec fn is_numbered_upward(lines: [Line]) -> Bool {
  every i in 1..lines.size { lines[i - 1].number < lines[i].number }
}

spec fn has_check(checks: [Check], line: Int, expectation: Expectation) -> Bool {
  any check in checks { check.line == line and check.expectation == expectation }
}

// Whether a line says this outside its comments.
spec fn says(text: Str, members: Members, line: Int, statement: Statement) -> Bool {
  source_lines(text).get(line - 1) is some(source)
    and parse_line(split_comment(source).0, members) returns parsed
    and parsed == statement
}

pub fn read_sketch(text: Str) -> Sketch {
  spec members = find_members(text)

  // No line with code on it is passed over in silence.
  claim every index, source in source_lines(text) {
    if index < 500 and has_code(source) and not is_mistaken(result.mistakes, index + 1) {
      parse_line(split_comment(source).0, members) returns statement
        and is_taken_in(result, index + 1, statement)
    }
  }

  // Nothing inside a comment is run or judged.
  claim every instruction in result.instructions {
    says(text, members, instruction.line, :operation(instruction.operation))
  }

  claim every check in result.checks {
    says(text, members, check.line, :expectation(check.expectation))
  }

  // No comment swallows the rest of the sketch in silence.
  claim if source_lines(text).last() is some(last) and last.ends_in_comment() {
    not result.mistakes.is_empty()
  }

  claim if text.lines().size > 500 { is_mistaken(result.mistakes, 501) }
  claim is_in_order(result.instructions)
  claim has_distinct_lines(result.instructions)

  var sketch = Sketch {}
  lines = read_lines(text, find_members(text), edit sketch.mistakes)
  sketch.title = title_of(text)
  declare(edit sketch, lines)
  sketch.rows = find_rows(lines, sketch.start)
  sketch.pins = find_pins(lines)

  // The instructions come first, so that an expectation can name a pointer that one declares.
  var scope = Scope(sketch.structs, sketch.start)
  sketch.add_instructions(lines, edit scope)
  sketch.add_checks(lines, scope)
  sketch.mistakes.sort_by(mistake => mistake.line)
  prove every line in lines {
    line.statement == :blank
      or is_mistaken(sketch.mistakes, line.number)
      or is_taken_in(sketch, line.number, line.statement)
  }

  sketch
}

// It's empty unless the first line is just a comment.
pub fn title_of(text: Str) -> Text {
  (code, comment) = split_comment(SourceLine { text: text.cut('\n').0 })
  if code.is_empty() { comment } else { "" }
}

pub fn Sketch.note_mistake(edit self, line: Int, problem: Unreadable) {
  claim is_mistaken(@mistakes, line)
  claim every mistake in old @mistakes { @mistakes.has(mistake) }

  if @mistakes.all(mistake => mistake.line != line) {
    @mistakes.push(Mistake { line, message: problem.message })
  }
}

// A line may use a member above its struct's declaration, so the text is first read just for these.
fn find_members(text: Str) -> Members {
  var draft = Sketch {}
  lines = read_lines(text, Members {}, edit draft.mistakes)
  declare_structs(edit draft, lines)
  var members = Members { structs: draft.structs }
  for line in lines {
    for record in line.statement.new_records() {
      _ = members.records.get_or_insert(record.name, record.struct_name)
    }
  }

  members
}

fn read_lines(text: Str, members: Members, edit mistakes: List<Mistake>) -> List<Line> {
  claim every index, source in source_lines(text) {
    if index < most_lines and has_code(source) and not is_mistaken(mistakes, index + 1) {
      parse_line(split_comment(source).0, members) returns statement
        and statement != :blank
        and has_line(result, index + 1, statement)
    }
  }

  claim every line in result { says(text, members, line.number, line.statement) }
  claim if source_lines(text).last() is some(last) and last.ends_in_comment() {
    not mistakes.is_empty()
  }

  claim if text.lines().size > most_lines { is_mistaken(mistakes, most_lines + 1) }
  claim is_numbered_upward(result)

  sources = source_lines(text)
  unclosed = find_unclosed(sources)
  var lines = List<Line>()
  for index, source in sources {
    invariant is_numbered_upward(lines) and every line in lines { line.number <= index }
    invariant if unclosed is some(opening) and opening < index { not mistakes.is_empty() }
    invariant every done in 0..index {
      is_mistaken(mistakes, done + 1) or any line in lines {
        line.number == done + 1 and (line.statement != :blank or not has_code(sources[done]))
      }
    }

    if index == most_lines {
      mistakes.push(Mistake {
        line: index + 1,
        message: "Only the first {most_lines} lines are read.",
      })

      break
    }

    (code, comment) = split_comment(source)
    statement = read_code(code, members, is_unclosed: index == unclosed) catch e {
      mistakes.push(Mistake { line: index + 1, message: e.message })
      continue
    }

    is_in_block = source.starts_in_comment or source.ends_in_comment()
    is_gap = code.is_empty() and comment.is_empty() and not is_in_block
    lines.push(Line { number: index + 1, code, comment, statement, is_gap })
  }

  lines
}

fn read_code(code: Str, members: Members, is_unclosed: Bool) -> Statement {
  if is_conditional(code) {
    fail Unreadable {
      message: "Conditionals aren't understood, so every branch runs. Keep just the one that's meant.",
    }
  }

  if is_unclosed {
    fail Unreadable { message: "This /* is never closed, so all that follows is a comment." }
  }

  parse_line(code, members)
}

fn find_rows(lines: [Line], start: Memory) -> List<List<Int>> {
  var rows: List<List<Int>> = [[]]
  for line in lines {
    if line.is_gap { rows.push([]) }
    for id in line.statement.new_records().filter_map(record => start.find(record.name)) {
      if start.cells[id].kind != :pointer and not rows.any(row => row.has(id)) {
        rows[rows.size - 1].push(id)
      }
    }
  }

  rows.filter(row => not row.is_empty())
}

fn find_pins(lines: [Line]) -> Map<Text, Point> {
  claim every line in lines {
    if line.statement is :pins(pins) {
      every pin in pins { result.has(pin.name) }
    }
  }

  var corners = Map<Text, Point>()
  for line in lines {
    :pins(pins) = line.statement else continue
    for pin in pins { corners[pin.name] = pin.corner }
  }

  corners
}

fn Sketch.add_instructions(edit self, lines: [Line], edit scope: Scope) {
  proved require @instructions.is_empty() and is_numbered_upward(lines)
  claim is_in_order(@instructions)
  claim every instruction in @instructions {
    has_line(lines, instruction.line, :operation(instruction.operation))
  }

  claim every line in lines {
    if line.statement is :operation(operation) {
      is_mistaken(@mistakes, line.number) or has_instruction(@instructions, line.number, operation)
    }
  }

  claim every mistake in old @mistakes { @mistakes.has(mistake) }

  for line in lines {
    @add_instruction(line, edit scope) catch e { @note_mistake(line.number, e) }
  }
}

fn Sketch.add_checks(edit self, lines: [Line], scope: Scope) {
  proved require @checks.is_empty()
  claim every check in @checks { has_line(lines, check.line, :expectation(check.expectation)) }
  claim every line in lines {
    if line.statement is :expectation(expectation) {
      is_mistaken(@mistakes, line.number) or has_check(@checks, line.number, expectation)
    }
  }

  claim every mistake in old @mistakes { @mistakes.has(mistake) }

  for line in lines {
    @add_check(line, scope) catch e { @note_mistake(line.number, e) }
  }
}

fn Sketch.add_instruction(edit self, line: Line, edit scope: Scope) {
  :operation(operation) = line.statement else return
  room = most_steps - count_steps(@instructions)
  if operation.step_count() > room {
    var message = "A sketch can have up to {most_steps} steps."
    if room > 0 {
      message.add(" This call counts as {operation.step_count()}, and there's room for {room}.")
    }

    fail Unreadable { message }
  }

  scope.admit(operation)
  @instructions.push(Instruction {
    line: line.number,
    code: line.code,
    comment: line.comment,
    operation,
  })
}

pub fn count_steps(instructions: [Instruction]) -> Int {
  instructions.sum(it => it.operation.step_count())
}

fn Sketch.add_check(edit self, line: Line, scope: Scope) {
  :expectation(expectation) = line.statement else return
  if @checks.size == most_checks {
    fail Unreadable { message: "A sketch can have up to {most_checks} expectations." }
  }

  scope.check_rule(expectation.rule)
  text = line.code.trim_prefix("expect").trim_suffix(";").trim()
  @checks.push(Check { line: line.number, text, expectation })
}
