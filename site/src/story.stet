// Runs a sketch, and keeps what was true before its first step and after each one.
import ./damage { dangling_pointers, is_dangling, is_lost, lost_records }
import ./machine { Change, apply }
import ./meaning { is_crash, is_done, is_met, is_otherwise_unchanged, is_waiting }
import ./memory { Memory, Slot }
import ./sketch { Check, Instruction, Sketch, has_distinct_lines, read_sketch }
import ./stores { Outcome, Portion, is_whole_line, run_call }
import ./syntax { Operation, Struct, Timing }
import ./verdict { Verdict, judge }

// What's true after one step. Step 0 is the start, which has no instruction. There's a verdict for
// each of the sketch's checks.
pub type Snapshot {
  pub readonly instruction: Instruction?,
  // How many instructions have begun. All the stores of a call have the same number.
  pub readonly begun: Int,
  pub readonly portion: Portion,
  pub readonly change: Change,
  pub readonly crash: Text?,
  pub readonly memory: Memory,
  pub readonly lost: List<Int>,
  pub readonly dangling: List<Slot>,
  pub readonly verdicts: List<Verdict>,
}
  claim every id: Int {
    @lost.has(id) == (0 <= id < @memory.cells.size and is_lost(@memory, id))
  }
  claim every slot: Slot { @dangling.has(slot) == is_dangling(@memory, slot) }

// A step is known by its number, which is the page's, and is its snapshot's index.
pub type Story { pub readonly sketch: Sketch, pub readonly snapshots: List<Snapshot> }
  claim @snapshots.size > 0 and is_start(@snapshots[0], @sketch)
  // A line's number is enough to find its steps.
  claim has_distinct_lines(@sketch.instructions)
  // Each step is carried out in turn, and nothing but a crash stops them.
  claim every i in 1..@snapshots.size { follows(@snapshots, i, @sketch.instructions) }
  claim @snapshots[@snapshots.size - 1].is_last_of(@sketch)
    or @snapshots[@snapshots.size - 1].crash is not none
  claim every snapshot in @snapshots {
    is_judged(snapshot, @sketch.checks, snapshot.is_last_of(@sketch))
  }

spec fn is_start(snapshot: Snapshot, sketch: Sketch) -> Bool {
  snapshot.instruction is none
    and snapshot.begun == 0
    and snapshot.portion == :whole
    and snapshot.crash is none
    and snapshot.memory == sketch.start
}

pub spec fn Snapshot.is_last_of(self, sketch: Sketch) -> Bool {
  @begun == sketch.instructions.size and @portion.stores_left() == 0
}

// A snapshot is of the next store of a call that's under way, or else it begins the next line.
spec fn follows(snapshots: [Snapshot], step: Int, instructions: [Instruction]) -> Bool {
  (before, after) = (snapshots[step - 1], snapshots[step])
  number = after.portion.number()
  is_next = if before.portion.stores_left() == 0 {
    after.begun == before.begun + 1 and number == 1
  } else {
    after.begun == before.begun and number == before.portion.number() + 1
  }

  is_next
    and before.crash is none
    and 1 <= number <= step
    and instructions.get(after.begun - 1) is some(instruction)
    and after.instruction == some(instruction)
    and is_carried_out(snapshots[step - number].memory, instruction.operation, after.outcome())
}

spec fn Snapshot.outcome(self) -> Outcome {
  Outcome { portion: @portion, change: @change, crash: @crash, memory: @memory }
}

// `start` is the memory before the line. What a call's outcomes are is claimed by `run_call`.
spec fn is_carried_out(start: Memory, operation: Operation, after: Outcome) -> Bool {
  match operation {
    :update(update) => after.portion == :whole
      and if is_crash(start, update) {
        after.crash is not none and after.memory == start
      } else {
        after.crash is none
          and is_done(start, update, after.memory, after.change)
          and is_otherwise_unchanged(start, after.memory, after.change)
      }
    :call(call) => run_call(start, call).get(after.portion.number() - 1) == some(after)
  }
}

// Each expectation that applies is said to hold if it's true, and to be broken if it isn't.
spec fn is_judged(snapshot: Snapshot, checks: [Check], is_last_step: Bool) -> Bool {
  snapshot.verdicts.size == checks.size and every i, check in checks {
    rule = check.expectation.rule
    applies = match check.expectation.timing {
      :every_step => true
      :between_lines => snapshot.crash is none
        and not (snapshot.portion is :store(number, count, _) and number != count)
      :at_end => snapshot.crash is none and is_last_step
    }

    if not applies or is_waiting(snapshot.memory, rule) {
      snapshot.verdicts[i] == :idle
    } else if is_met(snapshot.memory, rule) {
      snapshot.verdicts[i] == :holds
    } else {
      snapshot.verdicts[i] is :broken(_)
    }
  }
}

// How a line fared. The last two are only for lines that have no snapshot.
pub table Mark | symbol: Str {
  unchecked    | "–"
  holds        | "✓"
  broken       | "✗"
  crashed      | "!"
  not_run      | "·"
  unreadable   | "?"
}

pub fn story_of(text: Str) -> Story { run_sketch(read_sketch(text)) }

pub fn run_sketch(take sketch: Sketch) -> Story {
  proved require has_distinct_lines(sketch.instructions)
  claim terminates
  claim identical(result.sketch, old sketch)

  var snapshots: List<Snapshot> = [observe(sketch, 0, Outcome { memory: sketch.start })]
  for index in 0..sketch.instructions.size {
    // Each line begins only once the one before has made all of its stores.
    invariant is_right_so_far(snapshots, sketch) and has_finished(snapshots, index)

    run_instruction(edit snapshots, sketch, index)
    if snapshots[snapshots.size - 1].crash is not none { break }
  }

  Story { sketch, snapshots }
}

// Whether these snapshots could begin the sketch's story.
spec fn is_right_so_far(snapshots: [Snapshot], sketch: Sketch) -> Bool {
  snapshots.size > 0
    and is_start(snapshots[0], sketch)
    and (every i in 1..snapshots.size { follows(snapshots, i, sketch.instructions) })
    and every it in snapshots { is_judged(it, sketch.checks, it.is_last_of(sketch)) }
}

fn run_instruction(edit snapshots: List<Snapshot>, sketch: Sketch, index: Int) {
  proved require is_right_so_far(snapshots, sketch) and has_finished(snapshots, index)
  claim is_right_so_far(snapshots, sketch)
  claim has_finished(snapshots, index + 1) or snapshots[snapshots.size - 1].crash is not none

  before = snapshots.size - 1
  outcomes =
    carry_out(snapshots[before].memory, sketch.structs, sketch.instructions[index].operation)
  snapshots.append(observe_each(sketch, index + 1, outcomes))
}

// Unlike `map`, this moves each outcome's memory into its snapshot, with no copy.
fn observe_each(sketch: Sketch, begun: Int, take outcomes: List<Outcome>) -> List<Snapshot> {
  claim result.size == old outcomes.size
  claim every i, snapshot in result { is_observed(snapshot, sketch, begun, old outcomes[i]) }

  var snapshots = List<Snapshot>()
  for outcome in take outcomes { snapshots.push(observe(sketch, begun, outcome)) }
  snapshots
}

spec fn is_observed(snapshot: Snapshot, sketch: Sketch, begun: Int, outcome: Outcome) -> Bool {
  identical(snapshot.outcome(), outcome)
    and snapshot.begun == begun
    and snapshot.instruction == sketch.instructions.get(begun - 1)
    and is_judged(snapshot, sketch.checks, snapshot.is_last_of(sketch))
}

spec fn has_finished(snapshots: [Snapshot], begun: Int) -> Bool {
  snapshots.last() is some(last)
    and last.begun == begun
    and last.crash is none
    and last.portion.stores_left() == 0
}

// What each step of an operation does. It takes `start` so that an update needn't copy it.
pub fn carry_out(take start: Memory, structs: [Struct], operation: Operation) -> List<Outcome> {
  claim is_whole_line(result)
  claim every outcome in result { is_carried_out(old start, operation, outcome) }

  match operation {
    :call(call) => run_call(start, call)
    :update(update) => {
      change = apply(edit start, structs, update) catch e {
        return [Outcome { crash: e.message, memory: start }]
      }

      [Outcome { change, memory: start }]
    }
  }
}

fn observe(sketch: Sketch, begun: Int, take outcome: Outcome) -> Snapshot {
  claim is_observed(result, sketch, begun, old outcome)

  Outcome { portion, change, crash, memory } = take outcome
  is_line_done = crash is none and portion.stores_left() == 0
  verdicts = sketch.checks.map(check => {
    if is_due(check.expectation.timing, is_line_done, begun == sketch.instructions.size) {
      judge(memory, check.expectation.rule)
    } else {
      Verdict.idle
    }
  })

  Snapshot {
    instruction: sketch.instructions.get(begun - 1),
    begun,
    portion,
    change,
    crash,
    memory,
    verdicts,
    lost: lost_records(memory),
    dangling: dangling_pointers(memory),
  }
}

table is_due(timing: Timing, is_line_done: Bool, is_last_line: Bool) -> Bool {
  :every_step    | _    | _    => true
  :between_lines | true | _    => true
  :at_end        | true | true => true
  _              | _    | _    => false
}

pub spec fn Snapshot.is_troubled(self) -> Bool {
  @crash is not none or any verdict in @verdicts { verdict is :broken(_) }
}

pub fn Snapshot.mark(self) -> Mark {
  claim (result == :crashed) == (@crash is not none)
  claim (result is :crashed | :broken) == @is_troubled()
  claim (result == :holds) == (not @is_troubled() and @verdicts.has(:holds))
  claim result is not (:not_run | :unreadable)

  if @crash is not none { return :crashed }
  if @first_broken() is not none { return :broken }
  if @verdicts.has(:holds) { :holds } else { :unchecked }
}

pub fn Snapshot.first_broken(self) -> Int? {
  @verdicts.find_where(verdict => verdict is :broken(_))
}

pub fn Snapshot.is_sound(self) -> Bool { @mark() is :holds | :unchecked }

// The steps from `first` to `last`, with both of those.
pub data Steps { first: Int, last: Int }

// The steps that a line made. It's none if the line isn't an instruction, or didn't run.
pub fn Story.steps_of_line(self, line: Int) -> Steps? {
  claim if result is some(steps) { 0 < steps.first <= steps.last < @snapshots.size }
  claim every step, snapshot in @snapshots {
    (snapshot.instruction?.line == line)
      == (result is some(steps) and steps.first <= step <= steps.last)
  }

  prove every late in 0..@snapshots.size {
    every early in 0..=late { @snapshots[early].begun <= @snapshots[late].begun }
  } by {
    lines_run_in_order(self, late)
  }

  Steps {
    first: try @snapshots.find_where(it => it.instruction?.line == line),
    last: try @snapshots.find_last_where(it => it.instruction?.line == line),
  }
}

pub proof fn lines_run_in_order(story: Story, late: Int) {
  require 0 <= late < story.snapshots.size
  claim every early in 0..=late { story.snapshots[early].begun <= story.snapshots[late].begun }

  if late > 0 { lines_run_in_order(story, late - 1) }
}

// The step that's current once every line up to and including `line` has run.
pub fn Story.step_at(self, line: Int) -> Int {
  claim 0 <= result < @snapshots.size
  claim result == 0
    or (@snapshots[result].instruction is some(instruction) and instruction.line <= line)
  claim every later in result + 1..@snapshots.size {
    @snapshots[later].instruction is some(instruction) and instruction.line > line
  }

  @snapshots.find_last_where(it => it.instruction is some(instruction) and instruction.line <= line)
    else 0
}

pub fn Story.last(self) -> read Snapshot { @snapshots[@snapshots.size - 1] }

// A line at which a step is current. The start's is the one above the first instruction.
pub fn Story.line_of(self, step: Int) -> Int {
  @snapshots[step].instruction?.line else ((@sketch.instructions.first()?.line else 2) - 1)
}

// A place in a story that outlasts edits. With no `store`, it's the line's last step that ran.
pub data Cursor { line: Int, store: Int? = none }

pub fn Story.cursor_at(self, step: Int) -> Cursor {
  Cursor { line: @line_of(step), store: @snapshots[step].portion.number() }
}

pub fn Story.step_of(self, cursor: Cursor) -> Int {
  steps = @steps_of_line(cursor.line) else return @step_at(cursor.line)
  store = cursor.store else return steps.last

  // An edit may have left the line with fewer stores.
  min(steps.first + store - 1, steps.last)
}

// The first step that breaks an expectation or crashes.
pub fn Story.first_trouble(self) -> Int? {
  claim if result is some(step) { @snapshots[step].is_troubled() }
  claim every step in 0..(result else @snapshots.size) { not @snapshots[step].is_troubled() }

  @snapshots.find_where(snapshot => not snapshot.is_sound())
}
