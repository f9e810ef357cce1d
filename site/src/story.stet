// Runs a sketch, and keeps what was true before its first step and after each one.
import ./damage { dangling_pointers, is_dangling, is_lost, lost_records }
import ./machine { Change, apply }
import ./meaning { is_crash, is_done, is_met, is_otherwise_unchanged, is_waiting }
import ./memory { Memory, Slot }
import ./sketch { Check, Sketch, Step }
import ./verdict { Verdict, judge }

// The first snapshot has no step. There's a verdict for each of the sketch's checks.
pub type Snapshot {
  pub readonly step: Step?,
  pub readonly change: Change,
  pub readonly crash: Text?,
  pub readonly memory: Memory,
  pub readonly lost: List<Int>,
  pub readonly dangling: List<Slot>,
  pub readonly verdicts: List<Verdict>,
}
  claim every id: Int {
    @lost.has(id) == (0 <= id < @memory.cells.size and is_lost(@memory, id))
  }
  claim every slot: Slot { @dangling.has(slot) == is_dangling(@memory, slot) }

pub type Story { pub readonly sketch: Sketch, pub readonly snapshots: List<Snapshot> }
  claim 0 < @snapshots.size <= @sketch.steps.size + 1
  claim @snapshots[0].step is none
    and @snapshots[0].crash is none
    and @snapshots[0].memory == @sketch.start
  // Each step is carried out in turn, and nothing but a crash stops them.
  claim every i in 1..@snapshots.size {
    follows(@snapshots[i - 1], @sketch.steps[i - 1], @snapshots[i])
  }
  claim @snapshots.size == @sketch.steps.size + 1
    or @snapshots[@snapshots.size - 1].crash is not none
  claim every i, snapshot in @snapshots {
    is_judged(snapshot, @sketch.checks, i == @sketch.steps.size)
  }

spec fn follows(before: Snapshot, step: Step, after: Snapshot) -> Bool {
  before.crash is none
    and after.step == some(step)
    and if is_crash(before.memory, step.update) {
      after.crash is not none and after.memory == before.memory
    } else {
      after.crash is none
        and is_done(before.memory, step.update, after.memory, after.change)
        and is_otherwise_unchanged(before.memory, after.memory, after.change)
    }
}

// Each expectation that applies is said to hold if it's true, and to be broken if it isn't.
spec fn is_judged(snapshot: Snapshot, checks: [Check], is_last_step: Bool) -> Bool {
  snapshot.verdicts.size == checks.size and every i, check in checks {
    rule = check.expectation.rule
    is_too_soon = check.expectation.is_final and not (is_last_step and snapshot.crash is none)
    if is_too_soon or is_waiting(snapshot.memory, rule) {
      snapshot.verdicts[i] == :idle
    } else if is_met(snapshot.memory, rule) {
      snapshot.verdicts[i] == :holds
    } else {
      snapshot.verdicts[i] is :broken(_)
    }
  }
}

// How a line fared. The last two are only for lines that have no snapshot.
pub table Mark | symbol: Str {
  unchecked    | "–"
  holds        | "✓"
  broken       | "✗"
  crashed      | "!"
  not_run      | "·"
  unreadable   | "?"
}

pub fn tell(take sketch: Sketch) -> Story {
  claim terminates
  claim identical(result.sketch, old sketch)

  var memory = copy sketch.start
  var snapshots: List<Snapshot> = [observe(sketch, 0, memory, :nothing, none)]
  for index, step in sketch.steps {
    invariant snapshots.size == index + 1
      and identical(snapshots[index].memory, memory)
      and snapshots[index].crash is none

    change = apply(edit memory, sketch.structs, step.update) catch e {
      snapshots.push(observe(sketch, index + 1, memory, :nothing, e.message))
      break
    }

    snapshots.push(observe(sketch, index + 1, memory, change, none))
  }

  Story { sketch, snapshots }
}

// Steps are numbered from 1, and the start is 0.
fn observe(sketch: Sketch, number: Int, memory: Memory, change: Change, crash: Text?) -> Snapshot {
  claim is_judged(result, sketch.checks, number == sketch.steps.size)

  is_end = crash is none and number == sketch.steps.size
  verdicts = sketch.checks.map(check => {
    if check.expectation.is_final and not is_end {
      Verdict.idle
    } else {
      judge(memory, check.expectation.rule)
    }
  })

  Snapshot {
    step: sketch.steps.get(number - 1),
    change,
    crash,
    memory,
    verdicts,
    lost: lost_records(memory),
    dangling: dangling_pointers(memory),
  }
}

pub spec fn Snapshot.is_troubled(self) -> Bool {
  @crash is not none or any verdict in @verdicts { verdict is :broken(_) }
}

pub fn Snapshot.mark(self) -> Mark {
  claim (result == :crashed) == (@crash is not none)
  claim (result is :crashed | :broken) == @is_troubled()
  claim (result == :holds) == (not @is_troubled() and @verdicts.has(:holds))
  claim result is not (:not_run | :unreadable)

  if @crash is not none { return :crashed }
  if @first_broken() is not none { return :broken }
  if @verdicts.has(:holds) { :holds } else { :unchecked }
}

pub fn Snapshot.first_broken(self) -> Int? {
  @verdicts.find_where(verdict => verdict is :broken(_))
}

pub fn Snapshot.is_sound(self) -> Bool { @mark() is :holds | :unchecked }

// The snapshot that's current once every line up to and including `line` has run.
pub fn Story.index_at(self, line: Int) -> Int {
  claim 0 <= result < @snapshots.size
  claim result == 0 or @sketch.steps[result - 1].line <= line
  claim every later in result + 1..@snapshots.size { @sketch.steps[later - 1].line > line }

  @snapshots.find_last_where(snapshot => snapshot.step is some(step) and step.line <= line) else 0
}

pub fn Story.last(self) -> read Snapshot { @snapshots[@snapshots.size - 1] }

// A line at which the snapshot is current. The first snapshot's is the one above the first step.
pub fn Story.line_of(self, index: Int) -> Int {
  @snapshots[index].step?.line else ((@sketch.steps.first()?.line else 2) - 1)
}

// The first snapshot that breaks an expectation or crashes.
pub fn Story.first_trouble(self) -> Int? {
  claim if result is some(index) { @snapshots[index].is_troubled() }
  claim every index in 0..(result else @snapshots.size) { not @snapshots[index].is_troubled() }

  @snapshots.find_where(snapshot => not snapshot.is_sound())
}
