// Runs a sketch, and keeps what was true before its first step and after each one.
import ./damage { dangling_pointers, is_dangling, is_lost, lost_records }
import ./machine { Change, apply }
import ./memory { Memory, Slot }
import ./sketch { Sketch, Step }
import ./verdict { Verdict, judge }

// The first snapshot has no step. There's a verdict for each of the sketch's checks.
pub type Snapshot {
  pub readonly step: Step?,
  pub readonly change: Change,
  pub readonly crash: Text?,
  pub readonly memory: Memory,
  pub readonly lost: List<Int>,
  pub readonly dangling: List<Slot>,
  pub readonly verdicts: List<Verdict>,
}
  claim every id: Int {
    @lost.has(id) == (0 <= id < @memory.cells.size and is_lost(@memory, id))
  }
  claim every slot: Slot { @dangling.has(slot) == is_dangling(@memory, slot) }

// The snapshots stop at a step that crashes.
pub data Story { sketch: Sketch, snapshots: List<Snapshot> } where snapshots.size > 0

// How a line fared. The last two are only for lines that have no snapshot.
pub table Mark | symbol: Str {
  unchecked    | "–"
  holds        | "✓"
  broken       | "✗"
  crashed      | "!"
  not_run      | "·"
  unreadable   | "?"
}

pub fn tell(take sketch: Sketch) -> Story {
  var memory = copy sketch.start
  var snapshots: List<Snapshot> = [observe(sketch, memory, none, :nothing, none)]
  for step in sketch.steps {
    change = apply(edit memory, sketch.structs, step.update) catch e {
      snapshots.push(observe(sketch, memory, step, :nothing, e.message))
      break
    }

    snapshots.push(observe(sketch, memory, step, change, none))
  }

  Story { sketch, snapshots }
}

fn observe(sketch: Sketch, memory: Memory, step: Step?, change: Change, crash: Text?) -> Snapshot {
  is_end = crash is none and step?.line == sketch.steps.last()?.line
  verdicts = sketch.checks.map(check => {
    if check.expectation.is_final and not is_end {
      Verdict.idle
    } else {
      judge(memory, check.expectation.rule)
    }
  })

  Snapshot {
    step,
    change,
    crash,
    memory,
    verdicts,
    lost: lost_records(memory),
    dangling: dangling_pointers(memory),
  }
}

pub fn Snapshot.mark(self) -> Mark {
  if @crash is not none { return :crashed }
  if @first_broken() is not none { return :broken }
  if @verdicts.has(:holds) { :holds } else { :unchecked }
}

pub fn Snapshot.first_broken(self) -> Int? {
  @verdicts.find_where(verdict => verdict is :broken(_))
}

pub fn Snapshot.is_sound(self) -> Bool { @mark() is :holds | :unchecked }

// The snapshot that's current once every line up to and including `line` has run.
pub fn Story.index_at(self, line: Int) -> Int {
  claim 0 <= result < @snapshots.size

  @snapshots.find_last_where(snapshot => snapshot.step is some(step) and step.line <= line) else 0
}

pub fn Story.last(self) -> read Snapshot { @snapshots[@snapshots.size - 1] }

// A line at which the snapshot is current. The first snapshot's is the one above the first step.
pub fn Story.line_of(self, index: Int) -> Int {
  @snapshots[index].step?.line else ((@sketch.steps.first()?.line else 2) - 1)
}

// The first snapshot that breaks an expectation or crashes.
pub fn Story.first_trouble(self) -> Int? {
  @snapshots.find_where(snapshot => not snapshot.is_sound())
}
