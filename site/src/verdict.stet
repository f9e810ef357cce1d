// Decides whether an expectation holds at one moment, and says why if it doesn't.
import ./damage { dangling_pointers, lost_records }
import ./machine { Crash, evaluate }
import ./meaning {
  compares_uninitialized, gets_to, is_met, is_mirrored, is_ring, is_waiting, leads_back, meets_just,
  value_along,
}
import ./memory { Memory, Slot, Value }
import ./syntax { Expression, Path, Rule }
import ./walk { Hops, Walk, after_hops, comes_back, reaches, walk, walk_sees_everything }

// An expectation is idle where its timing leaves it out, and until each name in it is declared.
pub type Verdict = holds | idle | broken(reason: Text)

pub fn judge(memory: Memory, rule: Rule) -> Verdict {
  claim terminates
  claim (result == :idle) == is_waiting(memory, rule)
  claim if result != :idle { (result == :holds) == is_met(memory, rule) }

  // Nobody knows what an uninitialized pointer holds, so it never earns a tick.
  claim if compares_uninitialized(memory, rule) { result != :holds }

  if rule.names().any(name => memory.find(name) is none) { return :idle }
  reason = find_fault(memory, rule) catch e { some(e.message) }
  if reason is some(text) { :broken(text) } else { :holds }
}

// Whether the reader of a `reaches` starts at her goal, and that's a record.
pub fn starts_at_goal(memory: Memory, rule: Rule) -> Bool {
  :reaches(from, _, goal) = rule else return false
  (start, target) = (evaluate(memory, :path(from)), evaluate(memory, goal)) catch _ { return false }
  target is :to(_) and start == target
}

fn find_fault(memory: Memory, rule: Rule) -> Text? fails Crash {
  claim is_met(memory, rule) == (succeeds and result is none)

  if uninitialized_side(memory, rule) is some(path) {
    return "{path.text()} is uninitialized, so it can't be compared."
  }

  match rule {
    :loops(from, field) => {
      start = evaluate(memory, :path(from))
      if comes_back(memory, start, field) { none } else { describe_walk(memory, start, field) }
    }
    :reaches(from, field, goal) => {
      start = evaluate(memory, :path(from))
      target = evaluate(memory, goal)
      if reaches(memory, start, field, target) and not memory.is_freed(target) { return none }
      describe_walk(memory, start, field)
    }
    :visits(from, field, names) => wrong_order(memory, evaluate(memory, :path(from)), field, names)
    :mirrors(from, field, back) =>
      wrong_way_back(memory, evaluate(memory, :path(from)), field, back)
    :compares(left, right, is_equal) => {
      value = evaluate(memory, :path(left))
      if value.matches(evaluate(memory, right)) == is_equal { return none }
      "{left.text()} is {memory.value_name(value)}."
    }
    :nothing_lost => describe_lost(memory, lost_records(memory))
    :nothing_dangling => describe_dangling(memory, dangling_pointers(memory))
  }
}

// This looks at each side alone, so that a bad pointer on the other one doesn't hide the reason.
fn uninitialized_side(memory: Memory, rule: Rule) -> Path? {
  if rule is :reaches(left, _, right) | :compares(left, right, _)
      and right is not :constant(:unset) {
    if is_uninitialized(memory, left) { return left }
    if right is :path(path) and is_uninitialized(memory, path) { return path }
  }

  none
}

fn is_uninitialized(memory: Memory, path: Path) -> Bool {
  value = evaluate(memory, :path(path)) catch _ { return false }
  value is :unset
}

fn wrong_order(memory: Memory, start: Value, field: Str, names: [Text]) -> Text? {
  claim meets_just(memory, start, field, names) == (succeeds and result is none)

  seen = walk(memory, start, field)
  proof walk_is_as_long_as_its_list(memory, start, field, names)
  var wanted = List<Value>()
  for at, name in names {
    invariant wanted.size == at
      and every i in 0..at { value_along(memory, names[i], []) == some(wanted[i]) }

    wanted.push(evaluate(memory, :path(Path { name })))
  }

  if ends_well(seen, start) and seen.records.map(id => Value.to(id)) == wanted { return none }
  describe_walk(memory, start, field)
}

// A walk that was shorter or longer would meet some record twice, and the list has none twice.
proof fn walk_is_as_long_as_its_list(memory: Memory, start: Value, field: Str, names: [Text]) {
  spec seen = walk(memory, start, field)
  claim if meets_just(memory, start, field, names) { seen.records.size == names.size }

  if not meets_just(memory, start, field, names) { return }
  size = seen.records.size
  if size < names.size {
    prove after_hops(memory, start, field, size + 1) is not none
  } else if size > names.size {
    prove after_hops(memory, start, field, 0) == some(:to(seen.records[0]))
  }
}

fn wrong_way_back(memory: Memory, start: Value, field: Str, back: Str) -> Text? {
  claim is_mirrored(memory, start, field, back) == (result is none)

  seen = walk(memory, start, field)
  prove comes_back(memory, start, field) == is_ring(memory, start, field)
  if not ends_well(seen, start) { return describe_walk(memory, start, field) }
  for id in seen.records {
    some(:to(next_id)) = memory.cells[id].read(field) else continue
    (here, next) = (memory.cells[id], memory.cells[next_id])
    value = next.read(back) else return "{next.name} has no field called {back}."
    if value != :to(id) {
      return "{here.name}->{field} is {next.name}, but {next.name}->{back} is {memory.value_name(value)}."
    }
  }

  prove every hops: Hops {
    leads_back(memory, after_hops(memory, start, field, hops.count), field, back)
  } by {
    walk_sees_everything(memory, start, field, hops.count)
  }

  none
}

// A sound list ends at NULL, or back at its start.
fn ends_well(seen: Walk, start: Value) -> Bool {
  // This has to be `is`. In a browser, Stet 56 finds `== some(:null)` false when it's true.
  seen.stop is some(:null) or (seen.stop == start and not seen.records.is_empty())
}

fn describe_walk(memory: Memory, start: Value, field: Str) -> Text {
  seen = walk(memory, start, field)
  names = seen.records.map(id => memory.cells[id].name)
  stop = seen.stop else return "A reader goes {names.join(" → ")}, which has no {field}."
  verb = if names.is_empty() { "starts at" } else { "goes" }
  route = "A reader {verb} {(names + [memory.value_name(stop)]).join(" → ")}"
  if memory.is_freed(stop) { return "{route}, which has been freed." }
  if stop is :to(_) and stop != start { "{route}, and round forever." } else { "{route}." }
}

pub fn describe_lost(memory: Memory, lost: [Int]) -> Text? {
  if lost.is_empty() { return none }
  "No root reaches {list(lost.map(id => memory.cells[id].name), "or")}."
}

pub fn describe_dangling(memory: Memory, dangling: [Slot]) -> Text? {
  if dangling.is_empty() { return none }
  verb = if dangling.size == 1 { "points" } else { "point" }
  "{list(dangling.map(slot => memory.slot_name(slot)), "and")} {verb} to freed memory."
}

fn list(names: [Text], conjunction: Str) -> Text {
  last = names.size - 1
  if last == 0 { names[0] } else { "{names[..last].join(", ")} {conjunction} {names[last]}" }
}
