// A plain model of the sketches that `sketch_of` writes. It shares no code with the page.
import ./helpers { Move }

// Each pointer, such as "r0->next" or "p", holds a record's name, "NULL" or "?".
type Model {
  pointers: Map<Text, Text>,
  records: List<Text> = ["r0", "r1", "r2", "r3", "r4"],
  roots: List<Text> = ["p"],
  freed: List<Text> = [],
}

// The marks at the start and after each step, sorted, as in ["p dangling", "r3 freed", "r4 lost"].
pub fn marks_by_hand(moves: [Move]) -> List<List<Text>> {
  var model = Model { pointers: Map() }
  for pair in [
    "p r3", "r0->next r1", "r0->prev r2", "r1->next r2", "r1->prev r0", "r2->next r0",
    "r2->prev r1", "r3->next r4", "r3->prev NULL", "r4->next NULL", "r4->prev NULL",
  ] {
    (pointer, some(target)) = pair.cut(' ') else panic("each is a pair")
    model.pointers[pointer] = target
  }

  var marks: List<List<Text>> = [model.marks()]
  for index, move in moves[..min(moves.size, 16)] {
    has_run = model.run(move, index)
    marks.push(model.marks())
    if not has_run { break }
  }

  marks
}

// Returns false if it crashes. A freed record has no pointers, so using one finds none.
fn Model.run(edit self, move: Move, index: Int) -> Bool {
  match move {
    :link(from, is_prev, to) => @set("r{from}->{if is_prev { "prev" } else { "next" }}", "r{to}")
    :skip(from) => {
      next = copy @pointers.get("r{from}->next") else return false
      @set("r{from}->next", copy @pointers.get("{next}->next") else return false)
    }
    :clear(from) => @set("r{from}->next", "NULL")
    :aim(to) => @set("p", "r{to}")
    :local(to) => {
      @roots.push("local{index}")
      @pointers["local{index}"] = "r{to}"
      true
    }
    :allocate(from) => {
      name = "node#{@records.size - 4}"
      if not @set("r{from}->prev", name) { return false }
      @records.push(name)
      for field in ["next", "prev"] { @pointers["{name}->{field}"] = "?" }
      true
    }
    :free(id) => {
      if @freed.has("r{id}") { return false }
      @freed.push("r{id}")
      @pointers.retain((pointer, _) => not pointer.starts_with("r{id}->"))
      true
    }
  }
}

fn Model.set(edit self, pointer: Str, target: Str) -> Bool {
  if not @pointers.has(pointer) { return false }
  @pointers[pointer] = target
  true
}

fn Model.marks(self) -> List<Text> {
  var reached = Set.of(@roots + ["r0"])
  for _ in 0..=@records.size {
    for pointer, target in @pointers {
      if reached.has(pointer.cut('-').0) { reached.add(target) }
    }
  }

  var marks = @freed.map(name => "{name} freed")
  for name in @records {
    if not reached.has(name) and not @freed.has(name) { marks.push("{name} lost") }
  }

  for pointer, target in @pointers {
    if @freed.has(target) { marks.push("{pointer} dangling") }
  }

  marks.sorted()
}

// Reads the marks back from the words of a picture, in the order that they're drawn.
pub fn marks_in(words: [Text]) -> List<Text> {
  var marks = List<Text>(), owner = "", pointer = ""
  for word in words {
    match word {
      "lost" | "freed" => marks.push("{owner} {word}")
      "dangling" => marks.push("{pointer} dangling")
      "next" | "prev" => pointer = "{owner}->{word}"
      "root" | "NULL" | "POISON" | "?" => {}
      else => {
        owner = word
        pointer = word
      }
    }
  }

  marks.sorted()
}

// These free a root, leave a named pointer and a lost record's field dangling, and mend some of it.
pub const damaging: List<Move> = [:link(4, true, 3), :free(3), :aim(4), :free(0), :link(4, true, 1)]

test "the model gives the marks that were worked out by hand" {
  expect marks_by_hand(damaging).map(marks => marks.join(", ")) == [
    "",
    "",
    "p dangling, r3 freed, r4 lost, r4->prev dangling",
    "r3 freed, r4->prev dangling",
    "r0 freed, r1 lost, r1->prev dangling, r2 lost, r2->next dangling, r3 freed, r4->prev dangling",
    "r0 freed, r1->prev dangling, r2->next dangling, r3 freed",
  ]
}
