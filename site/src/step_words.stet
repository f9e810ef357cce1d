// Puts into words which step of its line a snapshot is, and what that step did.
import ./stores { Portion }
import ./story { Snapshot }

// What goes under a call, to tell one of its steps from another. It's empty for any other line.
pub fn describe_portion(portion: Portion) -> Text {
  match portion {
    :whole => ""
    :store(number, count, code) => "{number} of {count}: {code}"
    :empty_splice(list) => "{list} is empty, so nothing is spliced."
  }
}

// The words that narrow a sentence about a line down to one of its stores.
pub fn at_store(snapshot: Snapshot) -> Text {
  :store(number, count, code) = snapshot.portion else return ""
  " at store {number} of {count} ({code})"
}

pub fn describe_change(snapshot: Snapshot) -> Text {
  if snapshot.instruction is none { return "Nothing has changed yet." }
  if snapshot.crash is not none and snapshot.portion.number() > 1 {
    return "It stops before this store. The earlier ones stay."
  }

  if snapshot.crash is not none { return "It stops before it can change anything." }
  memory = snapshot.memory
  match snapshot.change {
    :nothing => "Nothing changes."
    :freed(id) => "{memory.cells[id].name} is freed."
    :wrote(slot, was) => {
      (name, now) = (memory.slot_name(slot), memory.value_name(memory.value_at(slot)))
      before = memory.value_name(was else return "{name} starts as {now}.")
      if before == now {
        "{name} was {now} already."
      } else {
        "{name} was {before}, and is now {now}."
      }
    }
  }
}
