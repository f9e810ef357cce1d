// The sketches that the Open menu offers to start from.

const insert_text: Str = embed "../examples/insert.txt"
const delete_text: Str = embed "../examples/delete.txt"
const free_text: Str = embed "../examples/free.txt"
const push_text: Str = embed "../examples/push.txt"
const reverse_text: Str = embed "../examples/reverse.txt"
const rotate_text: Str = embed "../examples/rotate.txt"
const move_text: Str = embed "../examples/move.txt"
const replace_text: Str = embed "../examples/replace.txt"
const blank_text: Str = embed "../examples/blank.txt"

pub table Example | label: Str                      | text: Str {
  insert          | "Insert into a ring"            | insert_text
  delete          | "Delete under a reader"         | delete_text
  free            | "Free before unlinking"         | free_text
  push            | "Push onto a stack"             | push_text
  reverse_list    | "Reverse a list"                | reverse_text
  rotate          | "Rotate a tree"                 | rotate_text
  move            | "Move with list_move"           | move_text
  replace         | "Replace with list_replace_rcu" | replace_text
  blank           | "A new sketch"                  | blank_text
}
