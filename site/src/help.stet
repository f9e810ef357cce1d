// A sheet that explains what can be written and what the marks mean.
import icons { Icon }
import widgets/dialog
import ./signs { Sign }
import ./story { Mark }

type Topic = declarations | updates | expectations

table Form     | topic: Topic  | code: Str                           | meaning: Str {
  struct       | :declarations | `struct node { next, prev }`        | "A kind of record, and its pointers."
  record       | :declarations | `node a { next = b }, b, head`      | "Records. A pointer that's left out is NULL. Each paragraph of records is drawn as a row."
  root_record  | :declarations | "root a"                            | "A record that's always within reach."
  root_pointer | :declarations | "root first = a, reader = head"     | "A named pointer. Every named pointer is a root."
  place        | :declarations | "place a 0 12"                      | "Where a box goes. Dragging a box writes this for you."
  assign       | :updates      | "a->next->prev = b"                 | "Sets a pointer to a record, another pointer, NULL, POISON, or ? for uninitialized."
  local        | :updates      | "let cur = a->next"                 | "A new named pointer."
  allocate     | :updates      | "a->next = kmalloc(node)"           | "A new record, uninitialized. kzalloc clears it."
  free         | :updates      | "kfree(b)"                          | "Frees a record. Following a pointer to it is then a crash."
  kernel       | :updates      | "WRITE_ONCE(a->next, b);"           | "This, READ_ONCE, rcu_assign_pointer and the like are read as plain assignments. Lines take effect in order."
  loops        | :expectations | "expect a loops by next"            | "A reader who follows next from a gets back to a."
  reaches      | :expectations | "expect first reaches NULL by next" | "She gets to NULL, or to a record. If she starts at that record, she has arrived, even on a broken ring, and the list says “already there”."
  round        | :expectations | "expect reader->next reaches head"  | "She starts one hop on, so from head she has to go round."
  visits       | :expectations | "expect first visits a, b by next"  | "She meets just these, in order, and then NULL or her start."
  mirrors      | :expectations | "expect prev mirrors next from a"   | "Wherever next takes her, prev leads back."
  compares     | :expectations | "expect a->next == b"               | "Two pointers are equal, or with != they differ. An uninitialized pointer on either side breaks ==, != and reaches, unless ? is written on the right."
  lost         | :expectations | "expect nothing lost"               | "A root reaches every record that hasn't been freed."
  dangling     | :expectations | "expect nothing dangling"           | "No pointer leads to a freed record."
  final        | :expectations | "expect a->next == b at end"        | "With “at end”, it only has to hold after the last step."
}

table meaning_of(mark: Mark) -> Str {
  :holds      => "The expectations hold after this line."
  :broken     => "An expectation is broken."
  :unchecked  => "No expectation applies yet."
  :crashed    => "The line follows or frees a bad pointer."
  :not_run    => "It isn't run, because of a crash above."
  :unreadable => "It has a mistake. What can't be read is left out."
}

pub view Help(on.close) {
  <dialog.Sheet side={:right} class="help" aria-label="How to write a sketch" on.close={on.close()}>
    <header>
      <h2>"How to write a sketch"</h2>
      <button class="ghost icon" aria-label="Close" on.click={on.close()}>
        <Icon name={icons.x}/>
      </button>
    </header>
    <p>
      "Write one thing on each line. A comment on the first line is the title, and one after an update is its caption. As in C, a /* runs to the next */, on whatever line. Outside the editor, ← and → step through."
    </p>
    for topic in Topic.all {
      <h3>{topic.name}</h3>
      <dl>
        for form in Form.all if form.topic == topic {
          <dt><code>{form.code}</code></dt>
          <dd>{form.meaning}</dd>
        }
      </dl>
    }
    <h3>"Marks"</h3>
    <ul>
      for mark in Mark.all { <li><Sign mark={mark}/>{meaning_of(mark)}</li> }
      <li><Icon class="is-lost" name={icons.ghost}/>"A record is lost: no root can reach it."</li>
      <li>
        <Icon class="is-dangling" name={icons.unlink}/>
        "A pointer dangles: its record has been freed."
      </li>
    </ul>
  </dialog.Sheet>
}
