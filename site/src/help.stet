// A sheet that explains what can be written and what the marks mean.
import icons { Icon }
import widgets/dialog
import ./calls { Function }
import ./signs { Sign }
import ./story { Mark }

type Topic = declarations | updates | calls | expectations

table Form     | topic: Topic  | code: Str                                 | meaning: Str {
  struct       | :declarations | `struct node { next, prev }`              | "A kind of record, and its pointers."
  record       | :declarations | `node a { next = b }, b, head`            | "Records. A pointer that's left out is NULL. Each paragraph of records is drawn as a row."
  root_record  | :declarations | "root a"                                  | "A record that's always within reach."
  root_pointer | :declarations | "root first = a, reader = head"           | "A named pointer. Every named pointer is a root."
  member       | :declarations | `struct item { struct list_head link; };` | "A list_head with no star gives its struct next and prev. Whatever it's named, &p->link then means p, and p->link.next means p->next, in expectations too. A struct can have just one, and no other next or prev."
  list_head    | :declarations | "LIST_HEAD(h);"                           | "A root record whose next and prev point to itself. Its struct, list_head, is built in unless you declare your own."
  ring         | :declarations | "ring(h, b, head)"                        | "Starts declared records as a ring, in this order. Each needs a next and a prev that aren't set in braces, and can be among the rings only once."
  place        | :declarations | "place a 0 12"                            | "Where a box goes. Dragging a box writes this for you."
  assign       | :updates      | "a->next->prev = b"                       | "Sets a pointer to a record, another pointer, NULL, POISON, or ? for uninitialized."
  local        | :updates      | "let cur = a->next"                       | "A new named pointer."
  allocate     | :updates      | "a->next = kmalloc(node)"                 | "A new record, uninitialized. kzalloc clears it."
  free         | :updates      | "kfree(b)"                                | "Frees a record. Following a pointer to it is then a crash."
  kernel       | :updates      | "WRITE_ONCE(a->next, b);"                 | "This, READ_ONCE, rcu_assign_pointer and the like are read as plain assignments. Lines take effect in order."
  loops        | :expectations | "expect a loops by next"                  | "A reader who follows next from a gets back to a."
  reaches      | :expectations | "expect first reaches NULL by next"       | "She gets to NULL, or to a record. If she starts at that record, she has arrived, even on a broken ring, and the list says “already there”."
  round        | :expectations | "expect reader->next reaches head"        | "She starts one hop on, so from head she has to go round."
  visits       | :expectations | "expect first visits a, b by next"        | "She meets just these, in order, and then NULL or her start."
  mirrors      | :expectations | "expect prev mirrors next from a"         | "Wherever next takes her, prev leads back."
  compares     | :expectations | "expect a->next == b"                     | "Two pointers are equal, or with != they differ. An uninitialized pointer on either side breaks ==, != and reaches, unless ? is written on the right."
  poisons      | :expectations | "expect a->next != LIST_POISON2"          | "LIST_POISON1 and LIST_POISON2 differ for ==, != and reaches, and a copy keeps its kind. Plain POISON equals either, on whichever side it's written or stored. A box says POISON for all three, but a sentence says which. Following any of them is a crash."
  lost         | :expectations | "expect nothing lost"                     | "A root reaches every record that hasn't been freed."
  dangling     | :expectations | "expect nothing dangling"                 | "No pointer leads to a freed record."
  final        | :expectations | "expect a->next == b at end"              | "With “at end”, it only has to hold after the last step."
  between      | :expectations | "expect h loops between lines"            | "Under a lock, nobody sees inside a call. With “between lines”, it only has to hold at the start, and after each line that finishes without crashing."
}

table stores_in_words(function: Function) -> Str {
  :init             => "e->next=e, e->prev=e"
  :add              => "N->prev=e, e->next=N, e->prev=P, P->next=e"
  :add_tail         => "list_add, at the tail"
  :add_rcu          => "e->next=N, e->prev=P, P->next=e, N->prev=e"
  :add_tail_rcu     => "list_add_rcu, at the tail"
  :del              => "unlink, e->next=LIST_POISON1, e->prev=LIST_POISON2"
  :del_rcu          => "unlink, e->prev=LIST_POISON2"
  :del_init         => "unlink, INIT_LIST_HEAD(e)"
  :move             => "unlink, list_add(e, h)"
  :move_tail        => "unlink, list_add_tail(e, h)"
  :replace          => "e->next=o->next, e->next->prev=e, e->prev=o->prev, e->prev->next=e"
  :replace_rcu      => "e->next=o->next, e->prev=o->prev, e->prev->next=e, e->next->prev=e, o->prev=LIST_POISON2"
  :splice           => "F->prev=P, P->next=F, L->next=N, N->prev=L"
  :splice_tail      => "list_splice, at the tail"
  :splice_init      => "list_splice(s, h), INIT_LIST_HEAD(s)"
  :splice_tail_init => "list_splice_tail(s, h), INIT_LIST_HEAD(s)"
}

table meaning_of(mark: Mark) -> Str {
  :holds      => "The expectations hold after this line, and at each store of a call."
  :broken     => "An expectation is broken."
  :unchecked  => "No expectation applies yet."
  :crashed    => "The line follows or frees a bad pointer."
  :not_run    => "It isn't run, because of a crash above."
  :unreadable => "It has a mistake. What can't be read is left out."
}

pub view Help(on.close) {
  <dialog.Sheet side={:right} class="help" aria-label="How to write a sketch" on.close={on.close()}>
    <header>
      <h2>"How to write a sketch"</h2>
      <button class="ghost icon" aria-label="Close" on.click={on.close()}>
        <Icon name={icons.x}/>
      </button>
    </header>
    <p>
      "Write one thing on each line. A comment on the first line is the title, and one after an update is its caption. As in C, a /* runs to the next */, on whatever line. Outside the editor, ← and → step through."
    </p>
    for topic in Topic.all {
      <h3>{topic.name}</h3>
      if topic == :calls { <Calls/> } else { <Forms topic={topic}/> }
    }
    <h3>"Marks"</h3>
    <ul>
      for mark in Mark.all { <li><Sign mark={mark}/>{meaning_of(mark)}</li> }
      <li><Icon class="is-lost" name={icons.ghost}/>"A record is lost: no root can reach it."</li>
      <li>
        <Icon class="is-dangling" name={icons.unlink}/>
        "A pointer dangles: its record has been freed."
      </li>
    </ul>
  </dialog.Sheet>
}

view Forms(topic: Topic) {
  <dl>
    for form in Form.all if form.topic == topic {
      <dt><code>{form.code}</code></dt>
      <dd>{form.meaning}</dd>
    }
  </dl>
}

view Calls() {
  <p>
    "Each store of a call is a step. The cursor on a call shows its last step that ran, and the filmstrip, the arrow keys and the step buttons visit them all. The line's mark is its steps' worst, and its lost and dangling icons follow its last. “Show” goes to the store at fault."
  </p>
  <dl>
    for function in Function.all {
      <dt><code>"{function.spelling}({function.parameters})"</code></dt>
      <dd><Unbroken text={stores_in_words(function)}/></dd>
    }
  </dl>
  <p>
    <Unbroken text="P is h and N is h->next. At the tail, P is h->prev and N is h. F is s->next and L is s->prev. To unlink is Y->prev=X, X->next=Y, where X is e->prev and Y is e->next."/>
  </p>
  <p>
    "Arguments and capitals are read once, before the first store, but a move reads P and N after unlinking. A bad read crashes the next store, and the earlier ones stay. If s->next is s, any splice is one step that changes nothing."
  </p>
  <p>
    "A call counts as all its stores toward the 80 steps, even an empty splice. One that doesn't fit is left out whole. “Move it” moves whole calls."
  </p>
}

// A line could otherwise break in the middle of an arrow.
view Unbroken(text: Str) {
  for i, word in text.words().list() key i { <span class="word">{word}</span> " " }
}
