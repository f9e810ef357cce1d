// The kernel's list calls, and the stores that each one makes.
import ./memory { Poison }
import ./syntax { Expression }

pub table Function | spelling: Str           | parameters: Str {
  init             | "INIT_LIST_HEAD"        | "e"
  add              | "list_add"              | "e, h"
  add_tail         | "list_add_tail"         | "e, h"
  add_rcu          | "list_add_rcu"          | "e, h"
  add_tail_rcu     | "list_add_tail_rcu"     | "e, h"
  del              | "list_del"              | "e"
  del_rcu          | "list_del_rcu"          | "e"
  del_init         | "list_del_init"         | "e"
  move             | "list_move"             | "e, h"
  move_tail        | "list_move_tail"        | "e, h"
  replace          | "list_replace"          | "o, e"
  replace_rcu      | "list_replace_rcu"      | "o, e"
  splice           | "list_splice"           | "s, h"
  splice_tail      | "list_splice_tail"      | "s, h"
  splice_init      | "list_splice_init"      | "s, h"
  splice_tail_init | "list_splice_tail_init" | "s, h"
}

// A pointer that a call uses. An argument is read before the first store, and a field of one is
// read once `moment` of the stores have been made.
pub type Operand =
  | argument(Expression)
  | field(argument: Expression, name: Text, moment: Int)
  | poison(Poison)

// It makes `owner->field = value`.
pub data Store { owner: Operand, field: Text, value: Operand }

// A splice makes none of its stores if the list `spliced` is empty.
pub data Call { arguments: List<Expression>, stores: List<Store>, spliced: Expression? }
  where stores.size > 0

pub fn Function.arity(self) -> Int { @parameters.count(",") + 1 }

pub fn Call.new(function: Function, arguments: [Expression]) -> Call {
  require arguments.size == function.arity()

  is_splice = function is :splice | :splice_tail | :splice_init | :splice_tail_init
  Call {
    arguments,
    stores: stores_of(function, arguments[0], arguments[arguments.size - 1]),
    spliced: if is_splice { arguments[0] } else { none },
  }
}

// A move finds its gap after the two stores that unlink it.
fn stores_of(function: Function, first: Expression, last: Expression) -> List<Store> {
  match function {
    :init => init(first)
    :add => add(first, at_front(last))
    :add_tail => add(first, at_tail(last))
    :add_rcu => add_rcu(first, at_front(last))
    :add_tail_rcu => add_rcu(first, at_tail(last))
    :del => unlink(first) + [poison_next(first), poison_prev(first)]
    :del_rcu => unlink(first) + [poison_prev(first)]
    :del_init => unlink(first) + init(first)
    :move => unlink(first) + add(first, at_front(last, moment: 2))
    :move_tail => unlink(first) + add(first, at_tail(last, moment: 2))
    :replace => replace_entry(first, last)
    :replace_rcu => replace_entry_rcu(first, last)
    :splice => splice(first, at_front(last))
    :splice_tail => splice(first, at_tail(last))
    :splice_init => splice(first, at_front(last)) + init(first)
    :splice_tail_init => splice(first, at_tail(last)) + init(first)
  }
}

// The neighbors that something is put between, which the Syntax sheet calls P and N.
data Gap { prev: Operand, next: Operand }

fn at_front(head: Expression, moment: Int = 0) -> Gap {
  Gap { prev: :argument(head), next: :field(head, "next", moment) }
}

fn at_tail(head: Expression, moment: Int = 0) -> Gap {
  Gap { prev: :field(head, "prev", moment), next: :argument(head) }
}

fn set_next(owner: Operand, value: Operand) -> Store { Store { owner, field: "next", value } }
fn set_prev(owner: Operand, value: Operand) -> Store { Store { owner, field: "prev", value } }
fn poison_next(entry: Expression) -> Store { set_next(:argument(entry), :poison(:first)) }
fn poison_prev(entry: Expression) -> Store { set_prev(:argument(entry), :poison(:second)) }

fn init(list: Expression) -> List<Store> {
  head = Operand.argument(list)
  [set_next(head, head), set_prev(head, head)]
}

fn add(entry: Expression, gap: Gap) -> List<Store> {
  added = Operand.argument(entry)
  [
    set_prev(gap.next, added),
    set_next(added, gap.next),
    set_prev(added, gap.prev),
    set_next(gap.prev, added),
  ]
}

fn add_rcu(entry: Expression, gap: Gap) -> List<Store> {
  added = Operand.argument(entry)
  [
    set_next(added, gap.next),
    set_prev(added, gap.prev),
    set_next(gap.prev, added),
    set_prev(gap.next, added),
  ]
}

fn unlink(entry: Expression) -> List<Store> {
  (prev, next) = (Operand.field(entry, "prev", 0), Operand.field(entry, "next", 0))
  [set_prev(next, prev), set_next(prev, next)]
}

// A replacement keeps nothing in hand, so each store reads for itself.
fn replace_entry(replaced: Expression, entry: Expression) -> List<Store> {
  added = Operand.argument(entry)
  [
    set_next(added, :field(replaced, "next", 0)),
    set_prev(:field(entry, "next", 1), added),
    set_prev(added, :field(replaced, "prev", 2)),
    set_next(:field(entry, "prev", 3), added),
  ]
}

fn replace_entry_rcu(replaced: Expression, entry: Expression) -> List<Store> {
  added = Operand.argument(entry)
  [
    set_next(added, :field(replaced, "next", 0)),
    set_prev(added, :field(replaced, "prev", 1)),
    set_next(:field(entry, "prev", 2), added),
    set_prev(:field(entry, "next", 3), added),
    poison_prev(replaced),
  ]
}

fn splice(list: Expression, gap: Gap) -> List<Store> {
  (first, last) = (Operand.field(list, "next", 0), Operand.field(list, "prev", 0))
  [
    set_prev(first, gap.prev),
    set_next(gap.prev, first),
    set_next(last, gap.next),
    set_prev(gap.next, last),
  ]
}
