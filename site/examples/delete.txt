// list_del() under an RCU reader
struct node { next, prev }

node head { next = a, prev = b }
node a { next = b, prev = head }
node b { next = head, prev = a }
root head, reader = a

expect head loops by next
expect reader reaches head by next
expect nothing dangling

b->prev = head
WRITE_ONCE(head->next, b)
a->next = LIST_POISON1  // Too soon.
a->prev = LIST_POISON2
reader = head  // The grace period ends.
kfree(a)
