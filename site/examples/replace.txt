// Replacing a record under an RCU reader
struct item { struct list_head link; };

LIST_HEAD(head);
item a, b
ring(head, a, b)
root reader = a

expect head loops by next
expect reader reaches head by next

let new = kmalloc(item)
list_replace_rcu(&a->link, &new->link);
kfree(a);  // Too soon.
reader = head  // The grace period ends.
