// Pushing onto a stack, and losing the rest
struct item { next }

item a { next = b }
item b { next = c }
item c
root top = a

expect top reaches c by next
expect nothing lost

let new = kmalloc(item)
top = new
new->next = a
