// Inserting into a ring, published too early
struct node { next, prev }

node head { next = a, prev = b }
node a { next = b, prev = head }
node b { next = head, prev = a }

node new { next = ?, prev = ? }
root head, new

expect head loops by next
expect prev mirrors next from head at end
expect nothing lost

new->prev = a
a->next = new  // Readers can now see new.
new->next = b
b->prev = new
