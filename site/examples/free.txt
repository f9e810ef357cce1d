// Freeing a record before unlinking it
struct node { next }

node a { next = b }
node b { next = c }
node c { next = d }
node d
root first = a

expect first reaches NULL by next
expect nothing lost

let victim = a->next
kfree(victim)
a->next = victim->next  // It's too late to ask.
