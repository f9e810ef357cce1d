// Reversing a list in place
struct node { next }

node a { next = b }
node b { next = c }
node c
root todo = a, done = NULL

expect nothing lost
expect done visits c, b, a by next at end

let cur = todo  // Take a.
todo = cur->next
cur->next = done
done = cur

cur = todo  // Take b.
todo = cur->next
cur->next = done
done = cur

cur = todo  // Take c.
todo = cur->next
cur->next = done
done = cur
