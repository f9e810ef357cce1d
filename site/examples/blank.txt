// A new sketch
struct node { next }

node a { next = b }
node b
root first = a

expect nothing lost

// Write the updates here, one on each line.
