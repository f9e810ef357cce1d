// Rotating a tree to the left
struct tree { left, right }

tree x { left = a, right = y }

tree a, y { left = b, right = c }

tree b, c
root top = x

expect nothing lost
expect top reaches NULL by left
expect top->left->right == b at end

let pivot = x->right
x->right = pivot->left
pivot->left = x
top = pivot

place b -7 24, c 13 24, pivot 20 4
