// list_move() under a lock
struct item { struct list_head link; };

LIST_HEAD(todo);
item a, b
ring(todo, a, b)

LIST_HEAD(done);

expect todo loops by next between lines
expect done loops by prev between lines
expect nothing lost between lines
expect done visits done, a, b at end

list_move(&a->link, &done);
list_move_tail(todo.next, &done);
