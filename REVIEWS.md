# Reviews

## 2027-01-09, at 0573d25

Two small bugs, and no wrong mark or verdict in ordinary use.

### What was tried

All of it was in Chromium.

- 1,250 generated sketches, against a model of the reviewer's own, with all 16 calls, frees,
  allocations and every kind of expectation. Each step's verdict, the summary, and the arrows and
  marks in the SVG and the marks in the plain text all agreed, with both choices of figures.
- Deleting sketches and undoing that, two tabs, the Back button, full storage, and links that are
  damaged or opened twice.
- Drags and "Move it" among comments, and control and non-ASCII characters in captions.
- The largest sketch, with 40 boxes, 80 steps and 20 expectations. Pasting it takes about a second,
  and each export up to two.

Not tried: a browser that's killed, Undo across a change of layout, and the summary's wrapping.

The cases below follow one of these two openings.

    // A ring
    struct node { next, prev }
    node head { next = a }, a { next = head }
    root head
    expect head loops by next

    // Two lists
    struct item { struct list_head link; };
    LIST_HEAD(head);
    item a, b, c
    ring(head, a, b, c)
    LIST_HEAD(done);
    expect head loops by next

### Bugs

1. **A starless `struct list_head` that follows a starred one isn't a member.**
   - Input: "Two lists", and then

         struct x { struct list_head *cur, node; };
         x one
         list_add(&one->node, &head);

   - Right answer: `one` joins the list. In C the star belongs to `cur` alone, and README.md says
     that a starless `struct list_head` gives its struct `next` and `prev`. Written as
     `node, *cur`, it works.
   - What it did: it accepted the struct, and refused the call with "&one->node is a pointer to a
     pointer, which can't be drawn." It also accepts `struct list_head *cur, p, q;`, whose second
     starless member should be a mistake.
2. **Dragging a box gives a sketch of 499 lines a mistake.**
   - Input: "A ring", 493 blank lines and `a->prev = a`. Drag the box `a`.
   - Right answer: the box moves and the sketch stays good, since line 500 is free for its `place`.
   - What it did: it added a blank line, and a `place` on line 501, which isn't read. The summary
     went from "Every expectation holds" to "Line 501 has a mistake. Only the first 500 lines are
     read." A sketch of 500 lines gets the mistake too.

### For the owner to decide

Each of these may be what's wanted, but could mislead a user or cost her work.

1. **A "One per line" export can hide the very break that the page found.** With "Two lists" and
   `list_splice_init(&head, &done);`, the page says that line 8 breaks "head loops by next" at store
   3 of 6. The export says "Steps 1 to 6" and "holds", with no sign of the break, and whoever reads
   it has no margin to look at. README.md gives this rule.
2. **`LIST_POISON1` and `LIST_POISON2` are one value.** After "Two lists" and `list_del(&b->link);`,
   both `expect b->next == LIST_POISON2 at end` and `expect b->next == b->prev at end` hold. In the
   kernel both are false. Syntax spells the two differently, and doesn't say that they're equal.
3. **A declaration counts from the start, wherever it's written.** With "Two lists",
   `list_del(&b->link);`, `expect nothing lost` and, last, `root keep = b`, every expectation holds
   and `b` is never lost. README.md's "Lines take effect in order" suggests that it's lost at first.
4. **The summary can end on "mends it" when the sketch ends broken.** With "A ring",
   `a->next = NULL`, `a->next = head` and `a->next = NULL`, it says "Line 6 breaks “head loops by
   next”. Line 7 mends it." Only the marks and the figures show that line 8 breaks it for good.
5. **An indented conditional is a comment.** With `#  ifdef X`, `#  else` and `#  endif` round two
   updates, both run, and the summary says "Every expectation holds". `#ifdef` would be a mistake.
6. **After a crash, the advice can mend a sketch by making it do nothing.** With "A ring",
   `let p = a`, `kfree(p)`, `kfree(p)` and `p = NULL`, it offers to move line 9 above line 7, and
   then nothing is freed. README.md warns only of what a move leaves lost or dangling.
7. **Emptying the editor in one tab loses the sketch in both.** Open the same sketch in a second
   tab, delete its text there, and open another sketch. The first tab is blank too, and the sketch
   is gone from **Open**.
