# Reviews

## 2027-01-09, at 0573d25

Two small bugs, and no wrong mark or verdict in ordinary use.

### What was tried

All of it was in Chromium.

- 1,250 generated sketches, against a model of the reviewer's own, with all 16 calls, frees,
  allocations and every kind of expectation. Each step's verdict, the summary, and the arrows and
  marks in the SVG and the marks in the plain text all agreed, with both choices of figures.
- Deleting sketches and undoing that, two tabs, the Back button, full storage, and links that are
  damaged or opened twice.
- Drags and "Move it" among comments, and control and non-ASCII characters in captions.
- The largest sketch, with 40 boxes, 80 steps and 20 expectations. Pasting it takes about a second,
  and each export up to two.

Not tried: a browser that's killed, Undo across a change of layout, and the summary's wrapping.

The cases below follow one of these two openings.

    // A ring
    struct node { next, prev }
    node head { next = a }, a { next = head }
    root head
    expect head loops by next

    // Two lists
    struct item { struct list_head link; };
    LIST_HEAD(head);
    item a, b, c
    ring(head, a, b, c)
    LIST_HEAD(done);
    expect head loops by next

### Bugs

1. **A starless `struct list_head` that follows a starred one isn't a member.**
   - Input: "Two lists", and then

         struct x { struct list_head *cur, node; };
         x one
         list_add(&one->node, &head);

   - Right answer: `one` joins the list. In C the star belongs to `cur` alone, and README.md says
     that a starless `struct list_head` gives its struct `next` and `prev`. Written as
     `node, *cur`, it works.
   - What it did: it accepted the struct, and refused the call with "&one->node is a pointer to a
     pointer, which can't be drawn." It also accepts `struct list_head *cur, p, q;`, whose second
     starless member should be a mistake.
2. **Dragging a box gives a sketch of 499 lines a mistake.**
   - Input: "A ring", 493 blank lines and `a->prev = a`. Drag the box `a`.
   - Right answer: the box moves and the sketch stays good, since line 500 is free for its `place`.
   - What it did: it added a blank line, and a `place` on line 501, which isn't read. The summary
     went from "Every expectation holds" to "Line 501 has a mistake. Only the first 500 lines are
     read." A sketch of 500 lines gets the mistake too.

### For the owner to decide

Each of these may be what's wanted, but could mislead a user or cost her work.

1. **A "One per line" export can hide the very break that the page found.** With "Two lists" and
   `list_splice_init(&head, &done);`, the page says that line 8 breaks "head loops by next" at store
   3 of 6. The export says "Steps 1 to 6" and "holds", with no sign of the break, and whoever reads
   it has no margin to look at. README.md gives this rule.
2. **`LIST_POISON1` and `LIST_POISON2` are one value.** After "Two lists" and `list_del(&b->link);`,
   both `expect b->next == LIST_POISON2 at end` and `expect b->next == b->prev at end` hold. In the
   kernel both are false. Syntax spells the two differently, and doesn't say that they're equal.
3. **A declaration counts from the start, wherever it's written.** With "Two lists",
   `list_del(&b->link);`, `expect nothing lost` and, last, `root keep = b`, every expectation holds
   and `b` is never lost. README.md's "Lines take effect in order" suggests that it's lost at first.
4. **The summary can end on "mends it" when the sketch ends broken.** With "A ring",
   `a->next = NULL`, `a->next = head` and `a->next = NULL`, it says "Line 6 breaks “head loops by
   next”. Line 7 mends it." Only the marks and the figures show that line 8 breaks it for good.
5. **An indented conditional is a comment.** With `#  ifdef X`, `#  else` and `#  endif` round two
   updates, both run, and the summary says "Every expectation holds". `#ifdef` would be a mistake.
6. **After a crash, the advice can mend a sketch by making it do nothing.** With "A ring",
   `let p = a`, `kfree(p)`, `kfree(p)` and `p = NULL`, it offers to move line 9 above line 7, and
   then nothing is freed. README.md warns only of what a move leaves lost or dangling.
7. **Emptying the editor in one tab loses the sketch in both.** Open the same sketch in a second
   tab, delete its text there, and open another sketch. The first tab is blank too, and the sketch
   is gone from **Open**.

## 2027-01-09, at af2ee92

A second review, of what the first left. One small bug, on a touch screen, and no wrong mark or
verdict. The code hasn't changed, so the first review's findings still stand.

### What was tried

All of it was in Chromium, on the release build.

- Where the arrows run. For 300 generated sketches of one to three list calls, each arrow of the
  plain text was followed letter by letter, and compared with the figure on the screen. Those and
  100 larger ones were searched for arrows that share a lane.
- 169 drags with a mouse, which all landed on their outline, and a drag while zoomed in. Drags and
  swipes with a finger, which was emulated. Ten uses of "Move it", each followed by Undo.
- Typing through an input method, the arrow keys in a dialog and on the divider, a list of 60
  sketches, and going Back to a cached page whose sketch another tab had changed. Nothing was lost.
- Dark mode, a phone held both ways, Undo across a change of layout, and the summary at widths from
  300 to 840 pixels, where it split no `->`.
- Odd C spellings, an 8,400-line C file, a path of 5,000 hops, and the largest sketch with a late
  break or with its boxes pinned far apart. None took a second, or stopped the page.

Not tried: a browser that's killed, a real touch screen, and any other browser.

"A ring" and "Two lists" are the openings of the first review.

### Bugs

1. **A finger can't drag a box up or down.**
   - Input: "A ring" on a touch screen, at 390 or 1,200 pixels wide, not zoomed in. Put a finger on
     the box `a`, and move it 70 pixels down.
   - Right answer: the box moves, and a `place` line is written. README.md says "Drag a box to put
     it somewhere else", and a mouse does it, as does a finger that sets off sideways.
   - What it did: the drag was cancelled, the box stayed, and nothing was written. It's the same
     upward, on a steep slant, and after holding still first.

### For the owner to decide

1. **Where arrows share a lane, the plain text can show a pointer that isn't there.** README.md says
   that they may run along each other. Arrows to different records did so in 5 of the 300 sketches
   with two to five items, and in 17 of the 100 with six to nine. Nothing warns of it. Take this:

       struct item { struct list_head link; };
       LIST_HEAD(head);
       item a, b, c, d
       ring(head, a, b, c, d)
       LIST_HEAD(done);
       root reader = d
       list_move_tail(&c->link, &done);
       let n = kmalloc(item)
       list_add_tail(&n->link, &head);
       list_move_tail(&c->link, &head);

   At step 6, `d->prev` is `b`. But the `prev` rows of `c` and `d` read as if it were still `c`,
   which is the very bug that a reviewer would look for. The picture is hard to read there too.

       +--o prev      |<#---o prev      |

2. **"Move it" leaves behind a comment that's on the line above.** Take "A ring",
   `let n = kmalloc(node)`, `/* Publish n. */`, `head->next = n`, `/* Point n at the rest. */` and
   `n->next = a`. After the move, both comments are above `n->next = a`, and `head->next = n` has
   none. README.md says "A line moves with the whole of its comments", and kernel comments go above.
3. **An export drops "already there".** With "A ring", its expectation replaced by
   `root reader = head` and `expect reader reaches head`, and then `a->next = NULL`, the page's row
   warns "already there". The plain text says just "[holds]" of the broken ring.
4. **The plain text is often too wide for mail.** Its sentences wrap at 72 columns, but "Two lists"
   with `list_del(&b->link);` is drawn 90 wide, and 187 of the 300 sketches were over 80. A mail
   program that wraps lines would scramble them, and the dialog doesn't say so.
5. **Filmstrip cards more than 12 steps from the cursor have no picture,** even when they're scrolled
   into view. With "Two lists", two `list_move`s, a `list_del` and the cursor at the end, the first
   four cards are blank. README.md doesn't mention it.
6. **A drag can move other boxes, or do nothing.** With "Two lists", `let n = kmalloc(item)` and
   `list_add(&n->link, &head);`, dragging `done` down moves `item#1` and `n` too. And with 16 records
   of two fields, each in its own paragraph, the 14th can't be dragged sideways, and nothing says why.
7. **Through a pointer, another struct's member is accepted.** With "Two lists",
   `struct job { struct list_head queue; };`, `let p = b` and `list_del(&p->queue);`, it unlinks `b`
   by its `link`, and every expectation holds. `&b->queue` is a mistake. README.md says that pointers
   have no type.
8. **Turning a phone round empties Undo,** if that takes it across 840 pixels. README.md gives this
   rule. Text that was deleted just before can't then be got back.
