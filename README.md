# Pointer Diagram Sketchpad

Type a few records and their pointer updates, and see each step as a box diagram, before and after.
The page shows which step leaves a list broken, a record lost or a pointer dangling, and exports the
steps for a review. It runs in the browser, with no server.

It's written in Stet, whose pages are experimental. It has only been tried in Chromium.

    stet run --watch    # serves it, with Node 22.15 or later
    stet release        # writes the site to site/dist

## Using it

    // Inserting into a ring
    struct node { next }
    node head { next = a }, a { next = head }
    root head

    expect head loops by next

    let new = kmalloc(node)
    head->next = new    // This line is marked: a reader now falls off the list.
    new->next = a

- **The figure follows the cursor.** The arrow that just moved is blue, and a gray ghost shows where
  it was. The filmstrip, and the arrow keys outside the editor, step through too.
- **The margin marks each line** by whether the expectations hold after it, and by whether anything
  is lost or dangling. If moving one line would make the sketch safe, the page offers to.
- **Drag a box** to put it somewhere else. That writes a `place` line, so the layout is in the text.
- **Export** gives a strip of figures as SVG, PNG or plain ASCII, for a mailing list. **Copy link**
  puts the whole sketch in a link. Sketches are kept in the browser, under **Open**, with examples.
- **Syntax** lists all that can be written. Kernel spellings such as `WRITE_ONCE` are understood.

## What the brief left open

- A root is a record named by `root`, or any named pointer, including a local one.
- A freed record is marked freed, and never lost. Nothing is reached through it, so what only it
  pointed to is lost.
- Following a NULL, poisoned, uninitialized or dangling pointer is a crash, and no later line runs.
- An expectation applies at every step wherever it's written, unless it says `at end`.
- What can't be read is left out, and the rest still runs. The summary and each export say so.
- Lines take effect in order. There's no model of memory ordering, and no pointers to pointers, so
  an hlist's `pprev` can't be drawn.
- A sketch can have 40 boxes, 80 steps, 20 expectations and 500 lines, with 6 fields to a struct and
  24 characters to a name. In a crowded figure, arrows may run along each other.

## Its rules, and how they're checked

Proved, for any memory:

- **A record is marked lost exactly when no root can reach it** and it hasn't been freed
  (damage.stet, figure.stet).
- **Every pointer to a freed record is marked,** and no other. A figure has an arrow for each
  pointer to a record, and no arrow that memory doesn't have (damage.stet, figure.stet).
- **Boxes keep their positions.** Every step's figure takes its boxes from one table of places, in
  which no two overlap (figure.stet, floor.stet).
- **Walking a list always ends,** and meets each record at most once. So does the search for lost
  records (walk.stet, damage.stet).
- The walks behind `loops` and `reaches` say yes exactly when a reader gets there in some number of
  hops (walk.stet).
- Saving one sketch pushes no other off the list, apart from blank ones and unchanged examples
  (shelf.stet).

Those proofs stop at the figure, which is a list of boxes and arrows with their marks. The rest is
only tested:

- reading a sketch, carrying out its steps, and turning walks into verdicts and words
- turning a figure into shapes on the screen and in each export
- that arrows go round boxes, and that routing the largest sketch finishes
- that writing another step moves no box on the grid, though the figure may be scaled to fit
- the advice on moving a line, dragging, links, storage, and two tabs at once

## The code

In site/src, the text becomes a `Sketch` (parse, sketch), which is run into a `Story` of snapshots
(machine, verdict, story). That's laid out once as a `Diagram` (layout, wiring), which gives a
`Figure` for each snapshot. A figure is drawn as shapes (picture, strip) or as ASCII (plain_text).
None of that has vars or views. The page's state is in pad.stet.

It uses Stet's code field, panes, zoomable frame, dialogs, menus, tabs, toasts, tooltips and
shortcuts. It leaves out extra/data_table, since the expectations are a short list in the text's own
order, and extra/sortable and extra/undo, since steps are moved and changes undone in the text field.
