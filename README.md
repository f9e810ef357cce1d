# Pointer Diagram Sketchpad

Type a few records and their pointer updates, and see each step as a box diagram, before and after.
The page shows which step leaves a list broken, a record lost or a pointer dangling, and exports the
steps for a review. It runs in the browser, with no server.

It's written in Stet, whose pages are experimental. It has only been tried in Chromium.

    stet run --watch    # serves it, with Node 22.15 or later
    stet release        # writes the site to site/dist

## Using it

    // Inserting into a ring
    struct node { next }
    node head { next = a }, a { next = head }
    root head

    expect head loops by next

    let new = kmalloc(node)
    head->next = new    // This line is marked: a reader now falls off the list.
    new->next = a

- **The figure follows the cursor.** The arrow that just moved is blue, and a gray ghost shows where
  it was. The filmstrip, and the arrow keys outside the editor, step through too.
- **The margin marks each line** by whether the expectations hold after it, and by whether anything
  is lost or dangling. If moving one line, by up to six steps, mends every break and crash and
  leaves memory as it ended before, the page may offer to. After a crash there's no end to compare
  with, so look at what the move leaves lost or dangling. A line moves with the whole of its
  comments. If a comment ties it, or the line that it would pass last, to another line of code, that
  move isn't offered.
- **Drag a box** to put it somewhere else. That writes a `place` line, so the layout is in the text.
  It's always written outside the comments. A finger that starts on a box drags it too, and one that
  starts beside the boxes scrolls, or swipes from step to step.
- **Export** gives a strip of figures as SVG, PNG or plain ASCII, for a mailing list. **Copy link**
  puts the whole sketch in a link. One that's been cut short or changed is refused, unless it's an
  old `#sketch=` link, which has no checksum.
- **Sketches are kept in the browser,** under **Open**, with examples. A reload opens the one that was
  last used in any tab. The editor's Undo starts afresh when another sketch opens, another tab
  changes this one, or the window changes between the wide layout and the narrow one.
- **Syntax** lists all that can be written. Kernel spellings such as `WRITE_ONCE` are understood.

## The kernel's lists

    struct item { struct list_head link; };
    LIST_HEAD(head);
    LIST_HEAD(done);
    item a, b
    ring(head, a, b)

    expect prev mirrors next from head between lines

    list_move(&a->link, &done);    // This is six steps.

- **`LIST_HEAD(h)`** declares a root record of struct `list_head` that points to itself both ways.
  That struct is built in, for a sketch that makes such a record and doesn't declare its own. If its
  own lacks `next` or `prev`, the `LIST_HEAD` is a mistake.
- **`ring(h, a, b)`** starts declared records as a ring. If one lacks `next` or `prev`, sets either in
  braces or is in a ring already, the line is a mistake and links nothing. The earlier ring stands.
- **A starless `struct list_head link`** gives its struct `next` and `prev`, which count as two of its
  fields. Then `&p->link` means `p`, and `p->link.next` means `p->next`. A second such member, as in
  `struct list_head x, y;`, or another `next` or `prev`, is a mistake. A declared record has just its
  own struct's member. Pointers have no type, so if `link` is also some struct's pointer, the spelling
  decides: `&p->link` and `p->link.next` are the member, and `p->link->next` follows the pointer.
- **Each store of a call is a step.** **Syntax** lists the calls and their stores. Arguments and the
  capitals there are read once, before the first store, but a move reads P and N after unlinking. A
  bad read crashes the next store, and the earlier ones stay.
- **A splice of an empty list** is one step that changes nothing. As in the kernel, it works out both
  arguments, but doesn't look inside the second.
- **The cursor on a call** shows its last step that ran, and so does a click on its mark. The mark is
  its steps' worst, and its lost and dangling icons follow its last step. The margin and the summary
  name the store at fault. "Show" goes there, and a sketch opens there.
- **A call counts as all its stores** toward the 80 steps, even an empty splice, and so it does where
  an export counts the steps left out after a crash. One that doesn't fit is a mistake, and so is any
  call if no struct has a `next`, or none a `prev`. "Move it" moves a call whole, as one step.
- **`between lines`** makes an expectation apply only at the start, and after each line that finishes
  without crashing. So where a call breaks one, the store that's named is its last.

## Exporting one figure for each line

The export dialog offers **Every store** or **One per line**, for the preview, the SVG, the PNG and
its warning, and the plain text. It starts at "Every store", which has a figure for each step, and
the choice lasts until the page is reloaded, as the arrangement does. With "One per line":

- **There's the Start figure, and then one for each line that ran.** A line that isn't a call has
  the same figure either way. The words under the title don't change, and still count steps.
- **A call is drawn at its last step that ran,** with that step's marks and sentences.
- **Its verdict is the one that the margin gives its line.** Its sentences begin with one for each
  expectation that's broken at an earlier store but not at the last, naming the first such store.
- **Its heading gives the steps that ran,** as "Steps 2 to 5", or "Step 2" if there's only one. It
  has no "4 of 4" line unless it crashes. An empty splice still says why nothing happened.
- **Every pointer that differs from the figure before stands out,** as a just-set one does, and no
  other. One that's set and then set back doesn't. A call's figure has no ghosts.

## Arrows that can't be told apart

Arrows are usually drawn apart. Where two to different records do run along each other, or bend at the
same spot, the sentences under that figure end by saying where each points: "d->prev is b." Any other
arrow that joins one of them gets a sentence too. A plain crossing gets none, and nor does a ghost.

- **In the plain text,** that also goes for two whose bends are side by side or one above the other,
  and for two thick arrows whose `#`s are side by side, which look the same.
- **On the page,** Before has its own row of these, which scrolls if it's long. The filmstrip's small
  pictures have no sentences.

## Rules and limits

- A root is a record named by `root` or `LIST_HEAD`, or any named pointer, including a local one.
- A freed record is marked freed, and never lost. Nothing is reached through it, so what only it
  pointed to is lost.
- Following a NULL, poisoned, uninitialized or dangling pointer is a crash, and no later line runs.
- An expectation applies at every step wherever it's written, unless it says `at end` or
  `between lines`. One that names a `let` pointer waits for that line.
- A reader who starts at her goal has arrived, so `expect reader reaches head` holds while `reader` is
  at `head`, even on a broken ring. If the goal is a record, its row then says "already there". To
  make her go round, write `reader->next reaches head`. `head reaches head` means `head loops`.
- `==`, `!=` and `reaches` are broken whenever either side is an uninitialized pointer, unless `?` is
  written on the right, as in `expect new->next != ?`. Copying such a pointer is no crash.
- `LIST_POISON1` and `LIST_POISON2` differ for `==`, `!=` and `reaches`, and a copy keeps its kind.
  Plain `POISON` equals either, on whichever side it's written or stored. A box says POISON for all
  three, but a sentence that names one says which.
- What can't be read is left out, and the rest still runs. The summary and each export say so.
- The summary names the first break, and the line that mends it. If the sketch is mended but still ends
  broken, with no crash, it goes on to the first expectation in the text that's broken at the last
  step, and the line that broke that "for good". "Show" goes to the first break.
- The summary never wraps in the middle of a `->`.
- A comment runs from `//`, or from a `#` that begins a word, to the end of its line. As in C, a `/*`
  runs to the next `*/`, on whatever line, and code goes on after that. A `/*` inside another comment
  opens nothing. One that's never closed makes its line a mistake, and all that follows is comment.
- A line whose first word outside its comments is `#if`, `#ifdef`, `#ifndef`, `#elif`, `#else` or
  `#endif` is a mistake, and not a comment, so a `/*` on it opens one. The lines between still run.
- A title or a caption takes only the words on its own line. A blank line inside a comment doesn't
  end a paragraph of records.
- The editor's colors don't know `#` comments. So a `/*` inside one grays the lines below, though
  they run, and have their marks in the margin.
- A `place` for a name that has no box does nothing, and isn't a mistake.
- Sketches are kept in the browser's ordinary storage. A browser that's killed can lose the last
  minute's saves.
- Lines take effect in order. There's no model of memory ordering, and no pointers to pointers, so
  an hlist's `pprev` can't be drawn.
- A sketch can have 40 boxes, 80 steps, 20 expectations and 500 lines, with 6 fields to a struct and
  24 characters to a name. A longer sketch gets one mistake, on line 501, for all the rest, even
  if they're blank. At the largest size, a keystroke takes over a second.
- A PNG is twice the SVG's size, up to 16,000 pixels a side and 16 million in all. Whenever that
  makes it smaller than the SVG, the export dialog says so, and it can still be downloaded.
- Writing a step may reroute the arrows of earlier ones.

### Known limits

- **Declarations.** Each counts from the start, wherever it's written, so a `root keep = b` on the
  last line keeps `b` from ever being lost. In `struct list_head *cur, node;`, `node` is taken for a
  pointer, so write it first. Through a pointer, `&p->queue` is accepted even if `queue` is another
  struct's member.
- **Conditionals.** With a space after its `#`, as in `#  ifdef X`, one is a comment, so both branches
  run with no mistake.
- **"Move it"** leaves behind a comment that has a line of its own. After a crash, it may mend a
  sketch by making it do nothing, as by clearing a pointer before it's freed.
- **A drag** can move other boxes that aren't pinned. It does nothing, and doesn't say why, if the box
  would land more than 150 units out. In a sketch of 499 lines or more, its new `place` line may fall
  past line 500, which is a mistake. If a comment is never closed, that line goes above it.
- **Exports** and the margin don't say "already there". The plain text's drawings are often wider than
  80 columns, so a mail program mustn't wrap them. They don't mark a field that was just set to NULL
  or a poison.
- **On the page,** filmstrip cards more than 12 steps from the cursor have no picture, and a long call
  is cut short on its card and in a narrow heading. The sentences under the figure and the rows of
  expectations can wrap in the middle of a `->`.
- **Emptying the editor** empties any other tab that has the same sketch open, and the sketch leaves
  **Open**.

## How it's checked

### Proved

The proofs are about what the page works out: its steps, verdicts, marks and shapes. That these then
reach the screen and the exported files is only tested, and so are the headings, the sentences and
the plain text's drawings. That the page never stops with an error of its own is only tested too.
The names in brackets are the files in site/src that hold the proofs.

- **No line is passed over.** Each of the first 500 lines that has anything outside its comments
  becomes a step, an expectation or a declaration, or is listed as a mistake (comments,
  declarations, sketch). That a line is understood rightly, and that a good one isn't refused, is
  only tested. So are a struct's fields, a declaration's starting values, such as a ring's links,
  and what `&p->link` means.
- **No step or expectation comes from inside a `//` or `/*` comment.** Each `/*` runs to the first
  `*/`, on whatever line, and a sketch that ends inside one has a mistake (comments, sketch). Which
  line gets that mistake is only tested. So is which `#` begins a comment and which a conditional,
  and that no declaration or `place` comes from a comment.
- **A declared record is a root exactly when a `root` line names it, or a `LIST_HEAD` makes it**
  (declarations). That a `LIST_HEAD` with a mistake makes no root is only tested, and so is that
  `root p = a` makes `p` a root that points to `a`.
- **Every step is carried out in the order of its line, until one crashes.** It sets or frees what
  it names and changes no other record or pointer. It crashes exactly when it follows or frees a bad
  pointer, or uses a name or a field that isn't there (meaning, machine, story). A new record's name
  and fields are only tested. A declaration isn't a step: it counts from the start, wherever it's
  written, even if it's `root p = a`.
- **A list call makes its stores in turn, one to a step, until one crashes.** Each sets its own
  pointer and no other. It crashes exactly when it follows a bad pointer, or a read just before it
  does. An empty splice is one step that changes nothing (meaning, stores, story). The stores, and
  when each value is read, come from a table (calls). That the table matches the kernel is only
  tested, and so is the count toward the 80 steps.
- **An expectation holds exactly when it's true,** for each kind, at each step where it applies
  (meaning, walk, verdict, story). That covers where `at end` and `between lines` apply, and which
  poisons are equal. Which poison a word or a call stands for is only tested.
- **No `==`, `!=` or `reaches` holds with an uninitialized pointer on either side,** unless `?` is
  on the right (meaning, verdict).
- **Every step, expectation and mistake has its mark in the margin,** and a line's is the worst of
  its steps'. So **a line gets no tick in the margin if any of its steps breaks an expectation or
  crashes.** The mark also says whether anything is lost or dangling after the line (margin). Which
  store it blames is only tested.
- **The summary says that every expectation holds** exactly when there are some, no line has a
  mistake, none crashes and none breaks one (report).
- **The step that's blamed for a break "for good"** is the first to break that expectation after it
  last held (report). That the summary has this sentence, and so never ends on "mends it" when the
  sketch ends broken, is only tested, against a plain model.
- **A record is marked lost exactly when no root can reach it** and it hasn't been freed. **Every
  freed record and every pointer to one is marked,** and no other. A figure has an arrow for each
  pointer to a record, and no others (damage, figure). This covers the Before figure too.
- **In a step's figure, the arrow that it set stands out, and no other.** It's thick, and blue
  unless it dangles. Every arrow is drawn, and is red exactly when it dangles (figure, picture).
  Where it runs, and the ghost, are only tested.
- **After the Start figure, "Every store" has one for each step, and "One per line" has one for each
  line that ran,** in order. A line that isn't a call has the same figure either way. **A call's
  shows the pointers, and what's lost, freed or dangling, after its last step that ran.** It has no
  ghost, and just the pointers that differ from the figure before stand out (scenes, figure).
- **A call's figure has the margin's mark for its line, and no figure says "holds" over a step that
  breaks an expectation or crashes** (caption, margin). The sentences about a break that's mended
  later in the line are only tested.
- **An arrow that gets no sentence can be followed to no record but its own,** by way of arrows that
  run along each other, bend at the same spot or, in the plain text, have bends that touch (tangles).
  The sentences' words are only tested. So are thick arrows that are side by side, and that arrows
  which are apart get no sentence.
- **A picture says "lost", "freed" and "dangling" exactly where they belong,** and so does each one
  in an exported strip (box_picture, picture, strip). That the strip has the right arrows, and that
  the right ones stand out there, is only tested.
- **Boxes keep their positions.** Each has the same place on the figure's grid at every step, and no
  two overlap (figure, floor).
- **Walking a list always ends,** and meets each record at most once. Finding lost records, tracing
  a reader, and running and judging a whole sketch always end too (walk, damage, trail, story). That
  reading the text, laying out and drawing the figures, and finding advice end is only tested.
- **Saving one sketch pushes no other off the list,** apart from blank ones and unchanged examples.
  Deleting one removes no other, and opening one changes nobody's work (shelf). Keeping that list in
  the browser, and sharing it between tabs, is only tested.

### Only tested

- **That a call is the same as its stores written by hand,** in its pointers, marks, crashes and
  verdicts. A plain model (call_model.tests) writes them out for each call, with every pair of ten
  arguments from three starting points, and for generated series of calls.
- That the cursor, the keys, the buttons and "Show" reach each store, and that its heading, card and
  exported figure name it.
- **That the marks reach the reader.** They're compared with a plain model (model.tests) in the SVG
  and the plain text of generated sketches. For one sketch that has every mark, they're also read
  from Before, After and the filmstrip, and letter by letter from the pixels of the canvas that the
  PNG is taken from. For another, the downloaded PNG is decoded to its last row (png_reader.tests),
  and "freed" and "dangling" are read from its own pixels.
- **That the SVG, the PNG and the plain text have the same figures** with "One per line". For generated
  series of calls, the plain model gives each heading, the step that it's drawn at and what stands
  out. The strip is compared with all three, and the plain text with the first two. The verdicts in
  both are compared with the margin's. For one sketch, the downloaded SVG is compared with the text's
  headings and the PNG's height, and for another, a break inside a call is read from all three files.
- That the choice of figures lasts as long as the arrangement, and that the summary splits no `->`.
- That the export dialog warns just when the downloaded PNG is smaller than the downloaded SVG.
- That comments change no line's mark. A plain model of them (comment_model.tests) is compared with
  generated sketches, and with every text of up to seven of `/`, `*`, `#`, space, line break and a
  letter. It also checks that a drag and "Move it" take no code into a comment or out of one.
- The arrows and captions on the screen and in each export, and that a box is at the same spot on
  every card and at every step on the screen.
- **That each figure ends with just the sentences that its arrows call for.** A plain model
  (arrow_model.tests) is compared with the strip and the plain text of generated sketches, and with
  Before and After for two.
- That arrows go round boxes, that none share a lane in 300 small sketches, and that routing the
  largest sketch finishes.
- That writing another step moves no box on the grid, unless it makes a box that's pinned. The figure
  may still be scaled to fit.
- Where a row says "already there".
- The advice on moving a line, dragging, links, storage, Undo, and two tabs at once. Touch is only
  emulated, and hasn't been tried on a real screen.

## The code

In site/src, the text becomes a `Sketch` (comments, parse, members, calls, sketch), which is run into
a `Story` of snapshots (machine, stores, verdict, story). That's laid out once as a `Diagram` (layout,
wiring), which gives a `Figure` for each snapshot. An export has one for each `Scene`, which is a step
or a whole call (scenes). A figure is drawn as shapes (picture, strip) or as ASCII (plain_text), with
its words (caption, report, tangles). None of that has vars or views. The page's state is in pad.stet.
meaning.stet never runs: it says what each update, store and expectation means, for the proofs.

It uses Stet's code field, panes, zoomable frame, dialogs, menus, tabs, toasts, tooltips and
shortcuts. It leaves out extra/data_table, since the expectations are a short list in the text's own
order, and extra/sortable and extra/undo, since steps are moved and changes undone in the text field.
