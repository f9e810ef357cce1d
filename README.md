# Pointer Diagram Sketchpad

This page is for explaining a pointer change in a review. You type a few records and their updates,
and it draws each step as boxes and arrows, before and after. It shows which step leaves a list
broken, a record lost or a pointer dangling, and it exports the steps as figures.

It runs in the browser, with no server. It's written in Stet, whose pages are experimental, and it
has only been tried in Chromium.

## From a sketch to a review

You need Stet, and Node 22.15 or later. Run `stet run --watch` in this folder, and open the address
that it prints. To host the page, run `stet release`, which writes it to site/dist.

1. The page opens on an example. Replace the editor's text with this sketch, which adds a record to
   a ring but publishes it too early.

   ```
   // Inserting into a ring
   struct node { next }
   node head { next = a }, a { next = head }
   root head

   expect head loops by next

   let new = kmalloc(node)
   head->next = new  // Readers can now see new.
   new->next = a
   ```

2. The margin puts a cross beside lines 6 and 9, and a tick beside lines 8 and 10. The summary under
   the editor says "Line 9 breaks “head loops by next”. Line 10 mends it."
3. Click **Show**, or put the cursor on line 9. In the After figure, a blue arrow runs from `head` to
   the new record, `node#1`, and `a` is marked lost. The sentences below it say that a reader goes
   "head → node#1 → uninitialized".
4. Click **Export**. You'll see four cards, for the start and the three steps, and Step 2 is marked
   broken. **Download SVG** saves them as inserting-into-a-ring.svg. You can also download a PNG, or
   copy the figures as ASCII from the **Plain text** tab, for a mailing list.
5. Close the dialog and click **Move it**. The last two lines change places, and the summary says
   "Every expectation holds."

**Syntax** lists all that can be written, and **Open** has more examples, including some that use the
kernel's list calls.

## The rules

A *step* is one update, or one store of a list call. An *expectation* is a line that begins with
`expect`. A *mistake* is something that the page can't read.

### Writing a sketch

- Kernel spellings such as `WRITE_ONCE` are understood. There are no pointers to pointers, so an
  hlist's `pprev` can't be drawn.
- What can't be read is left out, and the rest still runs. The summary and each export say so.
- A declaration isn't a step. It counts from the start wherever it's written, so `root keep = b` on
  the last line keeps `b` from ever being lost.
- A sketch can have 40 boxes, 80 steps, 20 expectations and 500 lines, with 6 fields to a struct and
  24 characters to a name. A longer sketch gets one mistake, on line 501, for all the rest, even if
  they're blank. At the largest size, a keystroke takes over a second.

### Comments

- A comment runs from `//`, or from a `#` that begins a word, to the end of its line. As in C, a `/*`
  runs to the next `*/`, on whatever line, and code goes on after that. A `/*` inside another comment
  opens nothing. One that's never closed makes its line a mistake, and all that follows is comment.
- A comment on the first line is the title, and one after an update is its caption. Each takes only
  the words on its own line. A blank line inside a comment doesn't end a paragraph of records.
- A line whose first word outside its comments is `#if`, `#ifdef`, `#ifndef`, `#elif`, `#else` or
  `#endif` is a mistake, and the lines between still run. It isn't a comment, so a `/*` on it opens
  one. But `#  ifdef X`, with a space, is a comment, so both branches then run with no mistake.
- The editor's colors don't know `#` comments. So a `/*` inside one grays the lines below, though
  they run and have their marks.

### Running, and what's lost

- Lines take effect in order. There's no model of memory ordering.
- Following a NULL, poisoned, uninitialized or dangling pointer is a crash, and no later line runs.
  Copying an uninitialized pointer is no crash.
- A record is lost when no root can reach it. A root is a record named by `root` or `LIST_HEAD`, or
  any named pointer, including a local one.
- A freed record is marked freed, and never lost, and every pointer to it is marked dangling. Nothing
  is reached through it, so what only it pointed to is lost.

### Expectations

- An expectation applies at every step, wherever it's written, though one that names a `let` pointer
  waits for that line. With `at end`, it applies only after the last step. With `between lines`, it
  applies only at the start and after each line that finishes without crashing, so where a call
  breaks it, the store that's named is the call's last.
- A reader who starts at her goal has arrived, so `expect reader reaches head` holds while `reader` is
  at `head`, even on a broken ring. If the goal is a record, the expectation's row then says "already
  there", though the margin and the exports don't. To make her go round, write
  `reader->next reaches head`. `head reaches head` means `head loops`.
- `==`, `!=` and `reaches` are broken whenever either side is an uninitialized pointer, unless `?` is
  written on the right, as in `expect new->next != ?`.
- `LIST_POISON1` and `LIST_POISON2` differ for `==`, `!=` and `reaches`, and a copy keeps its kind.
  Plain `POISON` equals either, on whichever side it's written or stored. A box says POISON for all
  three, but a sentence that names one says which.

### The kernel's lists

In this sketch, the last line is six steps.

```
struct item { struct list_head link; };
LIST_HEAD(head);
LIST_HEAD(done);
item a, b
ring(head, a, b)
expect prev mirrors next from head between lines
list_move(&a->link, &done);
```

- `LIST_HEAD(h)` declares a record of struct `list_head` that points to itself both ways. That struct
  is built in, for a sketch that makes such a record and doesn't declare its own. If its own lacks
  `next` or `prev`, the `LIST_HEAD` is a mistake.
- `ring(h, a, b)` starts declared records as a ring. If one lacks `next` or `prev`, sets either in
  braces or is in a ring already, the line is a mistake and links nothing. The earlier ring stands.
- A starless `struct list_head link` gives its struct `next` and `prev`, which count as two of its
  fields. Then `&p->link` means `p`, and `p->link.next` means `p->next`. A second such member, as in
  `struct list_head x, y;`, or another `next` or `prev`, is a mistake. In
  `struct list_head *cur, node;`, `node` is taken for a pointer, so write it first.
- A declared record has just its own struct's member. But pointers have no type, so through one,
  `&p->queue` is accepted even if `queue` is another struct's member. If `link` is also some struct's
  pointer, the spelling decides: `&p->link` and `p->link.next` are the member, and `p->link->next`
  follows the pointer.
- **Syntax** lists the calls and their stores. Arguments, and the capitals there, are read once before
  the first store, but a move reads P and N after unlinking. A bad read crashes the next store, and
  the earlier ones stay.
- A splice of an empty list is one step that changes nothing. As in the kernel, it works out both
  arguments, but doesn't look inside the second.
- A call counts as all its stores, even an empty splice, both toward the 80 steps and where an export
  counts the steps left out after a crash. A call that doesn't fit is a mistake, and so is any call
  if no struct has a `next`, or none a `prev`.

### The margin, the summary and "Move it"

- The margin marks each line by whether the expectations hold after it, and by whether anything is
  lost or dangling. A call's mark is its steps' worst, and its lost and dangling icons follow its
  last step. The margin and the summary name the store at fault.
- The summary names the first break, and the line that mends it. If the sketch is mended but still
  ends broken, with no crash, it goes on to the first expectation in the text that's broken at the
  last step, and the line that broke that "for good".
- **Show** goes to the first break, at the store at fault, and a sketch opens there.
- The page may offer to move one line by up to six steps, if that mends every break and crash and
  leaves memory as it ended before. A call moves whole, and counts as one step. After a crash there's
  no end to compare with, so look at what the move leaves lost or dangling. It may even mend a sketch
  by making it do nothing, as by clearing a pointer before it's freed.
- A line moves with the whole of its comments, but leaves behind one that has a line of its own. If a
  comment ties it, or the line that it would pass last, to another line of code, the move isn't
  offered.
- The summary never wraps in the middle of a `->`, though the rows of expectations and the sentences
  under the figure can.

### The figures

- The figure follows the cursor. The arrow that just moved is blue, and a gray ghost shows where it
  was. The cursor on a call, or a click on its mark, shows its last step that ran.
- The filmstrip, and the arrow keys outside the editor, step through too. A card more than 12 steps
  from the cursor has no picture. A long call is cut short on its card, and in a narrow heading.
- Boxes keep their positions from step to step, but writing a step may reroute the arrows of earlier
  ones.
- Arrows are usually drawn apart. Where two to different records run along each other, or bend at the
  same spot, the figure's sentences end by saying where each points, as in "d->prev is b." Any arrow
  that joins one of them gets a sentence too. A plain crossing gets none, and nor does a ghost.
- Before has its own row of those sentences, which scrolls if it's long. The filmstrip's pictures
  have no sentences.

### Moving a box

- Dragging a box writes a `place` line, so the layout is in the text. That line always goes outside
  the comments, and above one that's never closed. In a sketch of 499 lines or more, it may fall past
  line 500, which is a mistake.
- A drag can move other boxes that have no `place`. It does nothing, and doesn't say why, if the box
  would land more than 150 units out.
- A finger that starts on a box drags it. One that starts beside the boxes scrolls, or swipes from
  step to step.
- A `place` for a name that has no box does nothing, and isn't a mistake.

### Exports

- The export dialog offers **Every store** or **One per line**, for the preview, the SVG, the PNG and
  its warning, and the plain text. It starts at "Every store", which has a figure for each step. Like
  the arrangement, the choice lasts until the page is reloaded.
- A PNG is twice the SVG's size, up to 16,000 pixels a side and 16 million in all. Whenever that
  makes it smaller than the SVG, the dialog says so, and it can still be downloaded.
- The plain text's drawings are often wider than 80 columns, so a mail program mustn't wrap them. They
  don't mark a field that was just set to NULL or a poison.
- In the plain text, two arrows to different records also get sentences if their bends are side by
  side or one above the other, or if they're thick and their `#`s are side by side.

"One per line" gives the Start figure, and then one for each line that ran. The words under the title
still count steps, and only a call's figure changes:

- It's drawn at the call's last step that ran, with that step's marks and sentences. Its verdict is
  the one that the margin gives the line. Its sentences begin with one for each expectation that's
  broken at an earlier store but not at the last, naming the first such store.
- Its heading gives the steps that ran, as "Steps 2 to 5", or "Step 2" if there's only one. It has no
  "4 of 4" line unless it crashes. An empty splice still says why nothing happened.
- Just the pointers that differ from the figure before stand out, as a just-set one does, so one
  that's set and then set back doesn't. It has no ghosts.

### Saving and sharing

- Sketches are kept in the browser's ordinary storage, and are listed under **Open**. A reload opens
  the one that was last used in any tab. A browser that's killed can lose the last minute's saves.
- Emptying the editor empties any other tab that has the same sketch open, and the sketch leaves
  **Open**.
- The editor's Undo starts afresh when another sketch opens, another tab changes this one, or the
  window changes between the wide layout and the narrow one.
- **Copy link** puts the whole sketch in a link. One that's been cut short or changed is refused,
  unless it's an old `#sketch=` link, which has no checksum.

## What's proved, and what's only tested

Run `stet prove` for the proofs, and `stet test` for the tests. The proofs are about what the page
works out. That this reaches the screen and the exported files is only tested, and so are the
headings, the sentences, the plain text's drawings, and that the page never stops with an error of
its own. What follows is proved, except where it says otherwise. Anything else is at most tested.

- **Reading.** Each of the first 500 lines that has code becomes a step, an expectation or a
  declaration, or is listed as a mistake. No step or expectation comes from inside a `//` or `/*`
  comment, and a sketch that ends inside a `/*` has a mistake. A declared record is a root exactly
  when a `root` line names it, or a `LIST_HEAD` makes it. It's only tested that a line is understood
  rightly and a good one isn't refused. That includes `#`, fields, starting values, `root p = a`, and
  that a `LIST_HEAD` with a mistake makes no root.
- **Running.** Steps are carried out in order until one crashes. Each sets or frees what it names,
  and nothing else. It crashes exactly when it, or a call's read just before it, follows or frees a
  bad pointer, or uses a name or a field that isn't there. An empty splice is one step that changes
  nothing. A call's stores come from a table, and that this matches the kernel is only tested, as are
  a new record's name and fields, and the count toward the 80 steps.
- **Expectations.** One holds exactly when it's true, at each step where it applies. That covers where
  `at end` and `between lines` apply, comparisons with an uninitialized pointer, and which poisons are
  equal. Which poison a word or a call stands for is only tested.
- **The margin and the summary.** Every update, call, expectation and mistake has its mark. A line's
  is the worst of its steps', and says whether anything is lost or dangling after it. The summary
  says that every expectation holds exactly when there are some, and there's no mistake, crash or
  break. The step that's blamed "for good" is the first to break that expectation after it last held.
  Which store the margin blames, and that the summary has its "for good" sentence, are only tested.
- **Figures.** A record is marked lost exactly when no root can reach it and it isn't freed. Just the
  freed records and the pointers to them are marked freed and dangling, and each picture has those
  words where they belong. There's an arrow for each pointer to a record, and just the one that a
  step set stands out. Each box has one place on the grid, and no two overlap. An arrow with no
  sentence can't lead to another record by a shared lane, a shared bend or, in the plain text, bends
  that touch. Where arrows run, the ghost, and thick arrows side by side are only tested.
- **Exports.** After the Start, there's a figure for each step, or for each line that ran, in order.
  A call's has the pointers and marks of its last step that ran, and the margin's verdict, and just
  what differs from the figure before stands out. No figure says "holds" over a step that breaks or
  crashes. That the strip draws the right arrows, and makes the right ones stand out, is only tested.
- **Ending.** Walking a list, finding lost records, tracing a reader, and running and judging a sketch
  always end. That reading the text, layout, drawing and finding advice end is only tested.
- **Saving.** Saving a sketch pushes no other off the list, apart from blank ones and unchanged
  examples. Deleting one removes no other, and opening one changes nobody's work. Keeping that list
  in the browser, and sharing it between tabs, is only tested.

The tests compare generated sketches with plain models of the marks, the list calls, comments and
tangled arrows. They read the results back from the page, the SVG, the plain text and the PNG's
pixels. They alone cover "Move it", dragging, links, Undo and "already there". Touch is only emulated,
and hasn't been tried on a real screen.

## The code

The code is in site/src. It calls a line that runs an `Instruction`, and what's true after a step a
`Snapshot`. Step 0 is the start, and `Story.steps_of_line` finds a line's steps. Only the page itself
has vars or views. Each of these names is a .stet file, which also holds its own claims.

| Job | Files |
|-|-|
| The text is read into a `Sketch`. | sketch, comments, parse, parse_expectation, words, syntax, members, calls, declarations, scope, pins |
| That's run into a `Story` of snapshots. | story, memory, machine, stores, verdict, walk, damage |
| The story is put into words. | margin, summary, findings, step_words, tangles, advice |
| It's laid out once as a `Diagram`, which gives a `Figure` for each step. | figure, layout, floor, wiring, maze, grid |
| A figure is turned into shapes. | picture, box_picture, trail, shapes |
| An export has a figure and a caption for each `Scene`, which is a step or a whole call. | scenes, caption, strip, svg, painting, plain_text, wrapping, file_names |
| Sketches are kept and shared. | shelf, link, examples |
| The page keeps its state in pad, and shows it. | pad, app, toolbar, editor, caret, checklist, stage, figures, filmstrip, drawing, handles, signs, exporting, copying, help |

meaning.stet never runs. It says what each update, store and expectation means, for the proofs.

A file's tests are beside it, in a .tests file, and they share helpers.tests. The plain models are
model, call_model, comment_model and arrow_model, which have to stay apart from the code that they
check. text_reader, png_reader and pixel_reader read exports back.

The page uses Stet's code field, panes, zoomable frame, dialogs, menus, tabs, toasts, tooltips and
shortcuts. It leaves out extra/data_table, since the expectations are a short list in the text's own
order, and extra/sortable and extra/undo, since steps are moved and changes undone in the text field.
