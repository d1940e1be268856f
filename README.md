# Wraparound Joint Templates

This web page makes full-size paper templates for marking a pegged mortise and tenon on sawn
timbers, which are rarely the size on the drawing. It's for a timber framer who teaches classes. She
enters the measured sizes of two timbers, shapes the joint on a drawing, and prints a pair of
**wraps**. A student folds one wrap round each timber, and cuts away the wood that's hatched.

The page has no server, and keeps its work in the browser. It's written in Stet, whose pages are
experimental.

## The framer's words

- The **post** stands upright, and the **beam** meets it squarely. The beam ends in a tongue called
  the **tenon**, which goes into a slot in the post called the **mortise**. A mortise is **blind**
  if it doesn't go right through. The tenon's broad sides are its **cheeks**, and the step that it
  stands on is the **shoulder**.
- A **housing** is a shallow recess round the mortise, in which the beam's whole end sits. That end
  is **pared**, or shaved down, to suit it, and the shoulder bears on the housing's **floor**.
- The **reference faces** are the two faces of a timber that everything is measured from: its front
  and one side, which on the beam is the top. They meet at the **reference edge**. That's why a
  fatter timber doesn't move the joint.
- The **drawbore** is the small distance by which each peg hole in the tenon is nearer the shoulder
  than its hole in the post. Driving the peg then pulls the joint tight.
- A **margin** is the least wood that she will allow round a hole or beside the mortise.
- The **datum** is the line across a wrap that a student slides to a mark on the timber. It's
  labeled "Top of beam" on the post's wrap, and "Shoulder" on the beam's.
- A wrap takes several **sheets** of paper, which are taped together by matching the round
  **targets** on their joins. Each has the joint's **code**, so that two joints aren't mixed up.

## Print a first pair of wraps

You need Stet, and Node 22.15 or later. Run this in the project's folder, and open
http://127.0.0.1:8080.

```sh
stet run --watch
```

The page first opens with a tie beam's joint, in inches and on Letter paper.

1. Under "Your timbers, as sawn", enter `8 1/4` for Post width, `8` for Post thickness, `8` for Beam
   depth and `6` for Beam thickness. The page says "Ready to print."
2. Open "Housing" in the sidebar. It says "In this post it's 3/4 in deep."
3. Go to "Wraps and sheets". It shows a mortise wrap and a tenon wrap of 5 sheets each, and the code
   ZC4SD8.
4. Press "Print 10 sheets", and print at 100%. Measure both rulers on each sheet, since printing has
   been tried only to PDF in Chromium, and never on a printer.
5. At each join, trim one sheet on its dotted line, match its targets to the other's, and tape them.
6. Lay the blue line, which says "Fold on the reference edge", over that edge of the timber. Slide
   the wrap until its datum is on your mark. Each of the post's four faces says "↓ Top of beam ↓"
   there, and each of the beam's says "↓ Shoulder ↓".

For another joint, pick a starting joint in the sidebar. On "Shape the joint" you can then drag the
tenon, the housing and the pegs, move a handle with the arrow keys, or type a size. An overlay
there shows each hole's offset and the wood beyond it. On "See the drawbore", students can look down
a hole and drive a peg. "The class" prints this joint for a whole list of timbers, and "Save paper"
leaves out sheets that aren't needed.

## What's proved, and what's only tested

These commands check the project. The tests need Chromium too.

```sh
stet prove --thorough
stet test --thorough --scripts
```

### What's proved

The proofs are about the lines, depths and hole centers that the page works out. They take each
timber to be square and just as it was measured, and paper to have no thickness. They say nothing of
a calculation that panics. But it's proved that nothing can panic in working out a dragged, starting
or trimmed joint, in approving it or a class, or in working out its cuts, holes, sheets and targets.

**Both wraps describe the same joint.** Fold any printable pair round its timbers, and cut all that's
hatched to its depth. The post loses exactly its housing and mortise, and the beam is left with
exactly its pared end and tenon, so neither wrap is a mirror image. The two go together with no slack
round the tenon's sides. The housing and the mortise are marked on every face that they open on.

**A fatter timber never shifts the mortise.** No size of timber moves the mortise, the tenon or a
hole from the reference face that it's measured from. Entering a timber's size leaves the joint
alone, unless it gains a housing, and a gained housing changes size as little as it can. A joint that
fits and keeps its margins still does in a fatter timber.

**Pegs pull the joint tight.** Each hole in the tenon is level with its hole in the post, and nearer
the shoulder by the drawbore, which is never zero. That's still so on the front and the back once the
wraps are folded.

**Only a sound joint is approved.** A joint is approved exactly when it fits, it keeps every margin,
and room is found for its targets. Otherwise there's a reason to give. The page opens the print
dialog only after approving the sidebar's joint or the class. Even with no margins, no hole in an
approved joint is off its face or in the waste. A thin mortise bottom and a deep housing are found
exactly when the rules below call for a caution.

**Shaping a joint doesn't spoil it.** Every starting joint and every trimmed joint fits, and no drag
makes a joint stop fitting. Trim moves the mortise toward the front or back, or cuts its height, only
when the rules below allow it. No drag, starting joint, trim or entry of another length changes a
margin.

**Wraps are true to size, and whole.** Neither unrolling a wrap nor splitting it into sheets
stretches it, and the sheets meet edge to edge. All of its faces, waste and holes are on its sheets,
before any spare ones are left out. No target is on a hole, and each corner that's clear of the holes
has one. Neighboring sheets share two targets on their join, at least 40 mm apart.

**Saving paper drops or moves no hole, no hatching and none of the shoulder.** With the tick off, no
sheet is left out. With it on, only spare sheets are, and the rest keep their places and their order.
Every point of any hatching, any hole and the shoulder is on a sheet that prints. Given where a
wrap's words are, at least one of its two bore sizes loses no sheet, and a note is left off exactly
when some of it is on a missing sheet.

**A changed joint gets a new number.** A code spells a number, which is worked out from a list of the
timbers' and the joint's sizes. Changing just one of those changes the number.

**A class's print has exactly its ticked wraps.** A class is approved exactly when some pair has a
tick, and every pair with a tick could be printed alone. The pairs that are blamed are exactly the
refused ones with a tick. An approved class has each ticked pair once, in order, with just its ticked
wraps, mortise first. Each gets its own timbers, and the shared joint, margins and paper, apart from
a housing that it gains.

**Changing one pair changes no other.** Adding, pasting, editing, ticking or removing leaves every
other pair as it was, and in order, and a pair's wraps don't depend on the rest of the list. Tick all
and Untick all set every tick, and nothing else. A list never has over 24 pairs, or two names that
differ only in case. A paste adds a pair for each line that isn't blank, or adds none.

**Comparing two joints finds the pairs that change.** It finds each pair that becomes refused or
ready, or stays ready with a new code, and none that stays ready with the same code.

### What's checked on every call

The limits on each length and name are checked as it's typed or loaded. With Save paper on, the page
checks that the sheets it chose hang together by their sides, and have some of the fold and 40 mm of
the datum on each marked face of the post. If they don't, every sheet prints. "Some" may be a sliver,
and nothing protects any other plain line.

### What's only tested

Any rule that isn't named above is only tested. That includes all of these.

- **All that's drawn or written, on screen or on paper, is only tested.** That covers the size of a
  hole and its cross, the words and depths on a wrap, the rulers, the figures on the overlay and
  on "See the drawbore", every count of sheets, which reason is given for a joint that doesn't fit,
  and the words of a refusal or a caution.
- **So is using the page:** reading a typed size or a pasted line, which names are accepted,
  following the pointer, Undo and saving.
- **So is what reaches the printer:** that the dialog does open for a sound joint, that the browser's
  own Print command gets just the reasons for any other, and that whatever keys she presses, what
  prints is what the fields show or nothing.
- **So is finding room for the targets.** No joint is known for which shifting the sheets can't do it.
- **So is the rest of Save paper:** that it leaves out as many sheets as it can, can't panic, keeps
  every depth whole, draws just the notes that it kept, and changes no code or refusal. Where words
  are is reckoned from their letters and tested in Chromium's typeface, so a much wider one could run
  past a dotted line.
- **So is the rest of a code:** that its list of sizes is right, its spelling, and that every sheet
  has the page's code.
- **So is the rest of the class:** that the page draws the approved wraps, that Open gives the sidebar
  the same design, and that a change to the list leaves the joint and the margins alone. So are which
  two joints an Open compares, how long it names pairs, and the naming of pairs that stay refused.

## The rules

SPEC.md is the owner's brief. This is the only home of the rest of the page's rules.

### The joint

- The joint is a level beam that meets an upright post squarely, with their fronts flush. There are
  no braces or other angles. Timbers can be 25 mm to 24 inches, and there are one to six pegs.
- Layout is by the square rule: the housing's floor is a set distance from the post's reference side,
  and the beam's end is pared to the housing's size.
- A joint with no housing gains one if its floor is moved, or if a post that it enters from the far
  side gets wider. That housing changes size only as far as it must to hold the tenon and be filled
  by the beam.
- A joint fits when its floor is in the post, its mortise has wood on both sides, the beam can fill
  any housing, the tenon is inside the beam and any housing, and the drawbore is at most a quarter of
  the peg. If the housing runs right across the post, the beam has to fill only its height.
- A timber that's too small doesn't change the joint. A joint that doesn't fit isn't printed, and
  the page offers to trim it.
- Trim gives a housing that's too large for the beam a starting joint's size. It moves the mortise
  toward the front or back only if that isn't inside both timbers. It cuts the mortise's height only
  if that overruns the beam, or a housing that the joint already had.
- A starting joint's tip describes it as it comes out in her timbers, so the tie beam's says
  "Through" in a narrow post.

### Margins and cautions

- She sets her margins at the foot of the sidebar. Exactly a margin's worth of wood passes, and less
  refuses printing. The wood that's left is shown rounded down.
- A hole's four margins are measured from its rim, and in the tenon from the offset hole.
- The fifth margin, "Beside the mortise", is the least wood between the mortise and the post's front,
  and likewise its back. It starts at 3/4 inch, also in a joint that was saved without it. Starting
  joints and Trim don't try to suit it.
- A blind mortise with less than that margin under its bottom still prints, with a caution that gives
  the wood that's left.
- A housing over 1 1/2 inches deep still prints, with a caution that gives its depth, rounded up, and
  asks her to check the post's width.
- A tenon with no gap at its end, or a very shallow housing, prints with no caution.
- The overlay measures the wood beyond a hole to the timber's edge, as the "Wood left" table does. A
  hole's figures are by that hole if they're clear there of other words, handles, pegs and strips.
  Otherwise, as when two pegs are level, they're listed at the drawing's foot with the peg's number,
  and the drawing grows for each line past two.

### Typing and Undo

- A size can be typed as `7 7/8`, `8¼”`, `201 mm` or `20.1 cm`. Fields show sizes rounded, to 1/64
  inch or 0.1 mm, so two that look equal may differ.
- A size that's typed and entered is taken as typed, even if the field already showed it, and is a
  step to undo if the length changed. Enter, Tab or printing changes nothing in a field where nothing
  was typed.
- In a field whose typing isn't entered yet, Ctrl+Z takes back only that typing, and Ctrl+Shift+Z
  does nothing. "Name on the sheets" counts as entered at Enter, or once she leaves it. In "Paste a
  list", Ctrl+Z takes back one paste or run of keys at a time, and Ctrl+Shift+Z puts it back.
  Otherwise those keys do just what Undo and Redo do, wherever the focus is.
- The browser's own Undo command never changes a size or a pair's name.
- Escape abandons a drag.

### Printing

- The paper can be Letter, Tabloid, A4 or A3, and is chosen beside the Print button.
- The Print button and Ctrl+P first enter a size or a pair's name that's being typed. They print
  nothing if that entry is refused, or if one was in the last second.
- The browser's own Print command can't enter anything, so it gets a line that asks for Enter. During
  a drag, it gets one that asks her to let go.
- Each sheet's heading ends with "Name on the sheets", without its outer spaces, unless that's blank.
- Every sheet's foot names its paper and has the joint's code, which is also shown with the wraps.
  The code has six characters, and depends only on the timbers and the joint. Changing any one of
  their lengths changes it, even a housing size that isn't used. So two joints that are cut alike can
  have different codes, and two that differ in several sizes may rarely share one.
- Every join has two targets, at least 40 mm apart. One that would fall on a hole moves along the
  join, so that nobody pricks it. If holes leave no room for that, the sheets are shifted or turned,
  which may take more of them. If no shift leaves room, printing is refused, and the page says why.

### What's on a wrap

- Each wrap is one piece. Its two faces that aren't references each point to the edge that their
  marks are measured from. If that fold misses the timber's corner, the student cuts along it and
  sets that edge on the corner, keeping the datum level.
- On the tenon's wrap, each face shows the tenon's outline and hatches what's outside it. So the
  cheeks are hatched on the top and the underside, and the front stays clear for boring.
- In timbers of 3 1/2 inches and up, every depth is in type of at least 2.5 mm, clear of other words.
  One that doesn't fit inside its cut goes in the nearest free place on the same face, with a
  pointer. To leave room for that, the post's wrap covers at least 76 mm below the beam's top. In a
  smaller timber with no such place, the words shrink to fit the cut.

### Saving paper

- "Save paper" is off at first and in older saves. Like the paper, it's saved, applies to the class
  too, and is no step to undo. It changes no code and no refusal.
- A sheet is spare if it has no hatching and no part of a hole inside its dotted line. A hole ends at
  its rim, and a mark that only touches the line isn't inside it.
- With the tick on, as many spare sheets are left out as can be. Some still print, because without
  them a mark couldn't be put in its place on the timber, or cut:
  - The wrap stays one piece, whose sheets meet along their sides and not just at a corner. So the
    blank sheets between the front's holes and the back's print, and the blue fold with them.
  - The whole shoulder prints. On the post, each face with hatching or a hole keeps at least 40 mm of
    its datum inside the dotted lines, or all of it if the face is narrower. That may be on more than
    one sheet.
  - A depth that's written beside its cut prints, with its pointer, and each wrap gives its bore size
    whole, on the front or the back. Both hold in either unit, so the units never change a count.
- Of the ways that save equally many, the one whose sheets are nearest to the datum is printed. But
  where the post's datum takes more sheets, the ones that would have printed without it are kept
  first.
- Every note is whole or absent, even once the sheets are trimmed on their dotted lines. One that
  would run onto a sheet that's left out is left off, and so may one that comes close, since
  typefaces differ. The three lines at a face's edge and their arrow are one note.
- The sheets that print are otherwise drawn just as before, keep their order and their names, and are
  counted afresh, as in "1C (1 of 4)". Every count leaves out the same sheets.
- "Wraps and sheets" grays the sheets and notes that won't print, and says how many are saved, and
  how many spare ones still print.

### The class

- The list has up to 24 pairs of timbers. A pair has a name, four sizes and a tick for each wrap.
  Names have 1 to 32 characters (Unicode code points), lose their outer spaces, and must differ in
  more than case. A new pair has the sidebar's sizes, and is the first of "Pair 1", "Pair 2" and so
  on that's free.
- The list is saved, and each change to it is a step to undo, as is a whole paste, "Tick all" or
  "Untick all". Older saves open with an empty list.
- A pasted line has a name, the post's width and thickness, and the beam's depth and thickness, with
  a tab or a semicolon between them. Bare numbers are in the page's units. Blank lines are skipped,
  but count in a line's number, and empty cells at a line's end are ignored. If any line can't be
  added, none is, and the page gives the first one's number and why.
- Every pair has the current joint, margins, units and paper. If the joint has no housing in the
  sidebar's post and gains one in a pair's, that housing is sized in the pair's own beam, for that
  pair alone.
- Open gives the sidebar just what that pair would print, with its name, as one step to undo. So a
  housing that the pair gained is then the joint's, and everyone's. No other step's Undo touches
  "Name on the sheets".
- If an Open, or its Redo, changes other pairs' codes or verdicts, the page names them, ticked or
  not, until the next step, Undo or Redo. A pair that stays refused shows no code, so it's named only
  if its reasons change.
- On this tab, every way of printing gives a handout list, and then the ticked wraps in the list's
  order, mortise first. A row counts both of its wraps' sheets. The button and the handout list count
  just the ticked ones, and not the list's own pages.
- If a pair with a tick is refused, for either wrap, only the reasons print, with the pairs' names.
  Unticked pairs and the sidebar's timbers block nothing. With no ticks, there's nothing to print.

## Known limits

Some joints that are probably mistakes still print.

- A housing that runs right across isn't checked against the beam's thickness, so part may stand open.
- A very shallow housing can be marked "Cut 0 in deep", and the beam is still pared to go into it.
- A beam that's mistyped too large is pared to the housing's size, with no caution.
- The wood beyond a hole is measured straight through any other hole.

A wrap doesn't say everything.

- No caution is on a wrap's own sheets. They're only on the page and the handout list.
- With Save paper on, a wrap can lose every copy of a note such as "Top of beam", but not the bore
  size.

The class has some surprises.

- The sidebar's post can change the class's codes and verdicts, and nobody is named.
- Switching the entry side and back, while the sidebar's post is too narrow, changes the class's
  joint.
- The pairs that an Open changed aren't named again when a later step is undone.
- A click is lost if it ends an entry that changes the height of a row in the list.
- Two names can print alike, if they differ only in their spaces, and an invisible one prints blank.

## The code

Read site/src in this order, since each part imports only from those before it.

1. rules/ has no state or views, and has nearly all of the proofs. Start at design.stet. layout.stet
   and wrap.stet mark the timbers, and cutting.stet proves those marks right. captions.stet,
   depths.stet and notes.stet place a wrap's words, job.stet approves a print, and sparing.stet
   chooses the sheets that Save paper prints.
2. drawing/ has the SVG pieces, and places the overlay's figures.
3. bench.stet has the state, and its history.
4. views/ and app.stet have the rest of the page. typing.stet has all typing that isn't entered yet.

Spec functions such as `fits`, and the tests' own models, look like copies of the code that they
check. Keep them apart from it, or one slip would change both.

Tests are beside the code, and steps.tests has the page tests' helpers. drawing/sheet_drawing.tests
tapes printed sheets together on all four papers, and wants each cut line, hole and cross within
0.05 mm of its proved place. The scripts in test/ drive the built page in Chromium, on chosen joints
or on random ones that are the same on every run. They measure PDFs, look for each mark's ink,
measure words in real type, compare prints mark for mark, and press real keys at random. Each says at
its top what it's for, and test/support has their helpers.

The page uses Stet's look, tabs, toasts, tooltips, shortcuts, icons, undo, data table and zoomable.
The two drawings with handles aren't zoomable, since a drag or an arrow key there has to move the
joint and not the view. There are no panes, because the fields need just one width, and no dialogs,
because every change to the joint or the list can be undone. The class's list is a data table with
its own cards, which fit two sizes to a line. It doesn't use the table's grid, since its sizes have to
behave as the sidebar's fields do, and a paste has to add rows. The overlay's list is plain lines and
no table, since it's part of the drawing.
