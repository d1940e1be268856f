# Wraparound Joint Templates

A web page that makes full-size paper wraps for marking a pegged mortise and tenon on real, sawn
timbers. It's written in Stet, whose pages are experimental. It has no server, and keeps your joint
in the browser.

1. **Enter the post's and the beam's measured sizes,** such as `7 7/8`, `8¼”`, `201 mm` or
   `20.1 cm`, and pick a starting joint. Set your own edge margins at the foot of the fields.
2. **Shape the joint.** Drag the tenon, the housing and the pegs, move a handle with the arrow keys,
   or type a size. Escape abandons a drag, and Ctrl+Z undoes a change. The overlay shows each hole's
   offset and the wood beyond it.
3. **See the drawbore.** Students can look down a hole, and drive a peg to pull the joint shut.
4. **Print the wraps** at 100% on Letter, Tabloid, A4 or A3, which you choose beside the Print
   button. Check the rulers and the codes, tape the sheets together by their targets, and fold the
   blue line over the timber's reference edge. Tick "Save paper" to leave out spare sheets.
5. **Print for a whole class.** On "The class", add or paste up to 24 named pairs of timbers. They
   all get this joint, and one print has every wrap that's ticked, after a handout list.

```sh
stet run --watch                  # serves the page
stet prove --thorough
stet test --thorough --scripts    # needs Node 22.15 or later, and Chromium
```

## Where the brief was silent

- The joint is a level beam that meets an upright post squarely, with their fronts flush. There are
  no braces or other angles. Timbers can be 25 mm to 24 inches, with one to six pegs.
- Layout is by the square rule. The housing's floor is a set distance from the post's reference
  side, and the beam's end is pared to the housing's size.
- A joint with no housing gains one if its floor is moved, or if a post that it enters from the far
  side gets wider. That housing changes size only as far as it must to hold the tenon and be filled
  by the beam.
- A timber that's too *small* doesn't change the joint. Printing is refused, and the page offers to
  trim the joint. Trim gives a housing that's too large for the beam a starting joint's size.
  Printing is also refused for a drawbore of over a quarter of the peg.
- Fields show sizes rounded, to 1/64 inch or 0.1 mm, so two that look equal may differ. A size that's
  typed and entered is taken as typed, even if the field already showed it, and is a step to undo if
  the length changed. Enter, Tab or printing changes nothing in a field where nothing was typed.
- The Print button and Ctrl+P first enter a size that's being typed. The browser's own Print
  command can't, so it gets a line that asks for Enter.
- In a field whose typing isn't entered yet, Ctrl+Z takes back only that typing, and Ctrl+Shift+Z
  does nothing. Otherwise they do just what Undo and Redo do, wherever the focus is. The browser's
  own Undo command never changes a size or a pair's name.
- "Name on the sheets" counts as entered at Enter, or once she leaves it. In "Paste a list", Ctrl+Z
  takes back one paste or run of keys at a time, and Ctrl+Shift+Z puts it back.
- A hole's margins are measured from its rim, and in the tenon from the offset hole. A hole may be
  exactly on its margin. The wood that's left is shown rounded down.
- On the overlay, a hole's figures are by that hole if they're clear there of other words, handles,
  pegs and strips. Otherwise, as when two pegs are level, they're listed at the drawing's foot with
  the peg's number. They're measured to the timber's edge, as in the "Wood left" table.
- A fifth margin, "Beside the mortise", is the least wood between the mortise and the post's front,
  and likewise its back. It starts at 3/4 inch, also in a joint that was saved without it. Exactly
  that much passes, and less refuses printing. Starting joints and Trim don't try to suit it.
- A blind mortise with less than that margin under its bottom still prints, with a caution that
  gives the wood that's left. So do a tenon with no gap at its end and a very shallow housing, which
  get no caution.
- A housing over 1 1/2 inches deep still prints, with a caution that gives its depth, rounded up,
  and asks her to check the post's width.
- Each wrap is one piece. Its two faces that aren't references each point to the edge that their
  marks are measured from. If that fold misses the timber's corner, the student cuts along it and
  sets that edge on the corner, keeping the line across the faces level.
- Every sheet's foot names its paper and has the joint's code, which is also shown with the wraps.
  The code has six characters, and depends only on the timbers and the joint. Changing any one of
  their lengths changes it. Two joints may rarely share a code. A housing size that isn't used counts
  too, so two joints that are cut alike can have different codes.
- On the tenon's wrap, each face shows the tenon's outline and hatches what's outside it. So the
  cheeks are hatched on the top and the underside, and the front stays clear for boring.
- In timbers of 3 1/2 inches and up, every depth is in type of at least 2.5 mm, clear of other words.
  One that doesn't fit inside its cut goes in the nearest free place on the same face, with a
  pointer. To leave room for that, the post's wrap covers at least 76 mm below the beam's top. In a
  smaller timber with no such place, the words shrink to fit the cut.
- A starting joint's tip describes it as it comes out in her timbers, so the tie beam's says
  "Through" in a narrow post.
- A target that would fall on a hole moves along the join, so that nobody pricks it. Every join has
  two, at least 40 mm apart. If holes leave no room for that, the sheets are shifted or turned,
  which may take more of them. If no shift leaves room, printing is refused, and the page says why.

## Saving paper

- "Save paper" is off at first and in older saves. Like the paper, it's saved, applies to the class
  too, and is no step to undo. It changes no code and no refusal.
- A sheet is spare if it has no hatching and no part of a hole inside its dotted line. A hole ends
  at its rim, and a mark that only touches the line isn't inside it.
- With the tick on, as many spare sheets are left out as can be. **Some still print,** because
  without them a mark couldn't be put in its place on the timber, or cut:
  - The wrap stays one piece, whose sheets meet along their sides and not just at a corner. So the
    blank sheets between the front's holes and the back's print, and the blue fold with them.
  - The whole shoulder line prints.
  - On the post, each face with hatching or a hole keeps at least 40 mm of its top-of-beam line
    inside the dotted lines, or all of it if the face is narrower. That may be on more than one sheet.
  - A depth that's written beside its cut prints, with its pointer. That's so for where it would be
    in either unit, so the units never change a count.
  - Each wrap gives its bore size whole, on the front or the back, in either unit.
- Of the ways that save equally many, the one whose sheets are nearest to the shoulder or the
  top-of-beam line is printed. But where the post's lines take more sheets, the ones that would have
  printed without them are kept first.
- Every note is whole or absent, even once the sheets are trimmed on their dotted lines. One that
  would run onto a sheet that's left out is left off, and so may one that comes close, since
  typefaces differ. The three lines at a face's edge and their arrow are one note.
- The sheets that print are otherwise drawn just as before, keep their order and their names, and
  are counted afresh, as in "1C (1 of 4)". Every count leaves out the same sheets.
- "Wraps and sheets" grays the sheets and notes that won't print, and says how many are saved, and
  how many spare ones still print.

## The class

- A pair has a name, four sizes and two ticks. Names have 1 to 32 characters (Unicode code points),
  lose their outer spaces, and must differ in more than case. A new pair has the sidebar's sizes,
  and is the first of "Pair 1", "Pair 2" and so on that's free.
- The list is saved, and each change to it is a step to undo, as is a whole paste, "Tick all" or
  "Untick all". Older saves open with an empty list.
- A pasted line has a name, the post's width and thickness, and the beam's depth and thickness, with
  a tab or a semicolon between them. Bare numbers are in the page's units. Blank lines are skipped,
  but count in a line's number, and empty cells at a line's end are ignored. If any line can't be
  added, none is, and the page gives the first one's number and why.
- Every pair has the current joint, margins, units and paper. If the joint has no housing in the
  sidebar's post and gains one in a pair's, that housing is sized in the pair's own beam, for that
  pair alone.
- Open gives the sidebar just what that pair would print, with its name, as one step to undo. So a
  housing that the pair gained is then the joint's, and everyone's. No other step's Undo touches
  "Name on the sheets".
- If an Open, or its Redo, changes other pairs' codes or verdicts, the page names them, ticked or
  not, until the next step, Undo or Redo. A pair that stays refused shows no code, so it's named only
  if its reasons change.
- On this tab, every way of printing gives a handout list, and then the ticked wraps in the list's
  order, mortise first. A row counts both of its wraps' sheets. The button and the handout list
  count just the ticked ones, and not the list's own pages.
- If a pair with a tick is refused, for either wrap, only the reasons print, with the pairs' names.
  Unticked pairs and the sidebar's timbers block nothing. With no ticks, there's nothing to print.
- A name that's being typed holds up printing just as a size does.

## Known limits

The reviews in REVIEWS.md found these, and they still hold.

- A click is lost if it ends an entry that changes the height of a row in the class's list.
- The pairs that an Open changed aren't named again when a later step is undone.
- The sidebar's post can change the class's codes and verdicts, and nobody is named.
- Switching the entry side and back, while the sidebar's post is too narrow, changes the class's
  joint.
- Two names can print alike, if they differ only in their spaces, and an invisible one prints blank.
- A housing that runs right across isn't checked against the beam's thickness, so part may stand open.
- A very shallow housing can be marked "Cut 0 in deep", and the beam is still pared to go into it.
- A beam that's mistyped too large is pared to the housing's size, with no caution.
- No caution is on a wrap's own sheets. They're only on the page and the handout list.
- The wood beyond a hole is measured to the timber's edge, straight through any other hole.
- With Save paper on, a wrap can lose every copy of a note such as "Top of beam", but not the bore
  size.

## The rules, and what's proved

The proofs are in site/src/rules and drawing/notes.stet, and are about the lines, depths and hole
centers that the page works out. They take each timber to be square and just as it was measured, and
paper to have no thickness. They say nothing of a calculation that panics.

**All that's drawn or written, on screen or on paper, is only tested.** That includes the size of a
hole and its cross, the words and depths on a wrap, the rulers, the overlay's and the lesson's
figures, every count of sheets, and the words of a refusal or a caution. So are reading a typed size
into the right length, following the pointer, undo and saving. The limits on each length and name are
checked as it's typed or loaded.

**Both wraps describe the same joint.** Fold any printable pair round its timbers, and cut all that's
hatched to its depth. It's proved, in cutting.stet, that:

- The post loses exactly its housing and mortise, and the beam is left with exactly its pared end and
  tenon. So neither wrap is a mirror image.
- The two go together, with no slack round the tenon's sides.
- The housing and the mortise are marked on every face that they open on.

**A fatter timber never shifts the mortise.** It's proved that:

- No size of timber moves the mortise, the tenon or a hole from the reference face that it's measured
  from.
- Entering a timber's size leaves the joint alone, unless the joint gains a housing. A housing that's
  gained, by an entry or a drag, changes size as little as it can.
- A joint that fits and keeps its margins still does in a fatter timber.

**Pegs pull the joint tight.** It's proved that each hole in the tenon is level with its hole in the
post, and nearer the shoulder by the drawbore, which is never zero. That's still so once the wraps
are folded, on the front and on the back.

**Prints are true to size, and whole.** It's proved that:

- Neither unrolling a wrap nor splitting it into sheets stretches it, and the sheets meet edge to
  edge.
- All of a wrap's faces, waste and holes are on its sheets, before any spare ones are left out.
- No target is on a hole, and each corner that's clear of the holes has one. Neighboring sheets share
  two targets on their join, at least 40 mm apart.

That the sheets can always be shifted to leave room for those targets is only tested. No joint is
known for which they can't, and it would be refused.

**Saving paper drops or moves no hole, no hatching and none of the shoulder.** It's proved that:

- With the tick off, no sheet is left out.
- With it on, only spare sheets are left out, and the rest keep their places and their order. Every
  point inside any hatching or hole is on a sheet that prints, and so is every point of the shoulder
  line.
- Given where a wrap's two bore sizes are, at least one of them loses none of its sheets.
- Given where its words are, a note is left off exactly when some of it is on a missing sheet.

It's checked on every call that the sheets that are left hang together by their sides, and have some
of the fold and 40 mm of the top-of-beam line on each marked face of the post. If not, every sheet
prints. "Some" may be a sliver, and nothing protects any other plain line.

Where the words are is reckoned from their letters, and only tested, in Chromium's typeface. A much
wider one could run past a dotted line. It's also only tested that the sheets draw just the notes that
are kept, that every depth is whole, that as many sheets as possible are left out, and that the tick
changes no code or refusal.

**A changed joint gets a new code.** A code spells a number, which is worked out from a list of the
timbers' and the joint's sizes. It's proved that changing just one of those changes the number. That
the list is right, the spelling, and that every sheet has the page's code are only tested. If several
sizes change, the code may rarely stay the same.

**Nothing prints while a hole or a mortise's cheek breaks its margin.** It's proved that:

- A joint is approved exactly when it keeps every margin, it fits, and room is found for its targets.
  Otherwise there's a reason to give.
- The page opens the print dialog only after approving the sidebar's joint or the class.
- Even with no margins, no hole in an approved joint is off its face or in the waste.
- No drag, starting joint, trim or entry of another length changes a margin.
- The wood under a mortise is found to be thin exactly when there's some, but less than the margin. A
  housing is found to be deep exactly when it's over 1 1/2 inches.

It's only tested that the dialog does open for a sound joint, that the browser's own Print command
gets just the reasons for any other, and that an old size isn't printed while a new one is being
typed. So is the rule that, whatever keys she presses, what prints is what the fields show or nothing.
test/any_keys.mjs tries that with real keys, at random.

**Only a joint that fits is printed.** It's proved that:

- A joint is found to fit exactly when its floor is in the post, its mortise has wood on both sides,
  the beam can fill any housing, the tenon is inside the beam and any housing, and the drawbore is at
  most a quarter of the peg. If the housing runs right across the post, the beam has to fill only its
  height, so a thin beam leaves part of it open.
- Every starting joint and every trimmed joint fits, and no drag makes a joint stop fitting.
- Trimming moves the mortise toward the front or back only if it isn't inside both timbers. It cuts
  the mortise's height only if that overruns the beam, or a housing that the joint already had.

Which reason is given for a joint that doesn't fit is only tested.

**A class's print has exactly its ticked wraps, and none for a pair that's refused.** It's proved
that:

- A class is approved exactly when some pair has a tick, and every pair with a tick could be printed
  alone. The pairs that are blamed are exactly the refused ones with a tick.
- It then has those pairs once each, in order, with just their ticked wraps, mortise first.
- Each pair gets its own timbers, and the shared joint, margins and paper. If it has a housing and
  the sidebar's post has none, that housing is resized as little as it can be. So changing the
  sidebar's post can change a pair's code or verdict.

That the page draws those wraps, and that Open gives the sidebar the same design, are only tested.

**Changing one pair changes nothing else.** It's proved that:

- Adding, pasting, editing, ticking or removing leaves every other pair as it was, and in order. Tick
  all and Untick all set every tick, and nothing else.
- A pair's wraps don't depend on the rest of the list.
- A list never has over 24 pairs, or two names that differ only in case.
- A paste adds a pair for each line that isn't blank, or adds none.

It's only tested that a change to the list leaves the joint and the margins alone, which names and
lines are accepted, and what a line is read as.

**An Open names the pairs that it changes.** It's proved that comparing two joints finds each pair
that becomes refused or ready, or stays ready with a new code, and no pair that stays ready with the
same code. Pairs that stay refused are only tested. So are which two joints the page compares, and
for how long it names the pairs.

It's also proved that nothing can panic in working out a dragged, starting or trimmed joint, in
approving it or a class, or in working out its cuts, holes, sheets and targets. That choosing which
spare sheets to leave out can't panic is only tested.

The printed sheets are tested in five ways, on a few chosen joints or on some that are drawn at
random.

- site/src/drawing/sheet_drawing.tests tapes them together by their targets, on all four papers.
  Each cut line, hole and cross of both wraps has to be within 0.05 mm of its proved place.
- test/in_ink.mjs takes a picture of each sheet, to see that those marks aren't cropped or covered.
- test/legible.mjs checks that no solid shape is painted over a word.
- test/depths.mjs measures each depth's type, and checks that it's clear of other words.
- test/true_to_size.mjs prints to PDF on all four papers, and measures each page and its rulers.
  test/class_to_size.mjs does the same for a class, and test/saved_paper.mjs with Save paper on.

test/class_sheets.mjs also compares a class's sheets with each pair's own, mark for mark, and
test/saved_paper.mjs compares a print that saves paper with the whole one. test/whole_notes.mjs
measures every note of such a print against its trimmed sheets. On screen, test/overlay.mjs measures
each of the overlay's figures.

Printing has been tried only to PDF in Chromium, and not on a printer, so do check the rulers.

## The code

- site/src/rules has the joint, its checks, the wraps, the sheets and the class's list, with no
  state or views. Start at design.stet. sparing.stet chooses the sheets that Save paper prints.
- site/src/bench.stet has the state.
- site/src/drawing has the SVG pieces and the layout of a wrap's words and the overlay's figures.
- site/src/views has the rest of the page.

It uses Stet's look, tabs, toasts, tooltips, shortcuts, icons, undo, data table and zoomable. The two
drawings with handles aren't zoomable, since a drag or an arrow key there has to move the joint and
not the view. There are no panes, because the fields need just one width, and no dialogs, because
every change to the joint or the list can be undone. The class's list is a data table with its own
cards, which fit two sizes to a line. It doesn't use the table's grid, since its sizes have to behave
as the sidebar's fields do, and a paste has to add rows. The overlay's list is plain lines and no
table, since it's part of the drawing.
