# Reviews

Each is of the page as it then was. README.md's "Known limits" has the findings that still hold.

## 2027-01-08, at f93677a

I drove the built page in Chromium with real keys and pointer: drags in both hands, odd spellings of
sizes, printing in the middle of an entry, Open and Undo, two tabs, a save that was cut short, and a
class of 24 with long names and cautions, whose 336 sheets were true to size in PDF. With Save paper
on, I looked at which words and lines survive in tens of thousands of starting joints, and timed the
tick on 876 joints in timbers of 10 to 24 in (0.3 s at worst). I saw no lost work, panic or wrong
count, and no misplaced hole or hatching. Nothing was tried on a printer or in another browser.

Each case begins from the page as it first opens. Timbers are typed in the sidebar's order.

### Bugs, worst first

1. **Save paper can print half of an instruction, so that it says something false.**
   - Choose reference side. Set the post to 7 1/4 by 8 and the beam to 10 1/2 by 6 1/4, press Wall
     girt, and tick Save paper (code X84ZTT). On Mortise 2B, the dashed outline on the post's far
     side says just **"cut."** It should say "Don't cut.", since the mortise is blind. The first word
     was on 2A, which is left out.
   - Set the post to 10 1/4 by 8 3/4 and the beam to 8 3/4 by 4 1/4, press Anchor beam, and tick Save
     paper (code TR2XWJ). The pegs are 1/2 in, but Mortise 2A says **"Bore 1"** by the back's holes.
     The front's note is whole. With reference side, 11 1/2 by 12, 6 1/2 by 11 3/4 and Wall girt (code
     KYFR3C), Mortise 1D says "1/2 in" under a 1 1/2 in hole.

   README.md lets words be lost with a spare sheet, but a wrap shouldn't give the opposite order or
   another size, and nothing warns of it. In 7,035 random starting joints in timbers up to 12 in, on
   Letter and A4, about 1 in 50 had a bore size cut through its figures or lost the "Don't". That was
   "cut." or "t cut." in 21 of them. No depth was cut.

2. **A typed size is ignored if the field already shows it, rounded.** Type `19 mm` in "In from
   front". The field shows 3/4, and printing is refused: "The mortise needs 1/64 in more wood at the
   post's front." Now type `3/4` there and press Enter. That should print, since README.md says that
   exactly 3/4 in passes. Nothing changes and nothing is said, so the field and the margin both show
   3/4 and printing stays refused. Typing `0.75` works. Likewise, type a Post width of 190.4 in
   millimeters and switch to inches: it stays too narrow for the floor when she types `7 1/2`.

3. **A click is lost if it ends an entry that changes a row's height.** In a window 1400 px wide,
   paste `Ann; 8 1/4; 8; 8; 6` and `Ben; 7 3/4; 7 3/4; 7 5/8; 5 3/4`. Type `3` as Ann's post
   thickness, and without pressing Enter, click Ben's Tenon. The size should be entered and the tick
   should change, as they do after typing `8 1/8`. The size is entered, Ben's row moves, and his tick
   stays as it was. The same happens when an entry makes Ann ready again, and to a click on Remove.

4. **The pairs that an Open changed aren't named once a later step is undone.** Follow TICKET.md's
   case 7 until Bo is named. Untick Bo's Tenon, and Undo. README.md says that he's named "for as long
   as one Undo would put them back", and one more Undo does make him ready. But he's refused, and
   nobody is named.

### For the owner to decide

These follow the ticket or README.md, but could hurt a user. The first four have Save paper on.

- **Most of a shoulder line can be left out.** On A4, with a post of 10 by 11 1/2, a beam of 12 by
  7 1/2 and Through tenon (code F68JHN), Tenon 1C doesn't print. It has 252 mm of the front's 292 mm
  shoulder, which the page says to knife. On Letter I saw this only in beams over 14 in deep. Should
  a sheet with a saw line count as spare?
- **The back can have holes but no line to keep level.** With a post of 6 by 8, a beam of 10 by 6 and
  Wall girt (code MXFFSZ), Mortise 1A and 1B don't print. The note on the back still says to cut it
  loose if its fold misses, "keeping the line across the faces level". About 1 in 10 of the starting
  joints that I tried, in timbers up to 12 in, lost that line on a face that has marks.
- **The setting line on a reference face can be a sliver.** On A4, with a post of 6 1/2 by 10 3/4, a
  beam of 12 1/2 by 8 1/4, Wall girt and then a floor of 6 1/2 (code 7G4W4H), just 0.1 mm of it is
  inside a dotted line. The rest is on the far side, which may be cut loose.
- **A mortise wrap can lose every copy of a note.** With a post of 11 3/4 by 6, a beam of 11 3/4 by 6
  and Anchor beam (code 8R6BM4), it gives no bore size. With reference side, 11 3/4 by 11, 9 by 5 and
  Wall girt (code CXS29W), "Top of beam" is nowhere on it.
- **The sidebar's post can change the class's codes and verdicts, and nobody is named.** Set Post
  width to 7 1/2, Tenon height to 7 and Beam depth to 7 1/4, and paste Ann. Set Post width to 8: her
  code goes from 5JFC35 to WZT522, so a reprint wouldn't match the wrap that she has. Or set only
  Tenon height to 7, and paste `Bo; 7 3/4; 8; 7 3/8; 5 3/8`. He's refused, but prints while the
  sidebar's Post width is mistyped as 7.
- **A housing that runs right across isn't checked against the beam's thickness.** Set Beam thickness
  to 8, press Tie beam, and paste `Cy; 8; 8; 8; 4`. Cy is ready, with no caution, though half of the
  housing will stand open.
- **A housing can be "0 in deep".** With a Post width of 7.505, the mortise wrap says "Cut 0 in deep",
  and the tenon wrap has 3/8 and 5/8 in pared off the beam to go into it.

## 2027-01-08, second review, at bbdac61

I looked where the review above didn't, again in the built page in Chromium: Ctrl+Z and redo inside
fields, the overlay, touch on a phone-sized screen, Back to a page whose save had changed, storage
that's full, printing in dark mode or with a toast showing, and Save paper with a 36 in tenon or a
class of 24 (0.3 s at worst). I also made up joints at random, not from the starting ones, in both
hands, entries and units and on all four papers. Every verdict agreed with a separate model, and so
did every hole of the 4,710 that printed, whose depths were all legible and whose words didn't
overlap. I saw no panic. Nothing was tried on a printer, a real phone or another browser. The code
hasn't changed, so the bugs above still stand.

Each case begins from the page as it first opens.

### Bugs, worst first

1. **After Ctrl+Z in a field, the page can show one size or margin and print another.**
   - Open "Your edge margins". Enter `3` in "To tenon's end", which refuses printing. Click Beam
     depth, go back, and enter `2`. Close the group, click Beam depth, press Ctrl+Z, and open the
     group again. The margin shows **3**, and the overlay shows 2 23/32 at both holes. SPEC.md has
     that refused. But the page says "Every hole keeps your margins", and the Print button prints.
     It stays so after another size is entered.
   - Likewise open "Pegs", enter a Peg diameter of `5/8`, close the group, click Beam depth, press
     Ctrl+Z, and open it again. The field shows **3/4**, and the Print button gives wraps that say
     **"Bore 5/8 in"** (code NXSN4B).
   - No group has to be closed for the browser's own Print command. Type `9` in Post width, and press
     Tab and then Ctrl+Z. The field shows 8 1/8, but the PDF has 11 sheets for a 9 in post (code
     NGQHC8), and a reload brings back 9. It should have the 10 sheets of code 5823ZV, or the line
     that asks for Enter. A size in the class's list does the same, and so does a redo by
     Ctrl+Shift+Z. Here the Print button and Ctrl+P do print what's shown.

   README.md says that Ctrl+Z undoes a change, and that an old size isn't printed while a new one is
   being typed. The fields and the print should agree, or nothing should print.

2. **Ctrl+Z in a field can keep the last change, and take back an earlier measurement.** Enter `9` in
   Post width, and `8.25` in Beam depth. Press Ctrl+Z, which should put Beam depth back to 7 7/8. It
   stays 8 1/4. Press it again: Post width goes back to 8 1/8, and Beam depth is still 8 1/4. The
   Print button then prints that pair of timbers, which she never had (code Q4B728). Or enter `9` in
   Post width, press Wall girt, click Beam depth, press Ctrl+Z and click away. The girt stays, the
   post goes back to 8 1/8, and the joint is refused.

3. **The overlay hides a hole's figures, and shows a false one, when two pegs are level.** Press
   Through tenon, and put Peg 2 at 4 from the shoulder and 2 from the top (code DN7XZW, which
   prints). SPEC.md has the overlay show the wood beyond each hole. Neither of Peg 1's figures, 5 23/32
   and 1 1/8, can be seen. The strip beyond it reads just **"3"**, where there's 1 3/4 in of wood
   before the next hole. That's the start of Peg 2's "3 5/8", with the rest under Peg 1.

### For the owner to decide

- **The wood beyond a hole is measured straight through another hole.** In bug 3's joint, "See the
  drawbore" gives Peg 1 5 23/32 in to the tenon's end, so it keeps the 2 in margin. Peg 2's hole is
  1 3/4 in along the same grain, and only "Between holes" applies to that.
- **A beam that's mistyped too large gets no caution, though a post does.** Paste `Cy; 8; 8; 18; 6`.
  Cy is ready, and the tenon wrap says "Cut 10 1/2 in deep" on the underside. A real 12 in beam loses
  4 1/2 in there, also with no caution.
- **No caution is on a wrap's own sheets.** Choose reference side, press Through tenon, and set Post
  width to 8 7/16. The page cautions that 1/16 in is left under the mortise. The student who chops it
  gets only "Mortise, 8 3/8 in deep from this face".
- **Switching the side and back, while the sidebar's post is too narrow, changes the class's joint.**
  Paste `Ann; 8 1/4; 8; 8; 6`, and set Post width to 7. Choose reference side: Ann is ready, with no
  housing. Choose far side again: the floor is 7 and not 7 1/2, her housing is 1 1/4 in deep and not
  3/4, and her code is RFVQMN and not ZC4SD8. Nobody is named.
- **Two names can print alike.** `Ann Lee` is accepted beside the same name with two spaces in it,
  and the handout list shows both as "Ann Lee". A name that's just a zero-width space prints blank.
