# Reviews
The owner has decided all ten cases below. Cases 1, 2, 3, 6, 7 and 8 have since been changed, and
4, 5, 9 and 10 stay as they are.

## 2027-01-09, after shifting was added (b1b419e)
No bug was found.

### What was tried
All of it was typed into the built program, on a terminal.
- About 600 random plays and 7,000 shifts, checked against a separate model of NOTES.md: refusals,
  cues, bookings, approvals, the notice and undo. The model left out lanes with a meeting.
- The edges of a shift: 0:00, 100 hours, a cue landing on another, a booking carried before 0:00,
  lanes with a tie, and odd signs and times in the form.
- A play.json that was empty, cut short, doubled, misspelled, another program's, linked, or replaced
  while open. A second copy of the program, a renamed folder, signals and a pipe.
- Names in other scripts, with no letters, or like a path or an edition line. Copies of plots.
- Random keys, on terminals from 1 by 1 to 250 by 60.
- Speed. With nine actors, `b` takes about 0.1 s. With 30 actors and 1,600 entrances it took 5 s,
  and with 60 actors all changing in one break, 13 s.

### For the owner to decide
Each of these is as README.md or NOTES.md says, but could catch a director out. The crossing is
0:20, and each costume takes 0:40 to put on or take off, or 0:10 with help.

1. **A helper whom one actor can do without can cost another her approval.** Ann is the Queen from
   0:00 L to 1:00 L, the Maid from 3:00 L to 3:25 R, and the Queen from 8:00 R to 10:00 L. Bea is
   the King from 0:00 R to 3:20 R, and the Cook from 3:40 R to 9:00 R. Press `b`, book Pat by hand
   for Ann's delivery and her second change, and approve both lanes. Shift from 3:10 by -0:05. Pat
   keeps Ann's delivery and drops Bea's change, and the notice says that Bea is no longer approved.
   Yet Ann has 4:35 to fetch and change alone, and without her two bookings both lanes work. Her
   delivery counts as needed only because her change has a helper. Should rule 10 go before rule 8?
2. **It can cost the actor her own, too.** Take Ann alone, with the Maid on until 5:00 R. Sam
   delivers at 3:00, and Pat dresses her at 5:00. Shift from 5:00 by -1:45. The delivery is dropped,
   Pat stays, and Ann loses her approval until Pat is taken off by hand. If Pat has both jobs, both
   are dropped and she stays approved.
3. **A copy of a plot can be saved over.** Copy Ann's plot to plots/actor-di.txt for her understudy,
   and replace its last two lines with a note, or save it as UTF-16. Add an actor called Di, and
   press `p`. The copy is replaced without a word, since its edition line can't be read. README.md
   said that saving never touches a copy, and now gives this exception.
4. **A helper is called busy who could dress the actor in the other wing.** Ann is the Queen from
   0:00 L to 1:00 L, the Maid from 1:40 R to 5:00 R, and the Queen from 8:00 R to 10:00 L. Pat has
   another change in the right wing from 1:00 to 1:20. `b` says that no helper is free. Pat could
   dress Ann there at 1:20, which would also leave the Queen's costume where it's next wanted.
5. **A far-off delivery can make a helper look busy.** Pat has twelve changes in the left wing, one
   every 0:20 from 10:00, each with 0:10 to spare. Another needs Pat from 9:45 to 10:05. `b` books
   it, by moving the twelve. But if Pat also delivers at 3:00 a costume that isn't wanted until
   20:00, `b` says that no helper is free.
6. **Edits that can't be saved are lost if the terminal is closed.** Change play.json from outside,
   make a shift, and close the terminal while the screen says NOT SAVED. The play is only printed,
   so the shift is kept nowhere. Should it also be written to a file beside play.json?

## 2027-01-09, a second look, away from shifting (300d027)
No bug was found. The six cases above are still open.

### What was tried
All of it was typed into the built program, on a terminal.
- About 800 random plays and 10,000 steps, checked against a separate model of NOTES.md: casting,
  editing cues, costumes and the crossing, booking, approving, renaming and removing. It checked
  what was saved, the losses in the notice, undo and redo, and the marks on the Changes screen.
  Lanes with a meeting were included, but a run stopped at a tie.
- After each step, the saved plots of every helper and every working lane were followed line by
  line, and compared with each other and the wardrobe's. Whenever `b` called a helper busy, a search
  of every order agreed.
- 400 plays with nine actors: a shorter crossing cost no booking or approval, and a second `b`
  changed nothing.
- Pasting, typing ahead, Alt and editing keys in a form, Ctrl-Z, resizing while a role is carried,
  long names, a crowded lane, and that scrolling shows every line of the example's plots.
- Links for plots/ and for a plot, a folder or a file in their place, a play inside another's
  plots/, a folder removed while open, and people whose plots want the same file name.
- Speed. With one helper booked for about 160 changes, `b` took under 0.1 s. With 30 actors and
  1,200 entrances, each key that was timed took about 0.1 s or less.

### For the owner to decide
The crossing and the costumes are as above, and Pat is the only helper.

7. **Alt-Backspace closes a form, and what's typed next can remove a role.** On the Roles screen,
   press `n`, type `Fifth`, press Alt-Backspace to rub out the word, and type `Sixth`. Alt counts as
   Esc, so the form closes, `x` removes the selected role, and `t` clears the notice that said so.
   `u` brings the role back, but only until the program is left. Should a form ignore Alt keys?
8. **A copy of a plot is removed if its last line comes to name the copy.** Copy Ann's plot to
   plots/actor-di.txt for an understudy who isn't in the company. Replace every `Ann` with `Di` and
   `ann` with `di`, add a note, and press `p`. The copy is removed without a word, as the plot of
   someone who has left. So is a plot copied in from another play under its own name. NOTES.md says
   that a copy is known by its edition line, but README.md doesn't give this exception. Should `p`
   name the files that it removes, or move them aside?
9. **Making room can move a change that could have stayed.** All cues are on the left. Ann's gap is
   from 1:40 to 2:55 and Cy's from 2:10 to 3:00, and `b` has booked Pat at 1:40 and 2:10. Give Bob a
   gap from 1:45 to 2:05, and press `b`. Ann moves to 2:05 and Cy to 2:25, and the notice names
   both. Moving Ann alone, to 2:30, would do, and that's what happens if Pat has a delivery in the
   same rush. Should "moves them only if it must" hold for each booking?
10. **Plots can't be saved through a link.** Make plots/ a link to a shared folder outside the
    play's, or make actor-ann.txt a link, and press `p`. It says that access is denied, and saves no
    plot from there on. On quitting, the director is told to change package.stet. If Ann is renamed,
    `p` works, but her linked plot stays, and quitting gives no warning of it. Should links be
    allowed?
