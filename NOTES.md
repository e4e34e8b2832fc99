# Notes

## Rules that must always hold
1. Two roles that are onstage together are never approved for one actor.
2. In an approved lane, each gap covers both the change and any walk to the other side.
3. A helper is never counted on for two jobs at once, and has time to walk between them.
4. A lane that works can be approved, and one that doesn't shows why.
5. A plot tells its reader what was worked out, and says so if it isn't approved.
6. The director's work is never lost without a word, and a file that can't be read is left alone.
7. Unasked, the program changes nothing that the director entered, apart from bookings and
   approvals.
8. Each booking is for a real gap of its actor's lane, and lies in the time that its job has. One
   that still fits keeps its helper, except for a change in an approved lane whose delivery is
   dropped for no longer fitting, when its actor has time to fetch the costume and change alone.
9. No booked change or delivery moves to another time or wing without the director being told.
10. No lane loses its approval for the sake of a booking that no longer fits and that its actor can
    do without.
11. The director never quits with out-of-date plots without being told.
12. In an approved lane, each costume is in the wing of its change before that change begins.
13. All the plots agree on where each costume is.
14. A shift moves every cue from its time on by the same amount, and no other cue.
15. A refused shift changes nothing.
16. One `u` undoes a whole shift.
17. No key pressed with Alt closes a form or changes the play.
18. `p` destroys no file, except a plot that it replaces and whose edition line names that file.
19. However the director quits, each edit has reached a file in the play's folder, if one can be
    written there.

## Other rules
- Approval is of one lane at a time.
- Actors don't dress each other. Helpers are crew, so a helper can't have an actor's name.
- A change is the time to take one costume off plus the time to put the next on.
- Each role has one costume. An actor starts out wearing their first, and every other is preset in
  the wing of the first change into it. One that's taken off lies in the wing of that change.
- A meeting moves no costume. One with no change into it has no preset, and one that was put on and
  never taken off doesn't have to be brought to the next change into it.
- The stage has two sides, and one crossing time for both directions and for everyone.
- An exit and an entrance at the same second aren't a meeting. They leave a gap of 0:00.
- A role that comes back needs no change, but still needs time to cross.
- A change is made in one wing. If the actor goes off and comes on at the same side, it's that one.
  Otherwise it's where the new costume lies, if that has been taken off before, and else where they
  go off. In that last case a helped change may be in either, if the old costume is never put on
  again.
- A costume in the wrong wing is delivered or fetched. A delivery takes a helper one crossing. It
  starts no sooner than the actor's first entrance after taking the costume off, and arrives no
  later than the exit that begins the change. With none booked, the actor crosses and comes back
  before changing, but only for a change made alone.
- A lane needs a delivery if the gap is too short to fetch and change alone, or if a helper is
  booked for the change. Any helper may make it, and one can be booked even if it isn't needed.
- A needed delivery that's lacking is a problem of its own, beside any that its change has. It's
  listed at the first moment that the costume can be picked up, and marked on its change's gap.
- While a role is carried, each lane tells of that role's gaps, and of anything else that the role
  makes worse there.
- A helper can be booked for any change that they'd make quicker and quick enough, even if the
  actor could manage alone. A change has one helper, for all of it.
- A booking is of a change or a delivery. It goes as early as it can without moving that helper's
  others, and moves them only if it must. The search tries every order of up to eleven jobs in one
  rush, and a delivery is in a rush with all that comes while it could be made. With more, it may
  call a helper busy who isn't. In a rush with a delivery, at most the ten nearest bookings move.
- A booking still fits if it suits its job and clashes with no other. Of two that clash, neither
  does.
- After an edit, a booking that no longer fits is moved if its helper has room, and else dropped.
  Changes that the actor can't make alone come first, with deliveries whose actor hasn't time to
  fetch and change alone, whether or not the change has a helper. Within each kind, those that can
  stay as they are go before those that have to move, and otherwise they go in order of time.
- A change that loses its helper with its delivery (rule 8) frees that time for the helper's other
  bookings. The lane counts as approved even if the same shift or crossing breaks it elsewhere, but
  not if its actor or a role was edited. The helper stays if the director took the delivery away, or
  if the costume isn't in the wrong wing.
- In an approved lane, a helped change that no longer fits is dropped if it's left with no delivery
  and the actor could fetch the costume and change alone. Moving it would cost the approval (rule
  10).
- When a booking keeps its helper but gets another start or wing, the notice names its actor, unless
  the director has just chosen a helper for that job, or it just went along with a shift. Names get
  three rows of the screen, and the rest are counted. A move costs no approval. Undo and redo don't
  name what they move.
- A lane loses its approval when it stops working, or when its actor or any of its roles is edited.
  A shift isn't such an edit. A lane with no roles can be approved.
- A booking goes along with a shift by its own start, whether or not its change's cues move. If it
  then doesn't fit, it's moved or dropped as after an edit, and so is one that stayed. One that
  would start before 0:00 doesn't fit, and is no reason to refuse the shift.
- A shift's notice counts the bookings that end up starting earlier or later by just its amount.
- A shift is refused for carrying a cue past any that stays, even in another lane or in a role that
  isn't cast. The refusal names the last cue that stays.
- A shift that moves nothing closes its form, and leaves what can be undone or redone as it was.
- Where an actor would meet themselves, the next gap starts from the role that goes off last.
- Plots can be saved at any time. An actor's says DRAFT until the lane is approved, and a helper's
  until the lane of everyone they dress or deliver for is. The wardrobe's says DRAFT until every
  lane is, whether or not every role is cast. Each ends with a code for the edition of the whole
  set.
- Times are whole seconds from curtain up, under 100 hours, and an interval counts like any other
  time. An entrance, an exit and both lines of a shift need their colon, so that 12 isn't taken for
  12 seconds. A shift's amount is under 100 hours too.
- A role can't overlap itself. Names that differ only in case count as the same.
- A role that moves to another actor loses its helpers. Removing an actor uncasts their roles.
- A key with Alt that does nothing leaves the notice on the screen. Ctrl-Alt-C doesn't quit.
- Undo goes back as far as when the program was started.
- Only one copy of the program can have a play open. If something else changes play.json meanwhile,
  saving fails until that file is moved aside. To carry on from it instead, quit and start again.
- If saving fails, the screen says so and it's tried again. If it still fails at the end, the exit
  code is 1, or the signal's if one ended the program. No signal cuts that last try short, but after
  one it has five seconds.
- Opening a play names each play-unsaved*.json in its folder until the first key, even if play.json
  is missing or is refused. The program never replaces or removes one.
- A file's approvals and bookings are checked as it's opened. An approval that doesn't hold is
  dropped, and a booking is treated as after an edit.
- Booking all the helpers takes the needed changes and then the needed deliveries, each in order of
  time, and gives each the first helper who's free. A delivery's time is the first moment that it
  can be picked up, and it's booked even if its change is too short with help. It says how many of
  each it booked, but leaves out the deliveries if the play has no costume to bring.
- Saving the plots replaces the earlier ones, and moves those of people who have left or been
  renamed to plots/old/, wherever a note was typed in them, so long as the edition line can still be
  read. The saved plots don't change until they're saved again.
- What's in plots/old/ never counts as out-of-date plots. A plot that couldn't be moved there does,
  and the others are saved all the same.
- A copy of a plot is known by its edition line, which names the original. If somebody's plot needs
  a copy's name, the copy stays, the other plots are saved, and the notice says to rename it. The
  same goes for a file with no edition line that can't be moved. Until it's moved, such a file
  counts as an out-of-date plot. The wardrobe's is wardrobe.txt.
- The warning of out-of-date plots is also given after Ctrl-C or a signal, and if a plot has been
  typed in or is missing from the set. If they can't be read, it says that they may be out of date.
