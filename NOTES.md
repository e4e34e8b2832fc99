# Notes

## Rules that must always hold
1. Two roles that are onstage together are never approved for one actor.
2. In an approved lane, each gap covers both the change and any walk to the other side, and each
   costume is in the wing of its change before that change begins.
3. A helper is never counted on for two jobs at once, and has time to walk between them.
4. A lane that works can be approved, and one that doesn't shows why.
5. Each booking is for a real gap of its actor's lane, and lies in the time that its job has.
6. A booking that still fits keeps its helper, except for a change in an approved lane whose
   delivery is dropped for no longer fitting, when its actor has time to fetch the costume and
   change alone. No lane loses its approval for the sake of a booking that no longer fits and that
   its actor can do without.
7. Unasked, the program changes nothing that the director entered, apart from bookings and
   approvals. No booking moves to another time or wing without the director being told.
8. A shift moves every cue from its time on by the same amount, and no other cue. One `u` undoes all
   of it, and a refused one changes nothing.
9. No key pressed with Alt closes a form or changes the play.
10. A plot tells its reader what was worked out, and says so if it isn't approved. All the plots
    agree on where each costume is.
11. The director never quits with out-of-date plots without being told.
12. The director's work is never lost without a word. However they quit, each edit has reached a
    file in the play's folder, if one can be written there.
13. A file that can't be read is left alone. `p` destroys no file, except a plot that it replaces
    and whose edition line names that file. Nothing in plots/old/, and no play-unsaved*.json, is
    ever replaced or removed.

## Other rules

### The play
- Times are whole seconds from curtain up, under 100 hours, and an interval counts like any other
  time. A shift's amount is under 100 hours too. An entrance, an exit and both lines of a shift need
  their colon, so that 12 isn't taken for 12 seconds.
- The stage has two sides, and one crossing time for both directions and for everyone.
- Each role has one costume, and can't overlap itself.
- Names that differ only in case count as the same. Actors don't dress each other, so a helper can't
  have an actor's name.
- A role that moves to another actor loses its helpers. Removing an actor uncasts their roles.

### Lanes
- An exit and an entrance at the same second aren't a meeting. They leave a gap of 0:00. Where an
  actor would meet themselves, the next gap starts from the role that goes off last.
- A role that comes back needs no change, but still needs time to cross.
- A lane with no roles can be approved.
- While a role is carried, each lane tells of that role's gaps, and of anything else that the role
  makes worse there.

### Costumes
- An actor starts out in their first costume, and every other is preset in the wing of the first
  change into it. One that's taken off lies in the wing of that change.
- A meeting moves no costume. One with no change into it has no preset, and one that was put on and
  never taken off doesn't have to be brought to the next change into it.
- A change is made in one wing. If the actor goes off and comes on at the same side, it's that one.
  Otherwise it's where the new costume lies, if that has been taken off before, and else where they
  go off. In that last case a helped change may be in either, but only if the old costume is never
  put on again. So a helper can be called busy who could have made the change in the other wing.
- A delivery takes a helper one crossing. It starts no sooner than the actor's first entrance after
  taking the costume off, and arrives no later than the exit that begins the change. With none
  booked, the actor fetches the costume before changing, which takes two crossings.
- A lane needs a delivery if the gap is too short to fetch and change alone, or if the change has a
  helper. One that's lacking is a problem of its own, beside any that its change has. It's listed at
  the first moment that the costume can be picked up, and marked on its change's gap.

### Booking helpers
- Any helper can be booked for a delivery, or for a change that they'd make quicker and quick
  enough, even if the actor could manage alone. A change has one helper, for all of it.
- A booking goes as early as it can without moving that helper's others, and moves them only if it
  must. The search tries every order of up to eleven jobs in one rush, and a delivery is in a rush
  with all that comes while it could be made. In such a rush, at most the ten nearest bookings move.
- `b` takes the needed changes and then the needed deliveries, each in order of time, and gives each
  the first helper who's free. A delivery's time is the first moment that it can be picked up, and
  it's booked even if its change is too short with help. The notice counts each kind, but leaves out
  the deliveries if the play has no costume to bring.

### After an edit or a shift, or on opening a play
- A booking still fits if it suits its job and clashes with no other. Of two that clash, neither
  does.
- Of those that no longer fit, the first to get room are changes that the actor can't make alone,
  and deliveries whose actor hasn't time to fetch and change alone, whether or not the change has a
  helper. Within each kind, those that can stay as they are go before those that have to move, and
  otherwise they go in order of time.
- An approved actor who's left with no delivery, and has time to fetch, changes alone (rule 6). A
  helped change that no longer fits is then dropped. One that fits loses its helper only if the
  delivery was dropped for not fitting, and not if the director took it away. The helper's time goes
  to their other bookings. The lane counts as approved even if the same shift or crossing breaks it
  elsewhere, but not if its actor or a role was edited.
- When a booking keeps its helper but gets another start or wing, the notice names its actor, unless
  the director has just chosen a helper for that job, or it just went along with a shift. Names get
  three rows of the screen, and the rest are counted. A move costs no approval. Undo and redo don't
  name what they move.

### Shifts
- A booking goes along by its own start, whether or not its change's cues move. One that would start
  before 0:00 doesn't fit, and is no reason to refuse the shift. The notice counts the bookings that
  end up moved by just the amount.
- A cue can't be carried past any that stays, even in another lane or in a role that isn't cast. The
  refusal names the last cue that stays.
- A shift that moves nothing closes its form, and leaves what can be undone or redone as it was.

### Keys
- Alt-Backspace rubs out a word in a form. Any other key with Alt does nothing, even Ctrl-Alt-C, and
  leaves the notice on the screen. A terminal sends Alt as Esc, so Esc and another key within about
  a twentieth of a second count as Alt.
- Undo goes back as far as when the program was started.

### play.json
- Only one copy of the program can have a play open. If something else changes play.json meanwhile,
  saving fails until that file is moved aside. To carry on from it instead, quit and start again.
- If the play can't be saved at the end, the exit code is 1, or the signal's if one ended the
  program. No signal cuts that last try short, but after one it has five seconds.
- The notice of play-unsaved*.json files lasts until the first key, and they're named even if
  play.json is missing or is refused.

### Plots
- Plots can be saved at any time. An actor's says DRAFT until the lane is approved, and a helper's
  until the lane of everyone they dress or deliver for is. The wardrobe's says DRAFT until every
  lane is, whether or not every role is cast. The whole set has one edition.
- A plot or a copy is known by its edition line, wherever a note was typed in it. If somebody's plot
  needs the name of a copy, or of a file with no edition line that can't be moved, that file stays
  and the notice says to rename it. No file that stays keeps the other plots from being saved.
- Plots can't be saved through a link: neither a plot that's a link, nor a plots/ that leads out of
  the play's folder.
- The plots are also out of date if one has been typed in or is missing from the set, or while a
  file that `p` would move is still there. What's in plots/old/ never counts. The warning goes to
  standard error, even after Ctrl-C or a signal. If the plots can't be read, it says that they may
  be out of date.
