# Doubling the Parts
A full-screen terminal program for giving a play's many roles to a few actors. You enter each role's
entrances and exits, and move the roles into actors' lanes. It shows who would meet themselves
onstage, who has too little time to change and where a helper would make a change possible. It
follows each costume from wing to wing, and saves a backstage plot for every actor and helper, and
one for the wardrobe.

               ╷0:00             ╷5:00             ╷10:00
    Walt       ········Ghost     ???????Claudius         ············ 1 problem
    Bea        ·························Gertrude         ············ ready
    Cleo       Barnardo             ????Voltema··················Barn 2 problems
               + helped   ? needs helper   ! too short   X meets self

## Running it
Build it with `stet release`, and give it a folder for the play. A terminal of 80 by 24 is enough.

    out/main my-play

Or start from the example, which has nine actors for twenty-six roles, and a few problems to solve.

    cp -r examples/hamlet my-hamlet
    out/main my-hamlet

| Screen | What you do there |
|-|-|
| `1` Roles | `n` adds a role, with how long its costume takes to put on and take off, alone and helped. `a` adds an entrance and an exit, such as `12:30 L` and `14:05 R`. `e` edits, and `x` removes. |
| `2` Lanes | `n` adds an actor. The arrows choose a role, and Enter picks it up. Every lane then says how it would fare there, and Enter puts it down. `a` approves a lane. `+` and `-` zoom. |
| `3` Changes | Every change, crossing and costume to bring is listed with its sums. `h` adds a helper, Enter chooses one for a change or a delivery, and `b` books them wherever one is needed and free. |
| `4` Plots | Read each person's plot and the wardrobe's, and rename or remove people. |

`b` never swaps a booking to another helper or takes one away, so booking by hand can sometimes
cover more.

On any screen, `p` saves the plots as text files in the folder's plots/, `t` sets the title and the
time to cross backstage, `s` shifts the later cues, `u` undoes, `?` lists the keys and `q` quits.
Each edit is saved at once in the folder's play.json. If the saved plots aren't what `p` would save
now, quitting says so in a line on standard error.

Alt-Backspace rubs out a word in a form, and other keys do nothing with Alt. A terminal sends Alt as
Esc, so Esc and another key in the same instant, about a twentieth of a second, count as Alt.

## If the play can't be saved
The screen says NOT SAVED, and saving is tried again. If it still fails when the program ends, by
`q`, Ctrl-C, a closed terminal, SIGHUP, SIGINT, SIGQUIT or SIGTERM, the play is written beside
play.json as play-unsaved.json, with a number if that name is taken. The message on quitting names
the file, and so does each opening of the play. Rename it to play.json to carry on from it. Only if
it can't be written either is the play printed.

An edit that has reached play.json counts as saved, whatever something else does to that file
afterward. If you then quit with no further edit, nothing is said and no other file is written.

## Saved plots and your notes
A plot's last line gives its edition and its file name. A file whose edition line names that very
file is replaced by `p`, notes and all, so keep notes in a copy under another name. `p` destroys no
other file. It moves two kinds, unchanged, to plots/old/, and the notice says how many went there:
- One whose edition line names it, but that's nobody's plot now.
- One that has the name of somebody's plot, and no edition line that can be read.

Nothing there is ever replaced or removed, so a name that's taken gets a number. A file that can't
be moved stays, and the notice says so.

Plots can't be saved through a link: neither a plot that's a link, nor a plots/ that leads out of
the play's folder.

## When a scene runs long or short
Press `s`, and give a time in the play, such as `12:00`, and an amount: `1:30` or `+1:30` for later,
or `-1:30` for earlier. Every entrance and exit from that time on moves by that amount, in every
role, and so does each booking that starts from then on. A booking that then doesn't fit is moved or
dropped, as after any edit. A lane stays approved if it still works, and one `u` undoes it all.

A shift is refused if it would put a cue before 0:00 or at 100 hours or later, carry a cue past one
that stays, or put an exit at the same second as its entrance. The form names the cue in the way.

## Costumes
An actor starts out in their first costume, and the others are preset where they're first put on. A
costume that's taken off lies in that wing. An actor who has to cross anyway changes where the new
costume lies, or where they go off if it hasn't been worn yet.

A helped change into a preset costume may be in either wing, but only if the old costume is never
put on again. So a helper can be called busy who could have made the change in the other wing.

A costume in the wrong wing is delivered by a helper while the actor is elsewhere, or else the actor
fetches it, which takes two crossings. A helped change always needs the delivery. A lane that lacks
a needed delivery can't be approved, and that goes for plays saved by earlier versions too.

When a helper's bookings no longer fit, a delivery gives way to needed jobs if its actor has time to
fetch the costume and change alone. If it's dropped in an approved lane, its change loses its helper
too, so that the actor can fetch it. The notice counts both.

## What's proved
The program works out a *plan*: the play, with the bookings and approvals that hold. The rules here
are proved of the plan. That the screens, the plots and play.json show it rightly is only tested.

In every plan:
- Two roles that are onstage together are never approved for one actor.
- In an approved lane, each gap covers the change and any walk to the other side. If it relies on a
  helper, one is booked for the whole change, in a wing that the actor can reach and leave in time.
- In an approved lane, a costume that was taken off is in the wing of the next change into it before
  that begins. It lay there, or a delivery is booked in time, or the actor changes alone and has
  time to fetch it. Where the presets go is only tested.
- A helper is never booked for two jobs at once, and has time to walk from each to the next.
- Each booking names one of the helpers, and is for a costume change that an actor really has. It's
  just as long as its job takes. A change lies in its gap, and a delivery is over by the exit.
- A booked change is in a wing that its costumes allow. A delivery is of a costume that lies in the
  wrong wing, and starts once the actor has entered after leaving it.

A lane *works* if it keeps the first three of those rules. A booking *fits* if it keeps the last
three, and makes its change quicker or brings its costume.

The plan is worked out again when a play is opened, and after each edit or shift. In that step:
- A play is accepted if it passes the check on its names and each role's order of entrances.
- What you entered is kept, apart from bookings and approvals. The step approves no lane by itself,
  and gives no job a new or a different helper.
- A booking that still fits keeps its helper, with one exception. A change may lose its helper along
  with a delivery that no longer fits, if its actor has time to fetch the costume and change alone,
  and the lane was approved and hasn't been edited. That it then does is only tested.
- If all of a helper's bookings fit, none of them moves. If one doesn't, any of them may move, and
  which are moved or dropped is only tested.
- An approved lane stays so exactly when it works with the bookings that are left. After an edit
  other than a shift, its actor and roles also have to be unchanged.

For a shift:
- It moves every cue from its time on by its amount, and no other cue.
- It's refused exactly when a cue would come before 0:00 or at 100 hours or later, or pass another,
  or an exit would land on its entrance. Then nothing changes.
- Each booking that starts from that time on goes along, and the others stay. The plan is then
  worked out as above, which can still move or drop a booking. What becomes of one that would start
  before 0:00, and that it gets in nobody's way, is only tested.
- A shift that changes the play is one step to undo.

Reading the shift's form, its notice, and which cue a refusal names are only tested.

Choosing a helper for one job either books that helper or changes nothing. It takes no helper from
any other job, and moves no other helper's booking. The plan is then worked out as above, so a lane
can lose its approval if its change now needs a delivery. Whether a helper is found free, and what
`b` books, are only tested.

Less is proved of a lane with a *tie*, where the actor enters, or goes off, in two roles at the same
second. Such a lane can never be approved.
- The rule on the wings of its bookings, and on when a delivery may start, isn't proved there.
- Its deliveries, and a change for a tied entrance, aren't proved to keep their helpers. Nor is it
  proved that those helpers' other bookings don't move.
- Any other change is proved to keep its helper, with the exception above, if it would fit whichever
  tied role the actor is taken to change from or into. A tie later in the play casts no doubt on a
  change's usual wing.

Except in saving a file, the program never removes one or renames one over another. Which files it
saves over is only tested.

src/rules.stet has the exact wording, and src/plan.stet, src/bookings.stet, src/shift.stet,
src/shifting.stet and src/main.stet have the claims.

## What's checked as it runs
The search for a helper's timetable isn't proved. Each booking that it proposes is checked against
its job and the helper's other bookings as it's made, and one that failed would be a panic. So the
last three rules for every plan, and the wings in the rule on costumes, rest on that check. It's
only tested that the check never fails.

The search is given only the helper's nearby jobs. It's proved that those left out can't clash with
them, provided that the jobs reach it in order of time, which is only tested.

A shifted play is given the same check as one that's opened, and failing it would be a panic.

## What's only tested
These are tried on thousands of small random plays:
- A helper is called busy, or a booking that no longer fits is dropped, only if no order of that
  helper's jobs would do, or if keeping it would cost an approval. The search itself is also
  compared with trying every second. It can miss an order if a helper has more than eleven changes
  and deliveries in one rush, and a delivery is in a rush with all that comes while it could be
  made.
- A booking takes the first second that's free, and moves others only if there's none.
- No actor loses a helper that they need to a booking that no longer fits and isn't needed.
- No lane loses its approval for want of a dropped delivery that its actor can do without.
- Each lane is told of every meeting, gap and costume to bring, which problem it is and by how much,
  and shows a problem exactly when it can't be approved.
- What a lane says of a carried role is what comes of putting it down there.
- Each plot can be followed line by line, with every costume where it's looked for, apart from the
  problems that a draft names. The actors', the helpers' and the wardrobe's plots agree, and have
  every booking.
- An edit says which approvals and how many bookings it cost, and undo brings them back.
- An edit, a booking or opening a play names just the actors whose changes or deliveries it moved.
- A shift to later takes every later booking along, and costs no booking or approval. One to earlier
  counts the bookings that moved by its amount, names the actors of any that moved otherwise, and
  says what it cost.

Examples and random keys test the rest: that a form or a key makes the edit that you meant, which
names and entrances are refused, the screens, and reading and saving the files, including through a
full disk, a power cut or something else changing play.json. They also test the warning of
out-of-date plots, and that a copy of a plot survives saving. Every key is tried with Alt on every
screen. That `p` loses no file is tried on random folders and a failing disk, and that unsaved edits
reach a file is tried for each way of leaving.
