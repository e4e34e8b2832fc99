# Doubling the Parts
This is a full-screen terminal program for a director who has more roles than actors. You enter each
role's entrances and exits, and move the roles into actors' lanes. The program shows who would meet
themselves onstage, who has too little time to change, and where a helper would make a change
possible. It then saves a backstage plot, which is a timed list of what to do, for every actor and
helper and for the wardrobe.

               ╷0:00             ╷5:00             ╷10:00
    Walt       ········Ghost     ???????Claudius         ············ 1 problem
    Bea        ·························Gertrude         ············ ready
    Cleo       Barnardo             ????Voltema··················Barn 2 problems
               + helped   ? needs helper   ! too short   X meets self

## The main rules
You approve each actor's lane once it works. These rules say when it does, and who can help.
1. Two roles that are onstage together can never be approved for one actor.
2. In an approved lane, each gap covers both the change and any walk to the other side. A change is
   the time to take one costume off, plus the time to put the next on.
3. In an approved lane, a costume that was left in the wrong wing is brought over in time. A helper
   delivers it, or else the actor fetches it and then changes alone.
4. A helper is never counted on for two jobs at once, and has time to walk from each to the next.

## Your first play
Build the program, and give it a folder for the play. A terminal of 80 by 24 is enough.

    stet release
    out/main my-play

In this example, Ann plays the Queen, then the Maid, and then the Queen again. Each costume takes 40
seconds to put on or take off, or 10 with help. `L` and `R` are the sides of the stage. Type what's
on the left, where ⏎ is Enter.

| Keys | What they do |
|-|-|
| Ctrl-U `Upstairs` ⏎ Ctrl-U `0:20` ⏎ | Set the title, and the time to cross backstage. |
| `n` `Queen` ⏎ `40` ⏎ `10` ⏎ `40` ⏎ `10` ⏎ | Add the Queen, with her costume's times. |
| `0:00 L` ⏎ `1:00 L` ⏎ | Give her an entrance and an exit. |
| `a` `5:30 R` ⏎ `10:00 L` ⏎ | Give her another. |
| `n` `Maid` ⏎ `40` ⏎ `10` ⏎ `40` ⏎ `10` ⏎ | Add the Maid. |
| `3:00 L` ⏎ `5:00 R` ⏎ | Give her an entrance and an exit. |
| `2` `n` `Ann` ⏎ | Go to the lanes, and add Ann. |
| Up ⏎ Down ⏎ | Pick up the Maid, and put her in Ann's lane. |
| Up ⏎ Down ⏎ | Do the same with the Queen. Ann now needs help with a change and a costume. |
| `3` `h` `Pat` ⏎ `b` | Go to the changes, add Pat as a helper, and book Pat for both jobs. |
| `2` `a` | Go back to the lanes, and approve Ann's. |
| `p` `q` | Save the plots, and quit. |

my-play/plots/ now has actor-ann.txt, helper-pat.txt and wardrobe.txt. This is part of Ann's plot:

        3:00  ENTER left as Maid
        5:00  EXIT right
              Pat delivers Queen's costume: left wing at 3:00, right wing at 3:20
        5:00  Change Maid to Queen, right wing, with Pat (0:20)
              0:10 to spare

        5:30  ENTER right as Queen
       10:00  EXIT left

There's also a Hamlet with nine actors for twenty-six roles, and a few problems to solve.

    cp -r examples/hamlet my-hamlet
    out/main my-hamlet

## The screens
| Screen | What you do there |
|-|-|
| `1` Roles | `n` adds a role, and `a` adds an entrance and an exit to it. `e` edits, and `x` removes. |
| `2` Lanes | `n` adds an actor. The arrows choose a role, and Enter picks it up. Every lane then says how it would fare there, and Enter puts it down. `a` approves a lane. `+` and `-` zoom. |
| `3` Changes | Every change, crossing and costume to bring is listed with its sums. `h` adds a helper, Enter chooses one for a change or a delivery, and `b` books them wherever one is needed and free. |
| `4` Plots | You can read each plot, and rename or remove people. |

On any screen, `p` saves the plots, `t` sets the title and the crossing, `u` undoes, `?` lists the
keys and `q` quits. `b` never swaps a booking to another helper or takes one away, so booking by
hand can sometimes cover more.

After an edit, a booking that no longer fits is moved if its helper has room, and is otherwise
dropped. A lane loses its approval if it stops working, or if its actor or one of its roles is
edited. A notice at the foot of the screen says what moved, and what was lost. A play is checked in
the same way when it's opened.

## When a scene runs long or short
Press `s`, and give a time in the play, such as `12:00`, and an amount: `1:30` or `+1:30` for later,
or `-1:30` for earlier. Every entrance and exit from that time on moves by that amount, and so does
each booking that starts from then on. A lane stays approved if it still works.

A shift is refused if it would put a cue before 0:00 or at 100 hours or later, carry a cue past one
that stays, or put an exit at the same second as its entrance. The form names the cue in the way.

## Your files
**The play.** Each edit is saved at once in the folder's play.json. If that fails, the screen says
NOT SAVED, and saving is tried again. If it still fails when the program ends, by `q`, Ctrl-C, a
closed terminal, SIGHUP, SIGINT, SIGQUIT or SIGTERM, the play is written to play-unsaved.json, with
a number if that name is taken. The message on quitting names that file, and so does each opening.
Rename it to play.json to carry on from it. If it can't be written either, the play is printed.

An edit that has reached play.json counts as saved, whatever something else does to that file
afterward. If you then quit with no further edit, you aren't told, and no other file is written.

**The plots.** They change only when you press `p`, and quitting tells you if they're out of date. A
plot's last line gives its edition and its file name. `p` replaces a plot whose edition line names
that very file, notes and all, so keep your notes in a copy under another name.

`p` moves two kinds of file, unchanged, to plots/old/: a plot that's nobody's now, and a file that
has the name of somebody's plot but no edition line that can be read. A name that's taken there gets
a number. The notice counts the files that were moved, and names any that couldn't be.

## What's proved
Stet's compiler proves these statements for every play, as the program holds it in memory. That the
screens, the plots and play.json show that play rightly is only tested. src/rules.stet leads to the
exact wording.
- The first two main rules hold.
- The third and fourth hold too, and each booking is for a real job, at a time and in a wing that
  suit it. These rest on a check as the program runs: the search for a helper's timetable isn't
  proved, so each booking that it proposes is checked, and a bad one would be a panic.
- Working out the bookings and approvals after an edit, a shift or opening a play changes nothing
  else that you entered. It gives no job a new helper and approves no lane, and it withdraws an
  approval only if the lane has stopped working or been edited.
- A booking that still fits keeps its helper, and keeps its time if all of that helper's bookings
  fit. The one exception is a change whose approved actor is left to fetch the costume instead.
- Choosing a helper for a job books that helper or changes nothing, and takes no helper from another
  job.
- A shift moves every cue from its time on, and no other, in one step to undo. It's refused just
  when this page says, and then changes nothing. That each role's cues stay in order is checked as
  the program runs.
- Except in saving a file, the program never removes one or renames one over another.

Less is proved of a lane whose actor comes on, or goes off, in two roles at the same second. It can
never be approved. The wings of its bookings and the starts of its deliveries aren't proved right,
and not all of its bookings are proved to be kept, or to leave their helpers' others where they are.

## What's only tested
These are tried on thousands of small random plays:
- A helper is called busy, or loses a booking, only if no order of their jobs would do or an
  approval is at stake. The search can miss an order if more than eleven jobs crowd together.
- The right bookings are moved or dropped, and the check on the search never fails.
- Each lane shows all of its problems, and the notice tells all that was moved or lost.
- Each plot can be followed line by line, with its presets in the right wings, and they all agree.

Examples and random keys test the forms, the screens, the keys with Alt and what `b` books. The
files are tested on a simulated machine, through full disks, power cuts, outside changes and each
way of leaving. That includes which files `p` saves over, and the warning of out-of-date plots.

To run the proofs and the tests, use `stet prove` and `stet test --scripts`.
