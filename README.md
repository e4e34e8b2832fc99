# Doubling the Parts
A full-screen terminal program for giving a play's many roles to a few actors. You enter each role's
entrances and exits, and move the roles into actors' lanes. It shows who would meet themselves
onstage, who has too little time to change and where a helper would make a change possible, and it
saves a backstage plot for every actor and helper.

               ╷0:00             ╷5:00             ╷10:00
    Walt       ········Ghost     ???????Claudius         ············ 1 problem
    Bea        ·························Gertrude         ············ ready
    Cleo       Barnardo             ????Voltema··················Barn 2 problems
               + helped   ? needs helper   ! too short   X meets self

## Running it
Build it with `stet release`, and give it a folder for the play. A terminal of 80 by 24 is enough.

    out/main my-play

Or start from the example, which has nine actors for twenty-six roles, and a few problems to solve.

    cp -r examples/hamlet my-hamlet
    out/main my-hamlet

| Screen | What you do there |
|-|-|
| `1` Roles | `n` adds a role, with how long its costume takes to put on and take off, alone and helped. `a` adds an entrance and an exit, such as `12:30 L` and `14:05 R`. `e` edits, and `x` removes. |
| `2` Lanes | `n` adds an actor. The arrows choose a role, and Enter picks it up. Every lane then says how it would fare there, and Enter puts it down. `a` approves a lane. `+` and `-` zoom. |
| `3` Changes | Every change and crossing is listed with its sums. `h` adds a helper, Enter chooses one for a change, and `b` books them wherever one is needed and free. |
| `4` Plots | Read each person's plot, and rename or remove people. |

On any screen, `p` saves the plots as text files in the folder's plots/, `t` sets the title and the
time to cross backstage, `u` undoes, `?` lists the keys and `q` quits. Each edit is saved at once in
the folder's play.json.

## What's proved
The screen, the saved play and the plots all come from a plan, and for every plan:
- Two roles that are onstage together are never approved for one actor.
- In an approved lane, each gap covers the change and any walk to the other side. If it relies on a
  helper, one is booked for the whole change, in a wing that the actor can reach and leave in time.
- A helper is never booked for two changes at once, and has time to walk from each to the next.

It's also proved that the check on a lane asks for no more than those first two rules.
src/rules.stet has the exact wording, and src/plan.stet has the claims.

## What's only tested or checked
- The search for a helper's timetable isn't proved. Each booking that it proposes is checked against
  the helper's others as it's made. That it finds a timetable when there is one is tested against
  trying every second, on small cases.
- That the problems on the screen match what can be approved is tested against a model that walks an
  actor through the play a second at a time.
- These are only tested too: that the plan has just what you typed, that editing a lane withdraws its
  approval, the screens and keys, the words and times in the plots, and saving, including through a
  full disk or a power cut.
