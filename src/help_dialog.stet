// The list of every key.
import extra/term_ui as ui
import extra/tui { Style }

const keys: List<(Str, Str)> = [
  ("Anywhere", "1 2 3 4 go to a screen, t edits the title and the crossing,"),
  ("", "s shifts every cue from some time on, later or earlier,"),
  ("", "p saves the plots, u undoes, U redoes and q quits."),
  ("", "Every edit is saved as it's made."),
  ("1 Roles", "n adds a role, and a adds an entrance and exit to it."),
  ("", "Left and Right choose a list, where e edits and x removes."),
  ("2 Lanes", "Up and Down choose a lane, and Left and Right a role in it."),
  ("", "Enter picks the role up, and puts it down in another lane."),
  ("", "a approves the lane, or takes that back. n adds an actor."),
  ("", "+ and - zoom, and [ and ] move along the play."),
  ("3 Changes", "Enter chooses a helper, and b books all that are needed."),
  ("", "f shows only the problems. h adds a helper."),
  ("4 Plots", "n adds an actor and h a helper, e renames and x removes."),
  ("", "Space scrolls the plot, and b scrolls back."),
  ("In a form", "Up and Down choose a line, and Ctrl-U clears it."),
]

pub fn show(edit is_open: Bool) {
  if not is_open { return }

  ui.dialog("help", "Keys (Esc closes)", width: :fixed(76), () => {
    for (place, text) in keys {
      ui.row(() => {
        ui.label(place, style: Style { bold: true }, width: :fixed(11))
        ui.text(text, width: :fill)
      })
    }

    if ui.is_pressed(:escape) or ui.is_pressed(:char('?')) or ui.is_pressed(:char('q')) {
      is_open = false
    }
  })
}
