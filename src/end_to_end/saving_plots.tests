// What `p` does to plots/, and to the files that people have left there.
import json
import server/scenarios { read_file_bytes, remove_file, set_disk_fault, write_file }
import ../director { down, notice_on }
import ./machine { in_silence, leave, press, shows, with_a_warning }
import ../main { opened, plot, with_queen, with_sample, with_saved }
import ../samples { pat_crosses }

fn anns_plot() -> Text { plot("actor-ann") else panic("it was saved") }

test "p saves a plot for everyone, and the screen knows whether they're current" with scenarios {
  with_sample(() => {
    first = opened()
    expect press(first, "3b2{down}ap").contains("Saved 5 plots in plots/. 1 lane isn't approved.")
    expect plot("actor-ann")?.contains("APPROVED") == true
    expect plot("actor-bob")?.contains("DRAFT") == true
    expect plot("helper-pat")?.contains("APPROVED\n\n    1:40  DRESS Ann") == true
    expect plot("wardrobe")?.contains("DRAFT") == true
    expect plot("helper-sam")?.contains("No changes.") == true
    expect leave(first).code == 0

    second = opened()
    expect shows(second, "plots saved")
    expect press(second, "x1").contains("p saves plots")
    expect press(second, "u1").contains("plots saved")
  })
}

test "plots that can't be saved aren't called saved" with scenarios {
  with_sample(() => {
    process = opened()
    set_disk_fault(:full)
    expect press(process, "p").contains("The plots weren't all saved")
    expect press(process, "1").contains("p saves plots")
  })
}

test "each plot says to keep notes in a copy, and a copy keeps them" with scenarios {
  with_saved(json.encode(pat_crosses(180)), () => {
    process = opened()
    expect press(process, "p").contains("Saved 4 plots")
    for name in ["actor-ann", "actor-bob", "helper-pat", "wardrobe"] {
      expect plot(name)?.contains("""
        Saving the plots replaces this file. Keep notes in a copy under another name.
        Doubling the Parts, edition
        """)
        == true
    }

    notes = (plot("actor-ann") else panic("it was saved")) + "Mind the step\n"
    write_file("show/plots/actor-ann-notes.txt", notes)
    process.type_text("p")
    expect leave(process) == in_silence and plot("actor-ann-notes") == notes
  })
}

test "a copy isn't saved over when somebody's plot comes to need its name" with scenarios {
  with_sample(() => {
    process = opened()
    expect press(process, "p").contains("Saved 5 plots")
    notes = "Mind the step\n" + (plot("actor-ann") else panic("it was saved"))
    write_file("show/plots/actor-anna.txt", notes)

    expect press(process, "4ea\r").contains("Backstage plot for Anna")
    expect press(process, "p")
      .contains("The plots weren't all saved: actor-anna.txt is a copy of another plot")
    expect plot("actor-anna") == notes
    expect leave(process) == with_a_warning

    remove_file("show/plots/actor-anna.txt")
    expect press(opened(), "p").contains("Saved 5 plots")
  })
}

test "the plot of someone who has left is moved, and other files aren't" with scenarios {
  with_sample(() => {
    process = opened()
    expect press(process, "p").contains("Saved 5 plots")
    write_file("show/plots/actor-ann copy.txt", plot("actor-ann") else panic("it was saved"))
    write_file("show/plots/actor-notes.txt", "Bring safety pins.")

    expect press(process, "4xp")
      .contains("Saved 4 plots in plots/. 1 lane isn't approved. 2 roles aren't cast.")
    expect plot("actor-ann") is none
    expect plot("actor-ann copy") is not none and plot("actor-notes") is not none
  })
}

test "a note in a plot is saved over, and a plot under an old name goes to plots/old/"
    with scenarios {
  with_queen(() => {
    process = opened("Queen")
    expect press(process, "p").contains("Saved 3 plots")
    original = anns_plot()
    write_file("show/plots/actor-ann.txt", original.replace("Start as", "Mind the step\nStart as"))
    expect not notice_on(press(process, "p")).contains("plots/old/")
    expect anns_plot() == original and plot("old/actor-ann") is none

    expect notice_on(press(process, "4ea\rp")).contains("Moved 1 file to plots/old/.")
    expect plot("old/actor-ann") == original and plot("actor-ann") is none
  })
}

test "a copy whose edition line has come to name it goes to plots/old/" with scenarios {
  with_queen(() => {
    process = opened("Queen")
    expect press(process, "p").contains("Saved 3 plots")
    understudys = anns_plot().replace("Ann", "Di").replace("ann", "di")
    for note in ["Mind the step\n", "Bring pins\n"] {
      write_file("show/plots/actor-di.txt", understudys + note)
      notice = notice_on(press(process, "p"))
      expect plot("old/actor-di") == understudys + "Mind the step\n" and plot("actor-di") is none
      expect notice.contains("Moved 1 file to plots/old/.")
    }

    expect plot("old/actor-di-2") == understudys + "Bring pins\n"
    expect leave(process) == in_silence
  })
}

test "a plot that can't be moved stays, and is still out of date" with scenarios {
  with_queen(() => {
    process = opened("Queen")
    expect press(process, "p").contains("Saved 3 plots")
    original = anns_plot()
    write_file("show/plots/old", "Not a folder")

    notice = notice_on(press(process, "4ea\rp"))
    expect anns_plot() == original and plot("actor-anna") is not none
    expect notice.contains("actor-ann.txt couldn't be moved to plots/old/")
    expect notice_on(press(process, "1")).contains("p saves plots")
      and leave(process) == with_a_warning
  })
}

test "the notice counts the plots that were moved, or names those that couldn't be" with scenarios {
  (is_blocked, ending) = each(
    (false, "Moved 2 files to plots/old/."),
    (true, "actor-ann.txt, helper-pat.txt couldn't be moved to plots/old/: it isn't a folder."),
  )

  with_queen(() => {
    process = opened("Queen")
    expect press(process, "p").contains("Saved 3 plots")
    if is_blocked { write_file("show/plots/old", "Not a folder") }
    expect notice_on(press(process, "4ea\r{down}esy\rp"))
      == "Saved 3 plots in plots/. 1 lane isn't approved. {ending}"
    for name in ["actor-ann", "helper-pat"] {
      expect (plot(name) is not none) == is_blocked and (plot("old/{name}") is none) == is_blocked
    }
  })
}

test "the notice tells both of a copy that's in the way and of what was moved" with scenarios {
  with_queen(() => {
    process = opened("Queen")
    expect press(process, "p").contains("Saved 3 plots")
    (anns, pats) = (anns_plot(), plot("helper-pat"))
    write_file("show/plots/actor-di.txt", anns)
    expect notice_on(press(process, "4{down}xnDi\rp"))
      == "The plots weren't all saved: actor-di.txt is a copy of another plot. "
        + "Rename it, and press p again. Moved 1 file to plots/old/."
    expect plot("actor-di") == anns and plot("old/helper-pat") == pats
    expect plot("helper-pat") is none
  })
}

test "a file with no edition line goes to plots/old/ when somebody's plot needs its name"
    with scenarios {
  is_utf16 = each(false, true)
  with_queen(() => {
    process = opened("Queen")
    expect press(process, "p").contains("Saved 3 plots")
    noted = (anns_plot().cut_text("Saving the plots").0) + "Mind the step\n"
    notes = if is_utf16 {
      samples.utf16(anns_plot() + "Mind the step\n")
    } else {
      noted.into_bytes()
    }

    write_file("show/plots/actor-di.txt", notes)

    notice = notice_on(press(process, "4nDi\rp"))
    expect read_file_bytes("show/plots/old/actor-di.txt") == notes
    expect plot("actor-di")?.contains("Backstage plot for Di") == true
    expect notice.contains("Saved 4 plots") and notice.contains("Moved 1 file to plots/old/.")
    expect leave(process) == in_silence
  })
}

test "a file with no edition line that can't be moved isn't saved over" with scenarios {
  with_queen(() => {
    process = opened("Queen")
    write_file("show/plots/actor-ann.txt", "Mind the step\n")
    write_file("show/plots/old", "Not a folder")

    notice = notice_on(press(process, "p"))
    expect plot("actor-ann") == "Mind the step\n" and plot("wardrobe") is not none
    expect notice.starts_with(
      "The plots weren't all saved: actor-ann.txt has no edition line. Rename"
    )
    expect notice.contains("actor-ann.txt couldn't be moved to plots/old/")
    expect leave(process) == with_a_warning
  })
}

test "a folder with a plot's name stays, and quitting says that the plots may be out of date"
    with scenarios {
  with_queen(() => {
    process = opened("Queen")
    expect press(process, "p").contains("Saved 3 plots")
    remove_file("show/plots/actor-ann.txt")
    write_file("show/plots/actor-ann.txt/notes.txt", "Mind the step\n")

    expect notice_on(press(process, "p"))
      == `The plots weren't all saved: "show/plots/actor-ann.txt": it's a folder.`
    expect plot("actor-ann.txt/notes") is not none and plot("old/actor-ann.txt/notes") is none

    exit = leave(process)
    expect exit.code == 0 and exit.lines.size == 1
    expect exit.lines[0].starts_with("doubling: the saved plots may be out of date")
  })
}
