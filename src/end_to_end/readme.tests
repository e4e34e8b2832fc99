// The example in README.md, key by key.
import server/scenarios
import ../director { clear, down, notice_on, up }
import ./machine { in_silence, leave, press }
import ../main { opened, plot, with_no_play }

test "the first play goes from an empty folder to its saved plots" with scenarios {
  with_no_play(() => {
    process = opened("Backstage crossing")
    for keys in [
      "{clear}Upstairs\r{clear}0:20\r",
      "nQueen\r40\r10\r40\r10\r",
      "0:00 L\r1:00 L\r",
      "a5:30 R\r10:00 L\r",
      "nMaid\r40\r10\r40\r10\r",
      "3:00 L\r5:00 R\r",
      "2nAnn\r",
    ] {
      _ = press(process, keys)
    }

    expect press(process, "{up}\r{down}\r").contains("Ann: Maid")
    lanes = press(process, "{up}\r{down}\r")
    expect lanes.contains("?    3:00  Queen's costume: needs a helper")
    expect lanes.contains("?    5:00  Maid to Queen: 0:50 short, needs a helper")
    expect notice_on(press(process, "3hPat\rb")) == "Booked 1 change and 1 delivery."
    expect notice_on(press(process, "2a")) == "Approved Ann's lane."
    expect notice_on(press(process, "p")) == "Saved 3 plots in plots/."
    expect leave(process) == in_silence

    expect plot("helper-pat") is not none and plot("wardrobe") is not none
    expect plot("actor-ann")?.contains("""
          3:00  ENTER left as Maid
          5:00  EXIT right
                Pat delivers Queen's costume: left wing at 3:00, right wing at 3:20
          5:00  Change Maid to Queen, right wing, with Pat (0:20)
                0:10 to spare

          5:30  ENTER right as Queen
         10:00  EXIT left
      """)
      == true
  })
}
