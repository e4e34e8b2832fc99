// What a shift leaves in the play's folder.
import json
import server/scenarios { start_command }
import ../director { down }
import ./machine { leave, press, shows, with_a_warning }
import ../main { saved, with_saved }
import ../samples { queen_and_maid, second_scene }
import ../times

test "a shift that's undone and redone is there when the play is next opened" with scenarios {
  with_saved(json.encode(queen_and_maid((330, :right))), () => {
    process = start_command("show", has_terminal: true)
    expect press(process, "3b2{down}a").contains("Approved Ann's lane.")
    before = saved()
    expect press(process, "s4:00\r1:30\r").contains("3 cues and 1 booking moved 1:30 later.")
    expect press(process, "u").contains("Undone.")
    expect saved() == before
    expect press(process, "U").contains("Redone.")
    expect leave(process).code == 0

    again = start_command("show", has_terminal: true)
    expect shows(again, "11:30 L") and shows(again, "1/1 approved")
    expect second_scene(saved(), "Queen").help?.start == 390
  })
}

test "a long scene in the example keeps its approvals, and puts its plots out of date"
    with scenarios {
  with_saved(samples.hamlet_json.utf8_lossy(), () => {
    process = start_command("show", has_terminal: true)
    expect press(process, "3b2" + "{down}a".repeat(9) + "p").contains("1 lane isn't approved.")
    before = saved()
    expect press(process, "s12:00\r2:00\r").contains("155 cues and 2 bookings moved 2:00 later.")
    expect leave(process) == with_a_warning

    after = saved()
    expect after.actors == before.actors and after.actors.count(actor => actor.is_approved) == 8
    jobs = after.booked().filter_map(id => {
      (help, role) = (try after.booking(id), after.roles[id.place.role])
      who = if id.kind is :change { try role.actor } else { role.name }
      (help.start, "{times.format(help.start)} {help.helper} {id.kind.name} {who}")
    })

    expect jobs.sorted().map(job => job.1) == [
      "5:10 Pat change Walt",
      "6:00 Pat change Cleo",
      "6:30 Pat change Otto",
      "1:05:45 Pat delivery Guildenstern",
      "1:07:00 Pat change Otto",
    ]
  })
}
