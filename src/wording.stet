// How a chore is put into words, on the screen and in the plots.
import ./chores { Chore }
import ./fetches
import ./lanes { Gap }
import ./play { Play }
import ./times { format }

pub fn roles(play: Play, gap: Gap) -> Text {
  (from, to) = (play.roles[gap.from.role].name, play.roles[gap.to.role].name)
  if gap.length() < 0 { return "{from} and {to}" }
  if gap.is_change() { "{from} to {to}" } else { "{to} again" }
}

pub fn costume(play: Play, role: Size) -> Text { "{play.roles[role].name}'s costume" }

pub fn subject(play: Play, chore: Chore) -> Text {
  if chore.kind is :change { roles(play, chore.gap) } else { costume(play, chore.gap.to.role) }
}

pub fn outcome(play: Play, chore: Chore) -> Text {
  if chore.kind is :change { return change_outcome(play, chore) }
  if fetches.made_in(play, chore.gap) is some(fetch) {
    return "fetched at {format(fetch.sets_out)}"
  }

  match chore.verdict(play) {
    :helped => booking(play, chore)
    :needs_helper => "needs a helper"
    else => "{format(-chore.spare_to_deliver(play))} short to deliver"
  }
}

// Says what's wrong with a chore that has a problem.
pub fn problem(play: Play, chore: Chore) -> Text {
  is_sentence = chore.kind is :delivery and chore.verdict(play) is :needs_helper
  "{subject(play, chore)}{if is_sentence { "" } else { "," }} {outcome(play, chore)}"
}

fn booking(play: Play, chore: Chore) -> Text {
  "with {chore.help(play).helper} at {format(chore.help(play).start)}"
}

fn change_outcome(play: Play, chore: Chore) -> Text {
  gap = chore.gap
  match gap.verdict(play) {
    :fits if fetches.made_in(play, gap) is some(fetch) => "{format(fetch.spare)} to spare"
    :fits if gap.stray_since is not none and play.at(gap.to).delivery is none =>
      "{format(gap.spare_alone())} to spare if delivered"
    :fits => "{format(gap.spare_alone())} to spare"
    :helped => booking(play, chore)
    :needs_helper => "{format(-gap.spare_alone())} short, needs a helper"
    :too_short if gap.helped < gap.alone => "{format(-gap.spare_helped())} short even with help"
    :too_short => "{format(-gap.spare_alone())} short"
    :meets => "onstage together for {format(gap.ends(play) - gap.begins())}"
  }
}
