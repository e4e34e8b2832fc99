// The state of the interface, and what the director can do to it. There are no ports here.
part casting, dressing, shifting

import ./bookings
import ./chores { Chore }
import ./edits { Item }
import ./forms { Form, Subject }
import ./plan { Plan }
import ./play { ChoreId, Help, Play }
import ./plots { Sheet }
import ./rules
import ./shift { Shift }
import ./timeline { Zoom }
import ./wording

pub table Screen | key: Char | title: Str {
  roles          | '1'       | "Roles"
  lanes          | '2'       | "Lanes"
  changes        | '3'       | "Changes"
  plots          | '4'       | "Plots"
}

pub data App {
  plan: Frozen<Plan>,
  sheets: Frozen<List<Sheet>>,
  past: List<Frozen<Plan>> = [],
  undone: List<Frozen<Plan>> = [],
  // This goes up whenever the plan changes.
  revision: Int = 0,
  save_error: Text? = none,
  // The sheets that are known to be in the folder.
  saved_sheets: Frozen<List<Sheet>>? = none,
  wants_plots_saved: Bool = false,
  screen: Screen = :roles,
  role: Size = 0,
  appearance: Size = 0,
  lane: Size = 0,
  carry: Carry? = none,
  zoom: Zoom = Zoom {},
  chore: Size = 0,
  shows_only_problems: Bool = false,
  choice: Choice? = none,
  person: Size = 0,
  shows_help: Bool = false,
  form: Form? = none,
  // What the last key did, if the screen doesn't make that plain.
  notice: Text = "",
  // The bookings that the last key moved. The notice goes on to name their actors.
  moved: List<ChoreId> = [],
}

pub fn App.new(take plan: Plan) -> App {
  App { sheets: Frozen.of(plots.sheets(plan)), plan: Frozen.of(plan) }
}

// Carries on with a saved play, or asks about a new one. Nothing in a file is taken on trust, since
// it may have been edited.
pub fn App.resume(saved: Play?) -> App {
  var app = App.new(Plan.new(saved else Play {}))
  if saved is some(play) {
    (app.notice, app.moved) = (losses(play, app.play()), bookings.moved(play, app.play()))
  } else {
    app.open(:details)
  }

  app
}

pub fn App.play(self) -> read Play { @plan.play }

// Every edit but a shift ends here. If the draft is refused, this fails and nothing changes.
fn App.commit(edit self, take draft: Play) {
  claim if succeeds { rules.same_entries(old draft, @plan.play) }
  claim if succeeds { rules.adds_no_booking(old draft, @plan.play) }
  claim if succeeds { rules.keeps_what_fits(old draft, @plan.play) }
  claim if succeeds {
    rules.edited_lanes_keep_what_fits((old self).plan.play, old draft, @plan.play)
  }

  claim if fails { identical(self, old self) }

  // No edit gets past the rule that a lane which has changed is approved again.
  claim if succeeds {
    every index, actor in @plan.play.actors {
      actor.is_approved
        == ((old draft).actors[index].is_approved
          and rules.same_lane((old self).plan.play, old draft, actor.name)
          and rules.works(@plan.play, actor.name))
    }
  }

  revised = @plan.value.revised(draft)
  if revised.play == @play() { return }

  @advance(revised)
  @moved = bookings.moved(draft, @play())
}

// Goes on to this plan, in a step that can be undone. The notice says what it has cost.
fn App.advance(edit self, take plan: Plan) {
  @notice = losses(@play(), plan.play)
  @past.push(@plan)
  @undone.clear()
  @adopt(Frozen.of(plan))
}

// Makes an edit in which nothing is typed, so that it can't be refused.
fn App.change(edit self, make: fn(edit Play)) {
  var draft = copy @play()
  make(edit draft)
  @commit(draft) catch e { panic("an edit was refused: {e.message}") }
}

// Says which approvals and how many bookings have gone, or nothing if none has.
fn losses(before: Play, after: Play) -> Text {
  withdrawn = before.actors.filter(was => {
    was.is_approved and not after.actors.any(now => now.name == was.name and now.is_approved)
  })

  dropped = bookings.count(before) - bookings.count(after)

  var parts = List<Text>()
  if not withdrawn.is_empty() {
    parts.push("No longer approved: {withdrawn.map(actor => actor.name).join(", ")}.")
  }

  if dropped > 0 {
    parts.push("Dropped {dropped.with_noun("booking", "bookings")}.")
  }

  parts.join(" ")
}

fn App.adopt(edit self, take plan: Frozen<Plan>) {
  shows_wardrobe = @person == @company_size()
  @plan = plan
  @sheets = Frozen.of(plots.sheets(@plan.value))
  @revision += 1
  @moved.clear()
  @role = within(@role, @play().roles.size)
  @lane = within(@lane, @play().actors.size + 1)
  @person = if shows_wardrobe { @company_size() } else { within(@person, @company_size()) }
}

// The wardrobe's sheet comes after this many people's.
pub fn App.company_size(self) -> Size { @play().actors.size + @play().helpers.size }

// Keeps a selection on a list that may have shrunk.
fn within(selected: Size, count: Size) -> Size { max(min(selected, count - 1), 0) }

pub fn App.undo(edit self) {
  claim if (old self).past.last() is some(earlier) { identical(@plan, earlier) }

  earlier = @past.pop() else return @say("There's nothing to undo.")
  @undone.push(@plan)
  @adopt(earlier)
  @say("Undone.")
}

pub fn App.redo(edit self) {
  later = @undone.pop() else return @say("There's nothing to redo.")
  @past.push(@plan)
  @adopt(later)
  @say("Redone.")
}

pub fn App.say(edit self, notice: Str) { @notice = notice }

pub fn App.has_saved_plots(self) -> Bool {
  @saved_sheets is some(saved) and saved.value == @sheets.value
}

pub fn App.note_plots_saved(edit self) {
  @say("Saved {@sheets.value.size.with_noun("plot", "plots")} in plots/.")

  unapproved = @play().actors.count(actor => not actor.is_approved)
  uncast = @play().roles.count(role => role.actor is none)
  if unapproved > 0 {
    @notice += " {unapproved.with_noun("lane isn't", "lanes aren't")} approved."
  }

  if uncast > 0 {
    @notice += " {uncast.with_noun("role isn't", "roles aren't")} cast."
  }
}

pub fn App.open(edit self, subject: Subject) { @form = Form.new(@play(), subject) }

// A form that's refused stays open, to be corrected.
pub fn App.submit(edit self) {
  form = @form.take() else return
  item = @apply(form) catch refusal {
    @form = Form { ..form, error: refusal.message }
    return
  }

  if item is some(made) { @select(made) }
  if form.subject is :new_role { @open(:new_appearance(@role)) }
}

fn App.select(edit self, item: Item) {
  match item {
    :role(index) => @role = index
    :appearance(place) => @appearance = place.number
    :actor(index) => (@lane, @person) = (index + 1, index)
    :helper(index) => @person = @play().actors.size + index
  }
}

fn App.apply(edit self, form: Form) -> Item? {
  if form.subject is :shift {
    @shift(form.shift())
    return none
  }

  var draft = copy @play()
  item = form.apply(edit draft)
  @commit(draft)
  item
}

pub fn App.remove(edit self, item: Item) {
  name = edits.describe(@play(), item)
  @change((edit draft) => edits.remove(edit draft, item))
  @say("Removed {name} (u undoes). {@notice}")
}
