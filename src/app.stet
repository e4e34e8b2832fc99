// The state of the interface, and what the director can do to it. There are no ports here.
part casting, dressing, shifting

import ./bookings
import ./chores { Chore }
import ./edits { Item }
import ./forms { Form, Request, Subject }
import ./notices { Notice }
import ./plan { Plan }
import ./play { ChoreId, Help, Play }
import ./plots { Sheet }
import ./rules
import ./shift { Shift }
import ./timeline { Zoom }
import ./wording

pub table Screen | key: Char | title: Str {
  roles          | '1'       | "Roles"
  lanes          | '2'       | "Lanes"
  changes        | '3'       | "Changes"
  plots          | '4'       | "Plots"
}

pub data App {
  plan: Frozen<Plan>,
  sheets: Frozen<List<Sheet>>,
  past: List<Frozen<Plan>> = [],
  undone: List<Frozen<Plan>> = [],
  // This goes up whenever the plan changes.
  revision: Int = 0,
  save_error: Text? = none,
  // The sheets that are known to be in the folder.
  saved_sheets: Frozen<List<Sheet>>? = none,
  wants_plots_saved: Bool = false,
  screen: Screen = :roles,
  role: Size = 0,
  appearance: Size = 0,
  lane: Size = 0,
  carry: Carry? = none,
  zoom: Zoom = Zoom {},
  chore: Size = 0,
  shows_only_problems: Bool = false,
  choice: Choice? = none,
  person: Size = 0,
  shows_help: Bool = false,
  form: Form? = none,
  notice: Notice = Notice {},
}

pub fn App.new(take plan: Plan) -> App {
  App { sheets: Frozen.of(plots.sheets(plan)), plan: Frozen.of(plan) }
}

// Carries on with a saved play, or asks about a new one. Nothing in a file is taken on trust, since
// it may have been edited.
pub fn App.resume(saved: Play?) -> App {
  var app = App.new(Plan.new(saved else Play {}))
  if saved is some(play) {
    app.notice = notices.of_step(play, app.play(), bookings.moved(play, app.play()))
  } else {
    app.open(:details)
  }

  app
}

pub fn App.play(self) -> read Play { @plan.play }

// Every edit but a shift ends here. If the draft is refused, this fails and nothing changes.
fn App.commit(edit self, draft: Play) {
  claim if succeeds { rules.same_entries(draft, @plan.play) }
  claim if succeeds { rules.adds_no_booking(draft, @plan.play) }
  claim if succeeds { rules.keeps_what_fits(draft, @plan.play) }
  claim if succeeds {
    rules.edited_lanes_keep_what_fits((old self).plan.play, draft, @plan.play)
  }

  claim if fails { identical(self, old self) }

  // No edit gets past the rule that a lane which has changed is approved again.
  claim if succeeds {
    every index, actor in @plan.play.actors {
      actor.is_approved
        == (draft.actors[index].is_approved
          and rules.same_lane((old self).plan.play, draft, actor.name)
          and rules.works(@plan.play, actor.name))
    }
  }

  revised = @plan.value.revised(draft)
  if revised.play != @play() { @advance(revised) }
}

// Commits an edit, and returns what it cost and moved. An edit can renumber the entrances, so the
// moves are found by comparing with the draft.
fn App.revise(edit self, draft: Play) -> Notice {
  before = copy @plan
  @commit(draft)
  notices.of_step(before.play, @play(), bookings.moved(draft, @play()))
}

// The same, for an edit in which nothing is typed, so that it can't be refused.
fn App.change(edit self, make: fn(edit Play)) -> Notice {
  var draft = copy @play()
  make(edit draft)
  @revise(draft) catch e { panic("an edit was refused: {e.message}") }
}

// Goes on to this plan, in a step that can be undone.
fn App.advance(edit self, take plan: Plan) {
  @past.push(@plan)
  @undone.clear()
  @adopt(Frozen.of(plan))
}

fn App.adopt(edit self, take plan: Frozen<Plan>) {
  shows_wardrobe = @person == @company_size()
  @plan = plan
  @sheets = Frozen.of(plots.sheets(@plan.value))
  @revision += 1
  @role = within(@role, @play().roles.size)
  @lane = within(@lane, @play().actors.size + 1)
  @person = if shows_wardrobe { @company_size() } else { within(@person, @company_size()) }
}

// The wardrobe's sheet comes after this many people's.
pub fn App.company_size(self) -> Size { @play().actors.size + @play().helpers.size }

// Keeps a selection on a list that may have shrunk.
fn within(selected: Size, count: Size) -> Size { max(min(selected, count - 1), 0) }

pub fn App.undo(edit self) {
  claim if (old self).past.last() is some(earlier) { identical(@plan, earlier) }

  earlier = @past.pop() else return @say("There's nothing to undo.")
  @undone.push(@plan)
  @adopt(earlier)
  @say("Undone.")
}

pub fn App.redo(edit self) {
  later = @undone.pop() else return @say("There's nothing to redo.")
  @past.push(@plan)
  @adopt(later)
  @say("Redone.")
}

pub fn App.say(edit self, sentence: Str) { @notice = Notice { sentences: [sentence] } }

pub fn App.has_saved_plots(self) -> Bool {
  @saved_sheets is some(saved) and saved.value == @sheets.value
}

pub fn App.open(edit self, subject: Subject) { @form = Form.new(@play(), subject) }

// A form that's refused stays open, to be corrected.
pub fn App.submit(edit self) {
  form = @form.take() else return
  @notice = @grant(form.request(@play())) catch refusal {
    @form = Form { ..form, error: refusal.message }
    return
  }

  if form.subject is :new_role { @open(:new_appearance(@role)) }
}

fn App.grant(edit self, request: Request) -> Notice {
  match request {
    :shift(shift) => @shift(shift)
    :revision(draft, item) => {
      notice = @revise(draft)
      if item is some(made) { @select(made) }
      notice
    }
  }
}

fn App.select(edit self, item: Item) {
  match item {
    :role(index) => @role = index
    :appearance(place) => @appearance = place.number
    :actor(index) => (@lane, @person) = (index + 1, index)
    :helper(index) => @person = @play().actors.size + index
  }
}

pub fn App.remove(edit self, item: Item) {
  name = edits.describe(@play(), item)
  costs = @change((edit draft) => edits.remove(edit draft, item))
  @notice = costs.led_by("Removed {name} (u undoes).")
}
