import ./director { Director, notice_on }
import ./drawn
import ./play { Kind, Place, Role }
import ./samples { Few }
import ./times { format }

// An edit of each kind. A `Few` picks one of the play's items, or is a number of seconds.
type Edit =
  | remove_role(Few)
  | remove_appearance(Few)
  | remove_actor
  | remove_helper
  | rename_actor
  | rename_helper
  | move(role: Few, lane: Few)
  | set_crossing(Few)
  | set_costume(role: Few, Few)
  | delay_exit(appearance: Few, Few)

fn App.fill_in(edit self, subject: Subject, field: Size, text: Str) {
  @open(subject)
  if edit @form is some(form) { form.fields[field].text = text }
  @submit()
}

fn App.make(edit self, change: Edit) {
  (roles, places) = (@play().roles.size, @play().places())
  match change {
    :remove_role(role) => @remove(:role(role % roles))
    :remove_appearance(number) => @remove(:appearance(places[number % places.size]))
    :remove_actor => @remove(:actor(0))
    :remove_helper => @remove(:helper(0))
    :rename_actor => @fill_in(:item(:actor(0)), 0, "Zed")
    :rename_helper => @fill_in(:item(:helper(0)), 0, "Zed")
    :move(role, lane) => {
      @pick_up(role % roles)
      @lane = lane % (@play().actors.size + 1)
      @put_down()
    }
    :set_crossing(seconds) => @fill_in(:details, 1, "{seconds}")
    :set_costume(role, seconds) => @fill_in(:item(:role(role % roles)), 1, "{seconds}")
    :delay_exit(number, seconds) => {
      place: Place = places[number % places.size]
      exit = @play().at(place).exit
      @fill_in(:item(:appearance(place)), 1, "{format(exit.time + seconds)} {exit.side.letter()}")
    }
  }
}

fn booking_count(play: Play) -> Int { helpers_of(play.roles).count(helper => helper is not none) }

test "whatever an edit costs is said, and undo brings it back" (seed: u64, change: Edit) {
  for plan in drawn.plans(seed, 3) {
    var app = App.new(plan)
    app.make(change)
    (before, after) = (plan.play, copy app.play())
    said = app.notice.sentences.join(" ")

    for actor in before.actors {
      is_kept = after.actors.any(now => now.name == actor.name and now.is_approved)
      named = (said.cut_text("No longer approved:").1 else "").contains(actor.name)
      expect named == (actor.is_approved and not is_kept)
    }

    expect after.actors.all(actor => not actor.is_approved or before.actors.has(actor))

    dropped = booking_count(before) - booking_count(after)
    expect dropped >= 0 and said.contains("Dropped") == (dropped > 0)
    if dropped > 0 { expect said.contains("Dropped {dropped} booking") }
    if change is :rename_actor | :rename_helper { expect dropped == 0 }
    if change is :rename_helper { expect after.actors == before.actors }

    app.undo()
    expect app.play() == before
  }
}

test "an edit to a role takes no helper or approval from another lane" (seed: u64, change: Edit) {
  if change is :remove_helper | :rename_helper | :set_crossing(_) { return }

  for plan in drawn.plans(seed, 3) {
    var app = App.new(plan)
    app.make(change)
    for actor in plan.play.actors {
      var before = plan.play.roles.filter(role => role.actor == actor.name)
      var after = app.play().roles.filter(role => role.actor == actor.name)
      (had, has) = (helpers_of(before), helpers_of(after))
      for edit role in before { role.release_helpers() }
      for edit role in after { role.release_helpers() }
      if after == before and not before.is_empty() {
        expect has == had and app.play().actors.has(actor)
      }
    }
  }
}

fn helpers_of(roles: [Role]) -> List<Text?> {
  roles.flat_map(
    role => role.appearances.map(appearance => appearance.help?.helper)
      + role.appearances.map(appearance => appearance.delivery?.helper)
  )
}

// Each way in which the director can come by a new plan, apart from undo and redo.
type Step = edited(Edit) | chose(change: Few, helper: Few) | booked_all | opened(crossing: Few)

// Returns the chore that a helper was chosen for, if one was.
fn App.carry_out(edit self, step: Step) -> ChoreId? {
  match step {
    :edited(change) => @make(change)
    :booked_all => @book_all()
    :opened(crossing) => self = App.resume(Play { ..@play(), crossing })
    :chose(change, helper) => {
      listed = @changes().filter(chore => chore.can_use_help(@play()))
      chore = try listed.get(change % max(listed.size, 1))
      @offer_helpers(chore)
      if edit @choice is some(choice) { choice.selected = helper % (choice.offers.size + 1) }
      @accept_choice()
      return chore.id()
    }
  }

  none
}

// Finds a booking by its role's name and its entrance, since an edit can renumber both.
fn booking_for(play: Play, role: Str, entrance: Int, kind: Kind) -> Help? {
  found = try play.roles.first_where(each => each.name == role)
  scene = try found.appearances.first_where(appearance => appearance.enter.time == entrance)
  if kind is :change { scene.help } else { scene.delivery }
}

test "whatever is done, the screen names just the actors whose changes or deliveries moved" (
  seed: u64,
  step: Step,
) {
  set_time_limit(120s)
  for plan in drawn.plans(seed, 10) {
    var app = App.new(plan)
    chosen = app.carry_out(step)

    var moved = List<Text>()
    for id in plan.play.booked().filter(id => id != chosen) {
      (role, scene) = (plan.play.roles[id.place.role], plan.play.at(id.place))
      was = plan.play.booking(id) else panic("it's booked")
      now = booking_for(app.play(), role.name, scene.enter.time, id.kind) else continue
      if now.start != was.start or now.side != was.side { moved.push(role.actor else "") }
    }

    notice = notice_on(Director.of(app, (160, 24)).press(""))
    told = notice.split_text(".").first_where(sentence => sentence.contains(" moved")) else ""
    for actor in plan.play.actors { expect told.contains(actor.name) == moved.has(actor.name) }
    expect told.is_empty() == moved.is_empty()
  }
}
