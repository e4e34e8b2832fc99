// Choosing a role, carrying it from lane to lane, and approving a lane. Lane 0 holds the roles that
// aren't cast, and each actor's follows.
part of app

// `trials` has the plan that would come of putting the role in each lane.
pub data Carry { role: Size, from: Size, trials: List<Frozen<Plan>> }

pub fn App.actor_in(self, lane: Size) -> Text? {
  if lane == 0 { none } else { @play().actors[lane - 1].name }
}

// Returns the play as it would be with the carried role in this lane, or else as it is.
pub fn App.preview(self, lane: Size) -> read Play {
  if @carry is some(carry) { carry.trials[lane].play } else { @plan.play }
}

// Returns the lane's roles in order of first entrance, with those that have none at the end.
pub fn App.roles_in(self, lane: Size) -> List<Size> {
  (roles, actor) = (@preview(lane).roles, @actor_in(lane))
  List
    .filled_by(roles.size, index => Size(index))
    .filter(index => roles[index].actor == actor)
    .sorted_by(index => roles[index].appearances.first()?.enter.time else Int.max_value())
}

// Returns the selected role if it's in the selected lane, and else that lane's first.
pub fn App.role_in_hand(self) -> Size? {
  roles = @roles_in(@lane)
  if roles.has(@role) { @role } else { roles.first() }
}

pub fn App.step_role(edit self, step: Int) {
  roles = @roles_in(@lane)
  position = roles.find(@role_in_hand() else return) else panic("it's one of the lane's roles")
  @role = roles[(position + step).floor_mod(roles.size)]
  @center_on_role()
}

pub fn App.zoom_in(edit self) {
  if @zoom.level == 0 { @center_on_role() }
  @zoom.closer(@plan.play)
}

fn App.center_on_role(edit self) {
  role = @role_in_hand() else return
  if @plan.play.roles[role].appearances.first() is some(first) { @zoom.center = first.enter.time }
}

pub fn App.pick_up(edit self, role: Size) {
  trials = List.filled_by(@play().actors.size + 1, lane => {
    var draft = copy @play()
    edits.cast(edit draft, role, @actor_in(lane))
    Frozen.of(@plan.value.revised(draft) catch _ { panic("casting can't be refused") })
  })

  @role = role
  @carry = Carry { role, from: @lane, trials }
}

pub fn App.put_down(edit self) {
  carry = @carry.take() else return
  actor = @actor_in(@lane)
  @notice = @change((edit draft) => edits.cast(edit draft, carry.role, actor))
}

pub fn App.put_back(edit self) {
  if @carry.take() is some(carry) { @lane = carry.from }
}

pub fn App.toggle_approval(edit self, index: Size) {
  was_approved = @play().actors[index].is_approved
  costs = @change((edit draft) => draft.actors[index].is_approved = not was_approved)
  @notice = if was_approved { costs } else { costs.led_by(@answer_on_approving(index)) }
}

fn App.answer_on_approving(self, index: Size) -> Text {
  actor = @play().actors[index]
  if actor.is_approved { return "Approved {actor.name}'s lane." }

  chore = chores.in_lane(@play(), actor.name)
      .first_where(chore => chore.verdict(@play()).is_problem)
    else panic("a lane that's refused has a problem")
  "Can't approve {actor.name}: {wording.problem(@play(), chore)}."
}
