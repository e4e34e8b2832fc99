// Going through the changes and deliveries, and choosing a helper for one.
part of app

// `offers` has, for each helper, the booking that they could take, or none if they're busy. The row
// after the last helper stands for nobody.
pub data Choice { chore: Chore, offers: List<Help?>, selected: Size }

// Returns the chores to list. A gap with no change and no walk has nothing to show.
pub fn App.changes(self) -> List<Chore> {
  chores.in_play(@play()).filter(chore => {
    if @shows_only_problems {
      chore.verdict(@play()).is_problem
    } else {
      chore.gap.is_change() or chore.gap.walk > 0
    }
  })
}

pub fn App.offer_helpers(edit self, chore: Chore) {
  if not chore.can_use_help(@play()) { return @say("A helper can't make a difference here.") }
  if @play().helpers.is_empty() { return @say(no_helpers) }

  offers = @play().helpers.map(helper => {
    var trial = copy @play()
    if bookings.book(edit trial, chore, helper) { copy trial.booking(chore.id()) } else { none }
  })

  booked = @play().helpers.find_where(helper => @play().booking(chore.id())?.helper == helper)
  selected = booked else offers.find_where(offer => offer is not none) else offers.size
  @choice = Choice { chore, offers, selected }
}

// The choice stays open if that helper is busy.
pub fn App.accept_choice(edit self) {
  choice = @choice else return
  if choice.selected == choice.offers.size {
    @notice = @change((edit draft) => draft.set_booking(choice.chore.id(), none))
  } else {
    offer = choice.offers[choice.selected] else return
    var draft = copy @play()
    if not bookings.book(edit draft, choice.chore, offer.helper) { panic("an offer can be booked") }
    @notice = @commit_bookings(draft, chosen: choice.chore.id())
  }

  @choice = none
}

pub fn App.book_all(edit self) {
  if @play().helpers.is_empty() { return @say(no_helpers) }

  before = Set.of(@play().booked())
  var draft = copy @play()
  bookings.book_all(edit draft)
  moves = @commit_bookings(draft)

  added = @play().booked().filter(id => not before.has(id))
  var booked = added.count(id => id.kind is :change).with_noun("change", "changes")

  listed = chores.in_play(@play())
  if listed.any(chore => chore.kind is :delivery) {
    booked += " and {added.count(id => id.kind is :delivery).with_noun("delivery", "deliveries")}"
  }

  waiting = listed.count(chore => chore.verdict(@play()) is :needs_helper)
  var said = "Booked {booked}."
  if waiting > 0 { said += " No helper is free for {waiting} more." }
  @notice = moves.led_by(said)
}

// Returns what the new bookings cost, and which others moved. Those moved in the draft itself, so
// they're found by comparing with the earlier plan. A job that was just chosen isn't named.
fn App.commit_bookings(edit self, draft: Play, chosen: ChoreId? = none) -> Notice {
  before = copy @plan
  @commit(draft) catch e { panic("a booking was refused: {e.message}") }
  moved = bookings.moved(before.play, @play()).filter(id => id != chosen)
  notices.of_step(before.play, @play(), moved)
}

const no_helpers = "There are no helpers yet. Press h to add one."
