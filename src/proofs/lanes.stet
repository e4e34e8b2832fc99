// Why following the costumes along a list of gaps gives what the rules say of the play.
part of lanes

spec fn Gap.is_bare(self) -> Bool {
  @wing == @exit.side and not @allows_either_wing and @stray_since is none
}

// Apart from the meetings, these end in order of time.
spec fn are_in_turn(gaps: [Gap]) -> Bool {
  every i in 0..gaps.size, j in i + 1..gaps.size {
    if gaps[j].exit.time <= gaps[j].enter.time { gaps[i].enter.time < gaps[j].enter.time }
  }
}

spec fn is_left_by(gaps: [Gap], index: Int, earlier: Int) -> Bool {
  opaque
  0 <= earlier < index < gaps.size
    and gaps[earlier].moves_costumes()
    and gaps[earlier].from.role == gaps[index].to.role
    and every between in earlier + 1..index {
      not (gaps[between].moves_costumes() and gaps[between].involves(gaps[index].to.role))
    }
}

spec fn is_wanted_later(gaps: [Gap], index: Int) -> Bool {
  opaque
  0 <= index < gaps.size and any later in index + 1..gaps.size {
    gaps[later].moves_costumes() and gaps[later].to.role == gaps[index].from.role
  }
}

// The gap at this index is as `follow_costumes` leaves it.
spec fn is_followed(bare: [Gap], followed: [Gap], index: Int) -> Bool {
  if not (0 <= index < bare.size and index < followed.size) { return false }

  (was, now) = (bare[index], followed[index])
  crosses = was.exit.side != was.enter.side
  Gap { ..now, wing: was.wing, allows_either_wing: false, stray_since: none } == was
    and now.is_plausible()
    and (not was.moves_costumes()
      or (any earlier in 0..index {
        is_left_by(bare, index, earlier)
          and not now.allows_either_wing
          and (now.wing == followed[earlier].wing or not crosses)
          and now.stray_since
            == if now.wing == followed[earlier].wing { none } else { bare[earlier].enter.time }
      })
      or ((every earlier in 0..index { not is_left_by(bare, index, earlier) })
        and now.wing == was.exit.side
        and now.stray_since is none
        and now.allows_either_wing == (crosses and not is_wanted_later(bare, index))))
}

// The changes in the list are just the actor's changes, in order.
spec fn lists_the_changes(play: Play, actor: Str, gaps: [Gap]) -> Bool {
  are_in_turn(gaps)
    and (every gap in gaps {
      if gap.moves_costumes() {
        rules.is_change(play, gap.from, gap.to)
          and rules.plays(play, actor, gap.from)
          and rules.plays(play, actor, gap.to)
          and gap.exit == rules.scene(play, gap.from).exit
          and gap.enter == rules.scene(play, gap.to).enter
      }
    })
    and every a: Place, b: Place {
      if rules.is_change(play, a, b)
          and (rules.plays(play, actor, a) or rules.plays(play, actor, b)) {
        any i in 0..gaps.size {
          gaps[i].moves_costumes() and gaps[i].from == a and gaps[i].to == b
        }
      }
    }
}

proof fn changes_are_listed(play: Play, actor: Str, gaps: [Gap]) {
  require lists_the_lane(play, actor, gaps), rules.has_no_ties(play, actor), are_in_turn(gaps)
  claim lists_the_changes(play, actor, gaps)
}

proof fn left_by_lies(play: Play, actor: Str, gaps: [Gap], index: Int, earlier: Int) {
  require lists_the_changes(play, actor, gaps), is_left_by(gaps, index, earlier)
  require 0 <= earlier < index < gaps.size, gaps[index].moves_costumes()
  claim gaps[earlier].moves_costumes()
  claim rules.lies_since(play, gaps[earlier].from, gaps[earlier].to, gaps[index].to)
}

proof fn lies_left_by(play: Play, actor: Str, gaps: [Gap], index: Int, c: Place, d: Place) {
  require lists_the_changes(play, actor, gaps), 0 <= index < gaps.size, gaps[index].moves_costumes()
  require rules.lies_since(play, c, d, gaps[index].to)
  claim any earlier in 0..index {
    is_left_by(gaps, index, earlier) and gaps[earlier].from == c and gaps[earlier].to == d
  }

  prove every i in 0..gaps.size {
    if gaps[i].moves_costumes() and gaps[i].from == c and gaps[i].to == d {
      i < index and is_left_by(gaps, index, i)
    }
  }
}

proof fn followed_agrees(play: Play, actor: Str, bare: [Gap], followed: [Gap], index: Int) {
  require lists_the_changes(play, actor, bare), followed.size == bare.size
  require every i in 0..bare.size { is_followed(bare, followed, i) }
  require 0 <= index < bare.size, bare[index].moves_costumes()
  decreases index
  claim followed[index].agrees_with(play)

  spec (a, b) = (bare[index].from, bare[index].to)
  prove every c: Place, d: Place {
    if rules.lies_since(play, c, d, b) {
      any earlier in 0..index {
        is_left_by(bare, index, earlier) and bare[earlier].from == c and bare[earlier].to == d
      }
    }
  } by {
    lies_left_by(play, actor, bare, index, c, d)
  }

  if range_list(0, index).first_where(i => is_left_by(bare, index, i)) is some(earlier) {
    spec (c, d) = (bare[earlier].from, bare[earlier].to)
    left_by_lies(play, actor, bare, index, earlier)
    followed_agrees(play, actor, bare, followed, earlier)

    prove every e: Place, f: Place {
      if rules.lies_since(play, e, f, b) { e == c and f == d }
    }
  } else {
    prove not rules.was_taken_off(play, b)
  }
}

// The list has one reading of each of the actor's gaps, in order.
spec fn is_a_reading(play: Play, actor: Str, gaps: [Gap]) -> Bool {
  are_in_turn(gaps)
    and (every gap in gaps {
      if gap.exit.time <= gap.enter.time {
        rules.is_offstage_between(play, actor, gap.from, gap.to)
          and gap.exit == rules.scene(play, gap.from).exit
          and gap.enter == rules.scene(play, gap.to).enter
      }
    })
    and every a: Place, b: Place {
      if rules.is_offstage_between(play, actor, a, b) {
        has_gap_until(gaps, rules.entrance(play, b))
      }
    }
}

proof fn sure_move_is_listed(play: Play, actor: Str, gaps: [Gap], b: Place, time: Int) {
  require is_a_reading(play, actor, gaps), rules.plays(play, actor, b)
  require rules.must_move(play, b.role, time)
  claim any i in 0..gaps.size {
    gaps[i].enter.time == time and gaps[i].moves_costumes() and gaps[i].involves(b.role)
  }
}

proof fn left_by_may_lie(play: Play, actor: Str, gaps: [Gap], index: Int, earlier: Int) {
  require is_a_reading(play, actor, gaps), is_left_by(gaps, index, earlier)
  require 0 <= earlier < index < gaps.size, gaps[index].moves_costumes()
  claim gaps[earlier].moves_costumes()
  claim rules.may_lie_since(play, gaps[earlier].from, gaps[earlier].to, gaps[index].to)

  prove every time: Int {
    if rules.must_move(play, gaps[index].to.role, time) {
      not gaps[earlier].enter.time < time < gaps[index].enter.time
    }
  } by {
    sure_move_is_listed(play, actor, gaps, gaps[index].to, time)
  }
}

proof fn surely_off_is_left(play: Play, actor: Str, gaps: [Gap], index: Int) {
  require is_a_reading(play, actor, gaps), 0 <= index < gaps.size, gaps[index].moves_costumes()
  require rules.must_be_off(play, gaps[index].to)
  claim any earlier in 0..index { is_left_by(gaps, index, earlier) }

  spec b = gaps[index].to
  prove every time: Int {
    if rules.must_move(play, b.role, time) {
      any i in 0..gaps.size {
        gaps[i].enter.time == time and gaps[i].moves_costumes() and gaps[i].involves(b.role)
      }
    }
  } by {
    sure_move_is_listed(play, actor, gaps, b, time)
  }

  if gaps[..index].find_last_where(gap => gap.moves_costumes() and gap.involves(b.role))
      is some(last) {
    prove is_left_by(gaps, index, last)
  }
}

proof fn followed_is_sure(
  play: Play,
  actor: Str,
  bare: [Gap],
  followed: [Gap],
  index: Int,
  side: Side,
) {
  require is_a_reading(play, actor, bare), followed.size == bare.size
  require every i in 0..bare.size { is_followed(bare, followed, i) }
  require 0 <= index < bare.size, bare[index].moves_costumes()
  decreases index
  claim if rules.must_be_in(play, bare[index].from, bare[index].to, side) {
    followed[index].wing == side
  }

  claim if rules.is_beyond_doubt(play, bare[index].from, bare[index].to, side) {
    followed[index].wing == side or followed[index].allows_either_wing
  }

  if range_list(0, index).first_where(i => is_left_by(bare, index, i)) is some(earlier) {
    left_by_may_lie(play, actor, bare, index, earlier)
    followed_is_sure(play, actor, bare, followed, earlier, side)
  } else if rules.must_be_off(play, bare[index].to) {
    surely_off_is_left(play, actor, bare, index)
  }
}

proof fn following_tracks(play: Play, actor: Str, bare: [Gap], followed: [Gap]) {
  require is_a_reading(play, actor, bare)
  require lists_the_lane(play, actor, bare), are_in_turn(bare), followed.size == bare.size
  require every i in 0..bare.size { is_followed(bare, followed, i) }
  claim lists_the_lane(play, actor, followed)
  claim every gap in followed { gap.is_tracked(play) }

  prove every i in 0..bare.size {
    if bare[i].moves_costumes() { followed[i].allows_sure_wings(play) }
  } by {
    followed_is_sure(play, actor, bare, followed, i, :left)
    followed_is_sure(play, actor, bare, followed, i, :right)
  }

  if rules.has_no_ties(play, actor) {
    changes_are_listed(play, actor, bare)
    prove every i in 0..bare.size {
      if bare[i].moves_costumes() { followed[i].agrees_with(play) }
    } by {
      followed_agrees(play, actor, bare, followed, i)
    }
  }
}

// The gap's costume is at hand, or is brought in time.
spec fn Gap.is_supplied(self, play: Play) -> Bool {
  since = @stray_since else return true
  rules.is_delivered(play, @from, @to, since) or rules.can_fetch(play, @from, @to)
}

proof fn brought_gap_by_gap(play: Play, actor: Str, gaps: [Gap]) {
  require lists_the_lane(play, actor, gaps), every gap in gaps { gap.is_tracked(play) }
  claim if rules.never_meets(play, actor) {
    rules.costumes_are_brought(play, actor) == every gap in gaps { gap.is_supplied(play) }
  }

  if rules.never_meets(play, actor) {
    prove rules.has_no_ties(play, actor)

    prove every a: Place, b: Place {
      if rules.is_change(play, a, b) and rules.plays(play, actor, b) {
        any i in 0..gaps.size {
          gaps[i].moves_costumes() and gaps[i].from == a and gaps[i].to == b
        }
      }
    }
  }
}
