// The terms that the flock's claims are written in. The game never runs any of this, and it's kept
// apart from the code that it checks, so that one slip can't change both.
part of flock

// Places

// Whether any cap has a place farther back. The leader has a row to itself, and each row after that
// is an odd place and the even one that follows it.
spec fn has_row_behind(place: Int, flying: [Cap]) -> Bool {
  place + (if place % 2 == 1 { 2 } else { 1 }) < flying.size
}

// Whether this cap was in the row behind the leader, and no cap in that row was stronger. The upper
// wing wins a tie.
pub spec fn is_rightful_leader(cap: Cap, before: [Cap]) -> Bool {
  any next in 1..min(3, before.size) {
    before[next].graduate == cap.graduate
      and before[next].strength == cap.strength
      and every rival in 1..min(3, before.size) { before[rival].strength <= before[next].strength }
      and (next == 1 or before[1].strength < before[next].strength)
  }
}

spec fn has_new_place(place: Int, flying: [Cap], before: [Cap]) -> Bool {
  0 <= place < min(flying.size, before.size) and flying[place].graduate != before[place].graduate
}

// Whether each of these caps was flying before, at the same spot and with the same strength.
pub spec fn keeps_spots_and_strengths(flying: [Cap], before: [Cap]) -> Bool {
  every cap in flying {
    any was in before {
      was.graduate == cap.graduate and was.position == cap.position and was.strength == cap.strength
    }
  }
}

// Whether each of these caps was flying before, and nothing about it but its place has changed.
spec fn is_rearranged(flying: [Cap], before: [Cap]) -> Bool {
  flying.size <= before.size and every cap in flying { before.has(cap) }
}

spec fn has_no_twins(flying: [Cap]) -> Bool {
  every one in 0..flying.size {
    every other in 0..one { flying[one].graduate != flying[other].graduate }
  }
}

proof fn nobody_flies_twice(flock: Flock) { claim has_no_twins(flock.flying) }

// Rough air

// The numbers here and below are the rule's, so that a change to the code's can't change both.
spec fn can_be_spared(cap: Cap, degree: Degree) -> Bool {
  (degree == :master or degree == :doctor) and cap.strength <= 7500
}

// Whether sparing the cap in this place would have left nobody who moved in rough air, and none of
// them is stronger.
spec fn is_last_resort(place: Int, flying: [Cap], before: [Cap]) -> Bool {
  0 <= place < flying.size
    and before.has(Cap { ..flying[place], rough_ticks: 0 })
    and every other, cap in flying {
      if other != place and has_new_place(other, flying, before) {
        cap.rough_ticks == 0 and cap.strength <= flying[place].strength
      }
    }
}

// Whether every cap that has a new place has all 16 ticks of rough air ahead of it, however many it
// had left, unless it's spared. A cap that's spared, or that kept its place, is just as it was.
spec fn is_rough_where_changed(flying: [Cap], before: [Cap], degree: Degree) -> Bool {
  flying.size <= before.size and every place, cap in flying {
    if not has_new_place(place, flying, before) {
      cap == before[place]
    } else if can_be_spared(cap, degree) {
      before.has(cap) or cap.rough_ticks == 16 and is_last_resort(place, flying, before)
    } else {
      cap.rough_ticks == 16
    }
  }
}

// Every change of places leaves one of the caps that moved in rough air, whoever is spared.
spec fn leaves_someone_rough(flying: [Cap], before: [Cap]) -> Bool {
  every place in 0..flying.size { not has_new_place(place, flying, before) }
    or any place in 0..flying.size {
      has_new_place(place, flying, before) and flying[place].rough_ticks > 0
    }
}

// Whether everyone has the same place as before, and at most their rough air has changed.
pub spec fn is_same_but_for_air(flying: [Cap], before: [Cap]) -> Bool {
  flying.size == before.size
    and every place, cap in flying { cap == Cap { ..before[place], rough_ticks: cap.rough_ticks } }
}

// These two are only for claims. They say who gets which place, and know nothing of the degree.
fn dropped_back(take flock: Flock, place: Size) -> List<Cap> {
  require place < flock.flying.size

  _ = flock.drop_back(place)
  flock.flying
}

fn survivors(take flock: Flock, distance: Size) -> List<Cap> {
  require distance <= statue.last_column

  flock.remove_exhausted(distance)
  flock.flying
}

// Flying

// In one tick, no cap moves more than a cell and a quarter along the V, or a cell up or down.
spec fn is_one_step(position: Position, before: Position) -> Bool {
  (position.setback - before.setback).abs() <= cell + cell / 4
    and (position.altitude - before.altitude).abs() <= cell
}

// A cap's effort comes from its real position among the others, and from the air and the wind
// there. That's all that changes its strength, and its time in rough air runs down.
spec fn has_paid(cap: Cap, before: Cap, flock: [Cap], route: Route, distance: Size) -> Bool {
  rough = if before.rough_ticks > 0 { rough_toll } else { 0 }
  wind = route.wind_at(cap.column(distance))
  calm = wake.effort(cap.position, flock.map(other => other.position), wind)
  cap.graduate == before.graduate
    and cap.effort == calm + rough + cap.air(route, distance).toll
    and cap.strength == min(max(before.strength - cap.effort, 0), full_strength)
    and cap.rough_ticks == max(before.rough_ticks - 1, 0)
}

// Settling

// Whether nobody has left a statue, and each cap that has joined them was flying on no strength, at
// the spot and the distance that it's recorded as leaving from.
spec fn Flock.has_only_lost_exhausted(self, before: Flock, distance: Size) -> Bool {
  before.settled.is_prefix_of(@settled) and every order in before.settled.size..@settled.size {
    cap = @settled[order].cap
    @settled[order].distance == distance and any was in before.flying {
      was.graduate == cap.graduate and was.position == cap.position and was.strength == 0
    }
  }
}

// Whether the cap in this place is the strongest of the first row that has any strength left. The
// upper wing wins a tie.
spec fn is_next_in_line(place: Int, flying: [Cap]) -> Bool {
  0 <= place < flying.size and flying[place].strength > 0 and every other, cap in flying {
    (if (other + 1) / 2 < (place + 1) / 2 { cap.strength == 0 })
      and (if (other + 1) / 2 == (place + 1) / 2 { cap.strength <= flying[place].strength })
      and (if other < place { cap.strength < flying[place].strength })
  }
}

spec fn is_heir(cap: Cap, before: [Cap]) -> Bool {
  any place in 0..before.size {
    is_next_in_line(place, before)
      and before[place].graduate == cap.graduate
      and before[place].strength == cap.strength
  }
}

// A leader that has strength left keeps the lead, whoever else wears out. One that hasn't hands
// over to the cap that's next in line, however many rows have worn out with it.
spec fn is_rightly_led(flying: [Cap], before: [Cap]) -> Bool {
  if before.size > 0 and before[0].strength > 0 {
    flying.size > 0 and flying[0] == before[0]
  } else {
    every heir in 0..before.size { before[heir].strength == 0 }
      or flying.size > 0 and is_heir(flying[0], before)
  }
}
