// How exhausted caps leave for their statues, and who leads afterward.
part of flock

// Caps that wear out together leave one at a time, from the front.
pub fn Flock.settle_exhausted(edit self, distance: Size, degree: Degree) {
  require distance <= statue.last_column
  claim every cap in @flying { cap.strength > 0 }
  claim is_rough_where_changed(@flying, old @flying, degree)
    and keeps_spots_and_strengths(@flying, old @flying)
  claim leaves_someone_rough(@flying, old @flying)
  claim @has_only_lost_exhausted(old self, distance)

  claim is_rightly_led(@flying, old @flying)
  claim is_same_but_for_air(@flying, survivors(old self, distance))

  // This runs in every tick, so if it disturbed anyone for no reason, rough air would never end.
  claim if (old @flying).all(cap => cap.strength > 0) { self == old self }

  if @flying.all(cap => cap.strength > 0) { return }

  proof nobody_flies_twice(self)
  before = @flying
  @remove_exhausted(distance)
  @stir_air(before, degree)
}

// Makes the moves for `settle_exhausted`, and leaves the air as it is.
fn Flock.remove_exhausted(edit self, distance: Size) {
  require distance <= statue.last_column
  claim every cap in @flying { cap.strength > 0 }
  claim is_rearranged(@flying, old @flying) and @has_only_lost_exhausted(old self, distance)
  claim is_rightly_led(@flying, old @flying)
  claim if (old @flying).all(cap => cap.strength > 0) { self == old self }

  if @flying.size > 0 and @flying[0].strength == 0 {
    @bring_up_heir()
    @settle(0, distance)
  }

  while @flying.find_where(cap => cap.strength == 0) is some(place) {
    invariant is_rightly_led(@flying, old @flying)
    invariant is_rearranged(@flying, old @flying) and @has_only_lost_exhausted(old self, distance)

    @settle(place, distance)
  }
}

// Moves the cap that's next in line up its wing, past any that are exhausted, into the row behind
// the leader. Otherwise whichever wing moved up first would get the lead.
fn Flock.bring_up_heir(edit self) {
  require @flying.size > 0 and @flying[0].strength == 0
  claim @flying.size == (old @flying).size and @flying[0] == (old @flying)[0]
  claim is_rearranged(@flying, old @flying)
  claim @settled == old @settled

  // Whoever would now take over from the leader was next in line.
  claim every cap in old @flying { cap.strength == 0 } or every next in 1..min(3, @flying.size) {
    if is_rightful_leader(@flying[next], @flying) { is_heir(@flying[next], old @flying) }
  }

  first = @flying.find_where(cap => cap.strength > 0) else return
  heir = strongest_in_row(@flying, row_of(first))
  prove is_next_in_line(heir, old @flying)

  var at = heir
  while at > 2 {
    invariant 1 <= at <= heir
    invariant @flying[at].graduate == (old @flying)[heir].graduate
    invariant @flying[at].strength == (old @flying)[heir].strength
    invariant if heir <= 2 { @flying == old @flying }
    invariant if heir > 2 {
      every other in 0..3 { other == at or @flying[other].strength == 0 }
        and every ahead in 0..at { @flying[ahead] == (old @flying)[ahead] }
    }

    @flying.swap(at, at - 2)
    at -= 2
  }
}

// An exhausted cap drops back as if it had been called, and then leaves for the next statue.
fn Flock.settle(edit self, place: Size, distance: Size) {
  require place < @flying.size and @flying[place].strength == 0
  require distance <= statue.last_column
  claim if place == 0 and @flying.size > 0 { is_rightful_leader(@flying[0], old @flying) }
  claim if place > 0 { @flying.size > 0 and @flying[0] == (old @flying)[0] }
  claim is_rearranged(@flying, old @flying)
  claim @has_only_lost_exhausted(old self, distance)

  at = @drop_back(place)

  // The cap beside it in the last row fills the gap, so that the places stay numbered from 0.
  last = @flying.size - 1
  if at != last { @flying.swap(at, last) }

  cap = @flying.remove(last)
  @settled.push(Settled { cap, distance, statue: statue.next_from(cap.column(distance)) })
}
