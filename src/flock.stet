// Who has which place in the formation, how places are traded, and who has had to settle.
part flock/specs

import ./cap { Cap, Strength, full_strength, rough_spell, rough_toll }
import ./class { Graduate, class_size }
import ./degree { Degree }
import ./formation { Formation, row_of }
import ./route { Route }
import ./sky { Position, cell }
import ./statue { Statue }
import ./wake

// A cap that wore out when the point of the formation was at `distance`.
pub data Settled { cap: Cap, distance: Size, statue: Statue }

// A cap's place in the formation is its index in `flying`, so a place can't hold two. `settled` is
// in the order that they wore out.
pub type Flock { pub readonly flying: List<Cap>, pub readonly settled: List<Settled> = [] }
  claim @flying.size + @settled.size == class_size
  // Everyone has either one place or one statue. No cap is lost, or is in two places.
  claim every graduate: Graduate {
    @flying.count(cap => cap.graduate == graduate)
        + @settled.count(each => each.cap.graduate == graduate)
      == 1
  }
  // Only exhausted caps settle.
  claim every each in @settled { each.cap.strength == 0 }
  // Each took the first statue that wasn't behind it.
  claim every each in @settled { each.statue.is_next_from(each.cap.column(each.distance)) }

// The class takes off in alphabetical order.
pub fn Flock.new(shape: Formation, strengths: [Strength]) -> Flock {
  require strengths.size == class_size

  flying = List.filled_by(class_size, place => Cap {
    graduate: Graduate.all[place],
    strength: strengths[place],
    position: shape.station(place),
  })

  Flock { flying }
}

pub fn Flock.place_of(self, graduate: Graduate) -> Size? {
  claim (result is none) == @settled.any(each => each.cap.graduate == graduate)
  claim if result is some(place) { place < @flying.size and @flying[place].graduate == graduate }

  @flying.find_where(cap => cap.graduate == graduate)
}

pub fn Flock.is_at_back(self, place: Size) -> Bool {
  require place < @flying.size
  claim result == not has_row_behind(place, @flying)

  row_of(place) == row_of(@flying.size - 1)
}

// The place of the weakest cap that isn't at the back already.
pub fn Flock.most_tired(self) -> Size? {
  claim (result is none) == (@flying.size <= 1)
  claim if result is some(place) {
    has_row_behind(place, @flying) and every other, cap in @flying {
      if has_row_behind(other, @flying) { @flying[place].strength <= cap.strength }
    }
  }

  ahead = @flying[..max(2 * row_of(max(@flying.size - 1, 0)) - 1, 0)]
  ahead.find_min_by(cap => cap.strength)
}

// The place of the strongest cap in this row. The upper wing wins a tie.
fn strongest_in_row(flying: [Cap], row: Size) -> Size {
  require row > 0 and 2 * row - 1 < flying.size

  (upper, lower) = (2 * row - 1, 2 * row)
  if lower < flying.size and flying[lower].strength > flying[upper].strength {
    lower
  } else {
    upper
  }
}

// Ends a change of places, by starting rough air for the caps that it moved and that aren't spared.
// Every change has to leave someone in rough air, so if that leaves nobody, the strongest takes it.
fn Flock.stir_air(edit self, before: [Cap], degree: Degree) {
  require @flying.size <= before.size
  proved require is_rearranged(@flying, before) and has_no_twins(before)
  claim is_rough_where_changed(@flying, before, degree) and leaves_someone_rough(@flying, before)
  claim is_same_but_for_air(@flying, old @flying) and @settled == old @settled

  var moved = List<Size>()
  for place in 0..@flying.size {
    invariant is_same_but_for_air(@flying, old @flying)
    invariant every at in moved { at < place and has_moved(at, old @flying, before) }
    invariant every at in 0..place {
      if has_moved(at, old @flying, before) { moved.has(at) }
    }

    invariant every at, cap in old @flying {
      is_stirred =
        at < place and has_moved(at, old @flying, before) and not is_due_mercy(cap, degree)
      @flying[at].rough_ticks == if is_stirred { 16 } else { cap.rough_ticks }
    }

    if @flying[place].graduate == before[place].graduate { continue }

    moved.push(place)
    is_spared = degree.spares_fading() and @flying[place].condition() == :fading
    if not is_spared { @flying[place].rough_ticks = rough_spell }
  }

  if moved.any(place => @flying[place].rough_ticks > 0) { return }

  strongest = moved.max_by(place => @flying[place].strength) else return
  @flying[strongest].rough_ticks = rough_spell
}

// Sends the cap in this place to the last row, and moves the rest of its wing up. A cap that's
// there already stays put.
pub fn Flock.call_back(edit self, place: Size, degree: Degree = :bachelor) -> Size {
  require place < @flying.size

  // When the leader drops back, the strongest cap in the next row takes over.
  claim if place == 0 and @flying.size > 1 { is_rightful_leader(@flying[0], old @flying) }

  // The cap that was called ends up in the last row, which is the place that's returned.
  claim result < @flying.size and @is_at_back(result)
  claim @flying[result].graduate == (old @flying)[place].graduate
  claim @flying[result].strength == (old @flying)[place].strength

  // Nobody ahead of it is disturbed, and nobody at all if it's at the back already.
  claim every ahead in 0..place { @flying[ahead] == (old @flying)[ahead] }
  claim if not has_row_behind(place, old @flying) { self == old self }

  claim @flying.size == (old @flying).size and is_rough_where_changed(@flying, old @flying, degree)
  claim leaves_someone_rough(@flying, old @flying)
  claim is_same_but_for_air(@flying, dropped_back(old self, place))

  // Nobody jumps to their new place. They still have to fly there.
  claim is_unmoved(@flying, old @flying)
  claim @settled == old @settled

  proof nobody_flies_twice(self)
  before = @flying
  at = @drop_back(place)
  @stir_air(before, degree)
  at
}

// Makes the moves for `call_back`, and leaves the air as it is.
fn Flock.drop_back(edit self, place: Size) -> Size {
  require place < @flying.size
  claim if place == 0 and @flying.size > 1 { is_rightful_leader(@flying[0], old @flying) }
  claim result < @flying.size and @is_at_back(result) and @flying[result] == (old @flying)[place]
  claim every ahead in 0..place { @flying[ahead] == (old @flying)[ahead] }
  claim if not has_row_behind(place, old @flying) { self == old self }
  claim @flying.size == (old @flying).size and is_rearranged(@flying, old @flying)
  claim @settled == old @settled

  if @is_at_back(place) { return place }

  var at = place
  if at == 0 {
    at = strongest_in_row(@flying, 1)
    @flying.swap(0, at)
  }

  while at + 2 < @flying.size {
    invariant @flying[at] == (old @flying)[place]

    @flying.swap(at, at + 2)
    at += 2
  }

  // If the other wing is longer, the last row is over there.
  last = @flying.size - 1
  if row_of(at) == row_of(last) { return at }

  @flying.swap(at, last)
  last
}

// Moves every cap for one tick, and then charges each for where it really is.
pub fn Flock.fly(edit self, shape: Formation, route: Route, distance: Size) {
  claim @flying.size == (old @flying).size and @settled == old @settled
  claim every place in 0..@flying.size {
    has_paid(@flying[place], (old @flying)[place], @flying, route, distance)
  }

  // Rough air is never free, even in a squall or a steeple, and those aren't free either.
  claim every place, cap in @flying {
    positions = @flying.map(other => other.position)
    extra = cap.effort - wake.effort(cap.position, positions, cap.wind(route, distance))
    air = cap.air(route, distance)
    (if (old @flying)[place].rough_ticks > 0 { extra > air.toll })
      and (if air != :calm { extra > 0 })
  }

  claim every place, cap in @flying { is_one_step(cap.position, (old @flying)[place].position) }

  var moved = @flying
  for place in 0..moved.size {
    moved[place].drift(shape, place, moved[place].gust(route, distance))
  }

  positions = moved.map(cap => cap.position)
  for edit cap in moved {
    cap.tire(positions, cap.air(route, distance), cap.wind(route, distance))
  }

  @flying = moved
}

// An exhausted cap drops back as if it had been called, and then leaves for the next statue.
fn Flock.settle(edit self, place: Size, distance: Size) {
  require place < @flying.size and @flying[place].strength == 0
  require distance <= statue.last_column
  claim if place == 0 and @flying.size > 0 { is_rightful_leader(@flying[0], old @flying) }
  claim if place > 0 { @flying.size > 0 and @flying[0] == (old @flying)[0] }
  claim is_rearranged(@flying, old @flying)
  claim @has_only_lost_exhausted(old self, distance)

  at = @drop_back(place)

  // The cap beside it in the last row fills the gap, so that the places stay numbered from 0.
  last = @flying.size - 1
  if at != last { @flying.swap(at, last) }

  cap = @flying.remove(last)
  @settled.push(Settled { cap, distance, statue: statue.next_from(cap.column(distance)) })
}

// Moves the cap that's next in line up its wing, past any that are exhausted, into the row behind
// the leader. Otherwise whichever wing moved up first would get the lead.
fn Flock.bring_up_heir(edit self) {
  require @flying.size > 0 and @flying[0].strength == 0
  claim @flying.size == (old @flying).size and @flying[0] == (old @flying)[0]
  claim is_rearranged(@flying, old @flying)
  claim @settled == old @settled

  // Whoever would now take over from the leader was next in line.
  claim every cap in old @flying { cap.strength == 0 } or every next in 1..min(3, @flying.size) {
    if is_rightful_leader(@flying[next], @flying) { is_heir(@flying[next], old @flying) }
  }

  first = @flying.find_where(cap => cap.strength > 0) else return
  heir = strongest_in_row(@flying, row_of(first))
  prove is_next_in_line(heir, old @flying)

  var at = heir
  while at > 2 {
    invariant 1 <= at <= heir
    invariant @flying[at].graduate == (old @flying)[heir].graduate
    invariant @flying[at].strength == (old @flying)[heir].strength
    invariant if heir <= 2 { @flying == old @flying }
    invariant if heir > 2 {
      every other in 0..3 { other == at or @flying[other].strength == 0 }
        and every ahead in 0..at { @flying[ahead] == (old @flying)[ahead] }
    }

    @flying.swap(at, at - 2)
    at -= 2
  }
}

// Caps that wear out together leave one at a time, from the front.
pub fn Flock.settle_exhausted(edit self, distance: Size, degree: Degree = :bachelor) {
  require distance <= statue.last_column
  claim every cap in @flying { cap.strength > 0 }
  claim is_rough_where_changed(@flying, old @flying, degree) and is_unmoved(@flying, old @flying)
  claim leaves_someone_rough(@flying, old @flying)
  claim @has_only_lost_exhausted(old self, distance)

  claim is_rightly_led(@flying, old @flying)
  claim is_same_but_for_air(@flying, survivors(old self, distance))

  // This runs in every tick, so if it disturbed anyone for no reason, rough air would never end.
  claim if (old @flying).all(cap => cap.strength > 0) { self == old self }

  if @flying.all(cap => cap.strength > 0) { return }

  proof nobody_flies_twice(self)
  before = @flying
  @remove_exhausted(distance)
  @stir_air(before, degree)
}

// Makes the moves for `settle_exhausted`, and leaves the air as it is.
fn Flock.remove_exhausted(edit self, distance: Size) {
  require distance <= statue.last_column
  claim every cap in @flying { cap.strength > 0 }
  claim is_rearranged(@flying, old @flying) and @has_only_lost_exhausted(old self, distance)
  claim is_rightly_led(@flying, old @flying)
  claim if (old @flying).all(cap => cap.strength > 0) { self == old self }

  if @flying.size > 0 and @flying[0].strength == 0 {
    @bring_up_heir()
    @settle(0, distance)
  }

  while @flying.find_where(cap => cap.strength == 0) is some(place) {
    invariant is_rightly_led(@flying, old @flying)
    invariant is_rearranged(@flying, old @flying) and @has_only_lost_exhausted(old self, distance)

    @settle(place, distance)
  }
}
