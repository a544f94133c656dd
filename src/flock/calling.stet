// Calling a cap to the back, and who moves up when it goes.
part of flock

// Sends the cap in this place to the last row, and moves the rest of its wing up. A cap that's
// there already stays put.
pub fn Flock.call_back(edit self, place: Size, degree: Degree) -> Size {
  require place < @flying.size

  // When the leader drops back, the strongest cap in the next row takes over.
  claim if place == 0 and @flying.size > 1 { is_rightful_leader(@flying[0], old @flying) }

  // The cap that was called ends up in the last row, which is the place that's returned.
  claim result < @flying.size and @is_at_back(result)
  claim @flying[result].graduate == (old @flying)[place].graduate
  claim @flying[result].strength == (old @flying)[place].strength

  // Nobody ahead of it is disturbed, and nobody at all if it's at the back already.
  claim every ahead in 0..place { @flying[ahead] == (old @flying)[ahead] }
  claim if not has_row_behind(place, old @flying) { self == old self }

  claim @flying.size == (old @flying).size and is_rough_where_changed(@flying, old @flying, degree)
  claim leaves_someone_rough(@flying, old @flying)
  claim is_same_but_for_air(@flying, dropped_back(old self, place))

  // Nobody jumps to their new place. They still have to fly there.
  claim keeps_spots_and_strengths(@flying, old @flying)
  claim @settled == old @settled

  proof nobody_flies_twice(self)
  before = @flying
  at = @drop_back(place)
  @stir_air(before, degree)
  at
}

// Makes the moves for `call_back`, and leaves the air as it is.
fn Flock.drop_back(edit self, place: Size) -> Size {
  require place < @flying.size
  claim if place == 0 and @flying.size > 1 { is_rightful_leader(@flying[0], old @flying) }
  claim result < @flying.size and @is_at_back(result) and @flying[result] == (old @flying)[place]
  claim every ahead in 0..place { @flying[ahead] == (old @flying)[ahead] }
  claim if not has_row_behind(place, old @flying) { self == old self }
  claim @flying.size == (old @flying).size and is_rearranged(@flying, old @flying)
  claim @settled == old @settled

  if @is_at_back(place) { return place }

  var at = place
  if at == 0 {
    at = strongest_in_row(@flying, 1)
    @flying.swap(0, at)
  }

  while at + 2 < @flying.size {
    invariant @flying[at] == (old @flying)[place]

    @flying.swap(at, at + 2)
    at += 2
  }

  // If the other wing is longer, the last row is over there.
  last = @flying.size - 1
  if row_of(at) == row_of(last) { return at }

  @flying.swap(at, last)
  last
}

// The place of the strongest cap in this row. The upper wing wins a tie.
fn strongest_in_row(flying: [Cap], row: Size) -> Size {
  require row > 0 and 2 * row - 1 < flying.size

  (upper, lower) = (2 * row - 1, 2 * row)
  if lower < flying.size and flying[lower].strength > flying[upper].strength {
    lower
  } else {
    upper
  }
}
