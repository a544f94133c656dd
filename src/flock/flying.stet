// One tick of flight.
part of flock

// Moves every cap for one tick, and then charges each for where it really is.
pub fn Flock.fly(edit self, shape: Formation, route: Route, distance: Size) {
  claim @flying.size == (old @flying).size and @settled == old @settled
  claim every place in 0..@flying.size {
    has_paid(@flying[place], (old @flying)[place], @flying, route, distance)
  }

  // Rough air is never free, even in a squall or a steeple, and those aren't free either.
  claim every place, cap in @flying {
    positions = @flying.map(other => other.position)
    extra = cap.effort - wake.effort(cap.position, positions, cap.wind(route, distance))
    air = cap.air(route, distance)
    (if (old @flying)[place].rough_ticks > 0 { extra > air.toll })
      and (if air != :calm { extra > 0 })
  }

  claim every place, cap in @flying { is_one_step(cap.position, (old @flying)[place].position) }

  var moved = @flying
  for place in 0..moved.size {
    moved[place].drift(shape, place, moved[place].gust(route, distance))
  }

  positions = moved.map(cap => cap.position)
  for edit cap in moved {
    cap.tire(positions, cap.air(route, distance), cap.wind(route, distance))
  }

  @flying = moved
}
