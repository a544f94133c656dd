// The rough air that a change of places stirs up, and who's spared it.
part of flock

// Ends a change of places, by starting rough air for the caps that it moved and that aren't spared.
// Every change has to leave someone in rough air, so if that leaves nobody, the strongest takes it.
fn Flock.stir_air(edit self, before: [Cap], degree: Degree) {
  require @flying.size <= before.size
  proved require is_rearranged(@flying, before) and has_no_twins(before)
  claim is_rough_where_changed(@flying, before, degree) and leaves_someone_rough(@flying, before)
  claim is_same_but_for_air(@flying, old @flying) and @settled == old @settled

  var moved = List<Size>()
  for place in 0..@flying.size {
    invariant is_same_but_for_air(@flying, old @flying)
    invariant every at in moved { at < place and has_new_place(at, old @flying, before) }
    invariant every at in 0..place {
      if has_new_place(at, old @flying, before) { moved.has(at) }
    }

    invariant every at, cap in old @flying {
      is_stirred =
        at < place and has_new_place(at, old @flying, before) and not can_be_spared(cap, degree)
      @flying[at].rough_ticks == if is_stirred { 16 } else { cap.rough_ticks }
    }

    if @flying[place].graduate == before[place].graduate { continue }

    moved.push(place)
    is_spared = degree.spares_fading() and @flying[place].condition() == :fading
    if not is_spared { @flying[place].rough_ticks = rough_spell }
  }

  if moved.any(place => @flying[place].rough_ticks > 0) { return }

  strongest = moved.max_by(place => @flying[place].strength) else return
  @flying[strongest].rough_ticks = rough_spell
}
