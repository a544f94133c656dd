fn condition_at(strength: Strength) -> Condition {
  Cap { graduate: :ada, strength, position: Position { setback: 0, altitude: 0 } }.condition()
}

test condition_at {
  30_000 => :fresh
  15_001 => :fresh
  15_000 => :tired
  7_501  => :tired
  7_500  => :fading
  1      => :fading
}
