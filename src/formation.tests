fn Formation.levels(self) -> List<Int> {
  List.filled_by(class_size, place => sky.nearest_cell(@station(place).altitude))
}

fn Formation.wait(edit self, ticks: Int) {
  for _ in 0..ticks { @tick() }
}

test "the wings fold from a full V into two files, and open again" {
  var formation = Formation.new(8 * cell)
  expect formation.levels() == [8, 9, 7, 10, 6, 11, 5, 12, 4, 13, 3]

  for _ in 0..9 { formation.narrow() }
  expect formation.levels() == [8, 9, 7, 9, 7, 9, 7, 9, 7, 9, 7]

  for _ in 0..9 { formation.widen() }
  expect formation.spread == :wide
}

test "a wing flattens against the top of the sky" {
  expect Formation.new(13 * cell).levels() == [13, 14, 12, 15, 11, 15, 10, 15, 9, 15, 8]
}

test "a climb ripples down the wings" {
  var formation = Formation.new(8 * cell)
  formation.climb()
  formation.wait(4)
  expect formation.levels() == [9, 10, 8, 10, 6, 11, 5, 12, 4, 13, 3]

  formation.wait(8)
  expect formation.levels() == [9, 10, 8, 11, 7, 12, 6, 13, 5, 14, 4]
}

test "a key that's held doesn't run far ahead of the flock, or out of the sky" {
  var formation = Formation.new(8 * cell)
  for _ in 0..30 { formation.dive() }
  expect formation.aim == 5 * cell

  for _ in 0..30 { formation.climb() }
  expect formation.aim == 11 * cell

  for _ in 0..60 {
    formation.climb()
    formation.tick()
  }

  expect formation.aim == sky.ceiling
}
