import random
import ./cells
import ./route { Air, Route }
import ./stage { rows }

fn looks_like(cell: cells.Cell) -> Air {
  if cell.style.color == slate { return :steeple }
  if [rain, thundercloud, lightning].has(cell.style.color) { :squall } else { :calm }
}

test "a cell looks like a steeple or a squall exactly where one would hurt" {
  var rng = random.new(each(1..=3))
  flown = Route.new(edit rng)
  width = each(80, 133)
  for distance in 0..=route.length by 37 {
    var frame = Frame.new((width, rows))
    draw(edit frame, Stage { route: flown, distance, width })
    for row, line in cells.of(frame)[..levels] {
      expect line.size == width
      for column, cell in line {
        expect looks_like(cell) == flown.air_at(distance - 25 + column, 15 - row)
      }
    }
  }
}
