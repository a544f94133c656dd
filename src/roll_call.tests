import ./pilot

fn screen_of(journey: Journey) -> List<Text> {
  var session = ui.Session.new((80, 23))
  frame = session.render((edit provider) => with ui.View = edit provider {
    show(journey, 1, class_size, 100)
  })

  frame.text().lines().map(row => "{row}")
}

test "each name is read once with its own landing, and the Registrar doesn't count as Cape Gown" {
  var has_met_registrar = false
  for number in 1..=10 {
    journey = pilot.play(number, (edit flown) => pilot.steer(edit flown))
    screen = screen_of(journey)
    for graduate in Graduate.all {
      answer = match journey.flock.settled.first_where(each => each.cap.graduate == graduate) {
        some(each) => "Settled on {each.statue.title}, mile {each.statue.column()}."
        none => "Here! On the beach at Cape Gown."
      }

      rows = screen.filter(row => row.contains(" {graduate.first_name} "))
      expect rows.size == 1 and rows[0].contains(answer)
    }

    arrivals = journey.flock.flying.size
    expect arrivals > 0 and screen.any(row => row.contains(" {arrivals} of 11 reached Cape Gown."))
    if journey.flock.settled.any(each => each.statue == :registrar) { has_met_registrar = true }
  }

  expect has_met_registrar
}

test verdict {
  0  => "The statues have never been so well educated."
  1  => "A pass is a pass."
  3  => "A pass is a pass."
  4  => "Graduated with honorable mention."
  6  => "Graduated with honorable mention."
  7  => "Cum laude!"
  8  => "Cum laude!"
  9  => "Magna cum laude!"
  10 => "Magna cum laude!"
  11 => "Summa cum laude! Not one cap left behind."
}
