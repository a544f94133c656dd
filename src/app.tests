// These follow the commentary through whole flights, as a player would see it.
import ./player { Player }
import ./ticker { warned_of }
import ./wind { Wind }

fn App.line(self) -> Text { @ticker.line(@journey) }

fn suited_width(wind: Wind) -> Str {
  if wind is :updraft | :downdraft { "tight" } else { "wide" }
}

// news.tests checks that advice works if it's followed. This checks that it's about the present.
fn App.check_advice(self, graduate: Graduate) {
  var called = copy self
  called.obey(:call(graduate))
  can_call = called.journey != @journey
  expect @line().ends_with("{graduate.initial} to call them back.") == can_call
  expect @line().size < 80

  (flying, route, point) = (@journey.flock.flying, @journey.route, @journey.distance)
  flier = flying.first_where(each => each.graduate == graduate) else panic("it has settled")
  mile = flier.column(point)
  width = suited_width(route.wind_at(mile))
  does_width_help = if can_call { route.wind_at(mile) != :still } else { flying.size > 3 }
  if point == 1440 or not does_width_help {
    expect not @line().contains("Fly")
    return
  }

  // The winds that the point of the V is in or is being warned of, and the cap's own next one.
  var ahead = [route.wind_at(point), route.wind_at(point + 30)].filter(wind => wind != :still)
  if not can_call { ahead.push(route.wind_at(min(mile + 30, 1439))) }
  expect @line().contains("! Fly {width}")
  expect @line().contains("{width} for now") == ahead.any(wind => suited_width(wind) != width)
}

test "however it's flown, the advice on the line fits where its cap is now" (
  number: Int,
  degree: Degree,
  player: Player,
) {
  player.fly(number, degree, (app, _) => {
    if warned_of(app.line()) is some(graduate) { app.check_advice(graduate) }
    if app.line().cut_text(" is tiring at the front.") is (name, some(_)) {
      flying = app.journey.flock.flying
      expect app.journey.is_flying() and flying.size > 1 and flying[0].graduate.first_name == name
    }
  })
}

test "at Cape Gown, a warning stays out its time without advice" {
  var lines = List<Text>()
  Player { steers: true, patience: 255, seed: 1 }.fly(1, :bachelor, (app, _) => {
    if app.journey.distance == 1440 { lines.push_unique(app.line()) }
  })

  expect lines == ["Kofi is nearly spent!", ""]
}
