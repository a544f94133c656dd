// A careless player for generated tests, who presses stray keys all through a flight.
import random
import ./app { App, Command }
import ./class { Graduate, class_size }
import ./degree { Degree }
import ./journey { Journey }
import ./pilot

// A player may steer as the test pilot does, and waits about `patience` ticks between stray keys.
pub data Player { steers: Bool, patience: u8, seed: Int }

fn Player.commands(self, journey: Journey, edit rng: random.Rng) -> List<Command> {
  var commands: List<Command> = if @steers { pilot.commands(journey, pilot.steer) } else { [] }
  if rng.below(Int(@patience) + 1) == 0 {
    call = Command.call(Graduate.all[rng.below(class_size)])
    strays = [call, :relieve_leader, :call_most_tired, :climb, :dive, :widen, :narrow]
    commands.push(strays[rng.below(strays.size)])
  }

  commands
}

// Flies to the roll call, and looks after each key and each tick. After a tick, `look` also gets
// the journey as it was before.
pub fn Player.fly(self, number: Int, degree: Degree, look: fn(App, Journey?)) {
  var app = App.new(number, degree), rng = random.new(@seed)
  while not app.journey.is_over() {
    for command in @commands(app.journey, edit rng) {
      app.obey(command)
      look(app, none)
    }

    before = copy app.journey
    app.tick()
    look(app, before)
  }
}
