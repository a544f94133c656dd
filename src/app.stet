// What the player is doing, and what each command means. There are no ports here.
import ./class { Graduate }
import ./journey { Journey }

pub type App { pub readonly journey: Journey }

pub type Command = climb | dive | widen | narrow | relieve_leader | call_most_tired | call(Graduate)

pub fn App.new(route_number: Int) -> App { App { journey: Journey.new(route_number) } }

pub fn App.obey(edit self, command: Command) {
  if not @journey.is_flying() { return }

  match command {
    :climb => @journey.shape.climb()
    :dive => @journey.shape.dive()
    :widen => @journey.shape.widen()
    :narrow => @journey.shape.narrow()
    :relieve_leader => @journey.call_back(0)
    :call_most_tired => if @journey.flock.most_tired() is some(place) { @journey.call_back(place) }
    :call(graduate) => if @journey.flock.place_of(graduate) is some(place) {
      @journey.call_back(place)
    }
  }
}

pub fn App.tick(edit self) { @journey.tick() }
