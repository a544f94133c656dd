// What the player is doing, and what each command means. There are no ports here.
import ./class { Graduate }
import ./journey { Journey }
import ./news { Ticker }

pub type App { pub readonly journey: Journey, pub readonly ticker: Ticker }

pub type Command = climb | dive | widen | narrow | relieve_leader | call_most_tired | call(Graduate)

pub fn App.new(route_number: Int) -> App {
  ticker = Ticker.new("The caps go up, and decide to keep going.")
  App { journey: Journey.new(route_number), ticker }
}

pub fn App.obey(edit self, command: Command) {
  if not @journey.is_flying() { return }

  before = @journey
  match command {
    :climb => @journey.shape.climb()
    :dive => @journey.shape.dive()
    :widen => @journey.shape.widen()
    :narrow => @journey.shape.narrow()
    :relieve_leader => @journey.call_back(0)
    :call_most_tired => if @journey.flock.most_tired() is some(place) { @journey.call_back(place) }
    :call(graduate) => if @journey.flock.place_of(graduate) is some(place) {
      @journey.call_back(place)
    }
  }

  @report_since(before)
}

pub fn App.tick(edit self) {
  before = @journey
  @journey.tick()
  @ticker.tick()
  @report_since(before)
}

fn App.report_since(edit self, before: Journey) {
  if news.between(before, @journey) is some(story) { @ticker.offer(story) }
}
