// What the player is doing, and what each command means. There are no ports here.
import ./class { Graduate, class_size }
import ./degree { Degree }
import ./flock { is_rightful_leader, keeps_spots_and_strengths }
import ./journey { Journey, Mark }
import ./news
import ./ticker { Ticker }

// The roll call reads a name in this many ticks.
const ticks_per_name = 4

// A journey waits for the toss, so that there's time to read the instructions.
pub type Phase = before_toss | running | paused

pub type App {
  pub readonly route_number: Int,
  pub readonly journey: Journey,
  pub readonly ticker: Ticker,
  pub phase: Phase = :before_toss,
  roll_call_ticks: Size = 0,
  // The best mark for each route's number and degree, since the program started.
  best_marks: Map<(Int, Degree), Mark> = Map(),
}
  // While any cap is owed its warning, the line shows an owed warning or a farewell.
  claim @ticker.puts_owed_first()
  // The line never warns of a cap that has settled.
  claim every each in @journey.flock.settled { @ticker.story != :nearly_spent(each.cap.graduate) }

pub type Command = climb | dive | widen | narrow | relieve_leader | call_most_tired | call(Graduate)

pub fn App.new(route_number: Int, degree: Degree) -> App {
  App { route_number, journey: Journey.new(route_number, degree), ticker: Ticker.new() }
}

// Gets ready for another flight at the same degree.
pub fn App.restart(edit self, route_number: Int) {
  claim @route_number == route_number and @journey.degree == old @journey.degree
  claim @best_marks == old @best_marks

  self = App { ..App.new(route_number, @journey.degree), best_marks: @best_marks }
}

pub fn App.choose(edit self, degree: Degree) {
  // Only the journey changes, and after the toss it's too late.
  claim self
    == if old @phase == :before_toss {
      App { ..old self, journey: Journey.new(old @route_number, degree) }
    } else {
      old self
    }

  if @phase == :before_toss { @journey = Journey.new(@route_number, degree) }
}

pub fn App.obey(edit self, command: Command) {
  // No command takes the flock any farther, moves a cap through the sky or changes its strength.
  claim @journey.distance == old @journey.distance and @journey.route == old @journey.route
  claim @journey.flock.settled == old @journey.flock.settled
  claim keeps_spots_and_strengths(@journey.flock.flying, old @journey.flock.flying)

  // Relieving the leader brings up the strongest cap in the next row.
  claim if command == :relieve_leader
      and (old @journey).is_flying()
      and @journey.flock.flying.size > 1 {
    is_rightful_leader(@journey.flock.flying[0], old @journey.flock.flying)
  }

  // No command disturbs a warning that's owed.
  claim if not (old @ticker).owed.is_empty() { @ticker == old @ticker }

  claim never panics
  claim terminates

  if not @journey.is_flying() { return }

  before = @journey
  match command {
    :climb => @journey.shape.climb()
    :dive => @journey.shape.dive()
    :widen => @journey.shape.widen()
    :narrow => @journey.shape.narrow()
    :relieve_leader => @journey.call_back(0)
    :call_most_tired => if @journey.flock.most_tired() is some(place) { @journey.call_back(place) }
    :call(graduate) => if @journey.flock.place_of(graduate) is some(place) {
      @journey.call_back(place)
    }
  }

  if news.between(before, @journey) is some(story) { @ticker.offer(story) }
}

pub fn App.names_read(self) -> Size { @roll_call_ticks / ticks_per_name }

// This is 0 until a flight of this route and degree has ended.
pub fn App.best_mark(self) -> Mark { @best_marks.get((@route_number, @journey.degree)) else 0 }

// These two are only for the claims below.
fn ticked(take journey: Journey) -> Journey {
  if not journey.is_over() { journey.tick() }
  journey
}

fn followed(take ticker: Ticker, before: Journey, after: Journey) -> Ticker {
  if not before.is_over() { ticker.tick(before, after) }
  ticker
}

pub fn App.tick(edit self) {
  claim @journey == ticked(old @journey)
  claim @ticker == followed(old @ticker, old @journey, @journey)

  // A flight's mark counts as soon as it ends, and only for its own route and degree.
  claim if @journey.is_over() and not (old @journey).is_over() {
    @best_mark() == max((old self).best_mark(), @journey.mark())
  } else {
    @best_marks == old @best_marks
  }

  claim every other: (Int, Degree) {
    other == (@route_number, @journey.degree)
      or @best_marks.get(other) == (old @best_marks).get(other)
  }

  claim never panics
  claim terminates

  if @journey.is_over() {
    if @names_read() < class_size { @roll_call_ticks += 1 }
    return
  }

  before = @journey
  @journey.tick()
  @ticker.tick(before, @journey)
  if @journey.is_over() {
    @best_marks[(@route_number, @journey.degree)] = max(@best_mark(), @journey.mark())
  }
}
