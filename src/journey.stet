// One migration, from the toss to the roll call. It knows nothing of the screen or the clock.
import random
import ./cap { Strength, full_strength }
import ./class { Graduate, class_size }
import ./degree { Degree }
import ./flock { Flock, is_same_but_for_air }
import ./formation { Formation }
import ./route { Route }
import ./sky
import ./statue { Statue }

// After the last column, this many ticks are left for the caps to come down.
pub const landing_time = 40

type Distance = Int where 0 <= it <= route.length
type LandingTicks = Int where 0 <= it <= landing_time

pub type Journey {
  pub readonly degree: Degree,
  pub readonly route: Route,
  pub shape: Formation,
  pub readonly flock: Flock,
  // The column that the point of the formation has reached.
  pub readonly distance: Distance = 0,
  pub readonly landing_ticks: LandingTicks = 0,
}
  // Nobody is made to fly on with no strength left.
  claim every cap in @flock.flying { cap.strength > 0 }
  // The journey doesn't end early: any cap that's still flying then has reached Cape Gown.
  claim @landing_ticks == 0 or @distance == route.length or @flock.flying.is_empty()

// Some slept better than others the night before.
fn starting_strength(edit rng: random.Rng) -> Strength {
  claim 4 * result >= 3 * full_strength

  full_strength - rng.below(full_strength / 4)
}

pub fn Journey.new(number: Int, degree: Degree) -> Journey {
  claim never panics
  claim terminates
  claim result.route.is_fair()
  claim result.degree == degree and degree.allows(result.route.winds)
  claim result.distance == 0 and result.is_flying() and result.flock.flying.size == class_size
  claim every cap in result.flock.flying { 4 * cap.strength >= 3 * full_strength }

  var rng = random.new(number)
  shape = Formation.new(sky.levels / 2 * sky.cell)
  strengths = Graduate.all.map(_ => starting_strength(edit rng))
  var route = Route.new(edit rng)

  // The winds are drawn last, so that nothing else depends on the degree.
  route.winds = degree.random_winds(edit rng)
  Journey { degree, route, shape, flock: Flock.new(shape, strengths) }
}

// A route has the same steeples, squalls and starting strengths at every degree.
pub proof fn only_winds_differ(number: Int, one: Degree, other: Degree) {
  claim Journey.new(number, one).route.passages == Journey.new(number, other).route.passages
  claim Journey.new(number, one).flock == Journey.new(number, other).flock
}

pub fn Journey.is_flying(self) -> Bool {
  claim result == (@distance < statue.last_column and @flock.settled.size < class_size)

  @distance < route.length and not @flock.flying.is_empty()
}

pub fn Journey.is_over(self) -> Bool {
  // It isn't over while anyone is still on the way.
  claim if result { @distance == route.length or @flock.flying.is_empty() }

  @landing_ticks == landing_time
}

// Whether a cap that has worn out is still gliding toward a statue that's ahead.
fn Journey.is_gliding(self) -> Bool {
  @distance < route.length and @flock.settled.any(each => each.statue.column() > @distance)
}

// These two are only for claims. They tie each change in a journey to the rules that are proved in
// flock.stet, so that none of those can be skipped, or given the wrong route, distance or degree.
fn called_back(take flock: Flock, place: Size, degree: Degree) -> Flock {
  require place < flock.flying.size

  _ = flock.call_back(place, degree)
  flock
}

fn flown(take flock: Flock, now: Journey) -> Flock {
  flock.fly(now.shape, now.route, now.distance)
  flock.settle_exhausted(now.distance, now.degree)
  flock
}

// Sparing a cap doesn't change who gets which place, whether a call or a settling made the change.
pub proof fn only_rough_air_differs(now: Journey, place: Size, other: Degree) {
  claim if place < now.flock.flying.size {
    is_same_but_for_air(
      called_back(now.flock, place, now.degree).flying,
      called_back(now.flock, place, other).flying,
    )
  }

  claim is_same_but_for_air(
    flown(now.flock, now).flying,
    flown(now.flock, Journey { ..now, degree: other }).flying,
  )
}

pub fn Journey.call_back(edit self, place: Size) {
  require place < @flock.flying.size
  claim @flock
    == if (old self).is_flying() { called_back(old @flock, place, @degree) } else { old @flock }
  claim @degree == old @degree
  claim @route == old @route and @shape == old @shape and @ticks_used() == (old self).ticks_used()
  claim never panics
  claim terminates

  if @is_flying() { _ = @flock.call_back(place, @degree) }
}

spec fn Journey.ticks_used(self) -> Int { @distance + @landing_ticks }

pub fn Journey.tick(edit self) {
  // Both parts of `ticks_used` have a limit, so the journey always ends.
  claim (old self).is_over() or @ticks_used() == (old self).ticks_used() + 1

  // The flock pays once for each column, where it is now, and not at all after it has arrived.
  claim @flock == if (old self).is_flying() { flown(old @flock, self) } else { old @flock }
  claim @degree == old @degree
  claim @route == old @route and (not (old self).is_flying() or @distance == old @distance + 1)

  // No cap comes back from its statue.
  claim every cap in @flock.flying { (old @flock.flying).any(was => was.graduate == cap.graduate) }

  // A tick that panicked would be undone, and one that hung would freeze the screen.
  claim never panics
  claim terminates

  if @is_flying() {
    @distance += 1
    @shape.tick()
    @flock.fly(@shape, @route, @distance)
    @flock.settle_exhausted(@distance, @degree)
  } else if @is_gliding() {
    @distance += 1
  } else if not @is_over() {
    @landing_ticks += 1
  }
}

pub type Landing = cape_gown | on_statue(Statue)

fn Journey.landing_of(self, graduate: Graduate) -> Landing {
  settled = @flock.settled.first_where(each => each.cap.graduate == graduate) else return :cape_gown
  :on_statue(settled.statue)
}

// Where each cap landed, in alphabetical order.
pub fn Journey.roll_call(self) -> List<(Graduate, Landing)> {
  require @is_over()
  claim never panics
  claim result.size == class_size
  claim every at, entry in result { entry.0 == Graduate.all[at] and @is_true(entry.0, entry.1) }

  Graduate.all.map(graduate => (graduate, @landing_of(graduate)))
}

spec fn Journey.is_true(self, graduate: Graduate, landing: Landing) -> Bool {
  match landing {
    :cape_gown => @flock.flying.any(cap => cap.graduate == graduate)
    :on_statue(perch) =>
      @flock.settled.any(each => each.cap.graduate == graduate and each.statue == perch)
  }
}

pub type Mark = Int where 0 <= it <= 100

pub fn Journey.mark(self) -> Mark {
  require @is_over()
  claim result
    == 5 * @flock.flying.size + 45 * @flock.flying.sum(cap => cap.strength) / (11 * 30_000)

  arrivals = @flock.flying
  strength = arrivals.sum(cap => Int(cap.strength))
  5 * arrivals.size + 45 * strength / (class_size * full_strength)
}
