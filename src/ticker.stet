// Which story has the line of commentary under the picture, and for how long.
import ./cap { Cap }
import ./class { Graduate }
import ./journey { Journey }
import ./news { Story }
import ./wording

const reading_ticks = 30

// A cap that turns red is owed the line for this many ticks in a row.
const owed_ticks = 15

// Shows one story at a time, until it's been read or is replaced.
pub type Ticker {
  pub readonly story: Story? = none,
  age: Size = 0,
  // The caps that are owed a warning, including one whose warning is on the line.
  pub readonly owed: List<Graduate> = [],
}

spec fn Ticker.shows_farewell(self) -> Bool { @story is some(:farewell(_, _)) }

pub spec fn Ticker.puts_owed_first(self) -> Bool {
  @owed.is_empty()
    or @shows_farewell()
    or @story is some(:nearly_spent(graduate)) and @owed.has(graduate)
}

pub fn Ticker.new() -> Ticker { Ticker { story: :toss } }

// What the line says at this moment of the journey that it's following.
pub fn Ticker.line(self, journey: Journey) -> Text {
  if @story is some(shown) { wording.line(shown, journey) } else { "" }
}

// Whether the line has a farewell or an owed warning, which only a farewell can cut short.
fn Ticker.is_held(self) -> Bool {
  @story is some(:farewell(_, _)) or @story is some(:nearly_spent(graduate)) and @owed.has(graduate)
}

// A story doesn't interrupt a more pressing one.
pub fn Ticker.offer(edit self, story: Story) {
  if @is_held() and story.urgency() != :farewell { return }
  if @story is some(shown) and Int(shown.urgency()) > Int(story.urgency()) { return }
  @show(story)
}

fn Ticker.show(edit self, story: Story) {
  @story = story
  @age = 0
}

// Follows a journey through one tick.
pub fn Ticker.tick(edit self, before: Journey, after: Journey) {
  claim @puts_owed_first()

  // A red cap is owed its warning from when it turns red until that has had its 15th tick. The
  // numbers here and below are the rule's, so that a change to the code's can't change both.
  claim every graduate: Graduate {
    is_told = old @story == :nearly_spent(graduate) and old @age + 1 >= 15
    is_due = not is_fading_in_flight(graduate, before) or (old @owed).has(graduate) and not is_told
    @owed.has(graduate) == (is_fading_in_flight(graduate, after) and is_due)
  }

  // Only a farewell cuts an owed warning short.
  claim if (old @story) is some(:nearly_spent(graduate)) {
    if (old @owed).has(graduate) and is_fading_in_flight(graduate, before) and @owed.has(graduate) {
      @shows_farewell() or @story == old @story and @age == old @age + 1
    }
  }

  // A warning that takes the line has all its time ahead of it, and no weaker cap is waiting.
  claim if @story is some(:nearly_spent(graduate)) and @story != old @story {
    @age == 0 and is_weakest(graduate, @owed, after.flock.flying)
  }

  // A farewell doesn't wait for any warning.
  claim if after.flock.settled.size > before.flock.settled.size { @shows_farewell() }

  // A warning is of a cap that's still flying, unless it was up already and nobody has settled.
  claim every each in after.flock.settled {
    @story != :nearly_spent(each.cap.graduate)
      or @story == old @story and after.flock.settled.size <= before.flock.settled.size
  }

  // Time passes first, so that a story that has had its time can't keep a new one off the line.
  @grow_older()
  @pay_off(after)
  @clear_if_read()

  // News comes before owed warnings, which wait for a farewell and replace anything else.
  if news.between(before, after) is some(story) { @offer(story) }

  // This is asked before enrolling, so that a cap that turns red again can't count its last
  // warning's time.
  is_held = @is_held()
  @enroll(before, after)
  if not is_held { @warn_of_weakest(after) }
}

fn Ticker.grow_older(edit self) {
  if @age < reading_ticks { @age += 1 }
}

// A cap is owed nothing once its warning has had its time, or it's no longer fading in flight. This
// goes by the story on the line, so that mustn't have been cleared yet.
fn Ticker.pay_off(edit self, journey: Journey) {
  told = if @age >= owed_ticks { @story } else { none }
  @owed.retain(each => told != :nearly_spent(each) and is_fading_in_flight(each, journey))
}

fn Ticker.clear_if_read(edit self) {
  if @age >= reading_ticks { @story = none }
}

// Each cap that has just turned red is owed a warning.
fn Ticker.enroll(edit self, before: Journey, after: Journey) {
  @owed += Graduate.all.filter(each => {
    is_fading_in_flight(each, after) and not is_fading_in_flight(each, before)
  })
}

fn Ticker.warn_of_weakest(edit self, journey: Journey) {
  if weakest(@owed, journey.flock.flying) is some(graduate) { @show(:nearly_spent(graduate)) }
}

fn is_fading_in_flight(graduate: Graduate, journey: Journey) -> Bool {
  claim result
    == (journey.distance < 1440 and any flier in journey.flock.flying {
      flier.graduate == graduate and flier.strength <= 7500
    })

  if not journey.is_flying() { return false }
  journey.flock.flying.any(flier => flier.graduate == graduate and flier.condition() == :fading)
}

spec fn is_weakest(graduate: Graduate, among: [Graduate], flying: [Cap]) -> Bool {
  among.has(graduate) and any flier in flying {
    flier.graduate == graduate and every other in flying {
      if among.has(other.graduate) { flier.strength <= other.strength }
    }
  }
}

// Of equals, it's the one whose place comes first.
fn weakest(among: [Graduate], flying: [Cap]) -> Graduate? {
  claim (result is none) == every flier in flying { not among.has(flier.graduate) }
  claim if result is some(graduate) { is_weakest(graduate, among, flying) }

  flying.filter(flier => among.has(flier.graduate)).min_by(flier => flier.strength)?.graduate
}
