// The steeples, squalls and winds between Commencement and Cape Gown. A route is measured in miles,
// which are columns of the screen, and the same number and degree always give the same route.
import random
import ./degree { leg_count }
import ./sky { levels }
import ./statue
import ./wind { Wind }

pub const length = statue.last_column

// The route is cut into stretches this long, each with one passage in its middle. That puts every
// passage well away from the statues.
pub const stretch = 40
const stretch_count = length / stretch

// It's also cut into legs this long, each with one wind.
pub const leg = length / leg_count

// The tightest V is three levels tall, so this leaves a level to spare on each side.
pub const min_gap = 5

// Neither a steeple nor a squall takes more levels than this, which leaves time to get from over
// one to under the other.
const max_reach = 10

// The clear levels are `floor..roof`. A steeple fills those below, and a squall those above.
pub data Passage { floor: Size, roof: Size } where floor + min_gap <= roof <= levels

// A route only has passages like this, and journey.tests flies from each of them to each other. The
// numbers are the rule's, so that a change to `max_reach` or `min_gap` can't change both.
pub fn Passage.is_within_reach(self) -> Bool {
  @floor <= 10 and levels - @roof <= 10 and @roof - @floor >= 5
}

// `toll` is the extra strength that a cap spends in each tick there.
pub table Air | toll: Size {
  calm        | 0
  squall      | 600
  steeple     | 2500
}

pub data Route { passages: List<Passage>, winds: List<Wind> = [] }

pub const open_sky = Passage { floor: 0, roof: levels }

// The gaps get narrower toward the south.
fn random_passage(edit rng: random.Rng, index: Size) -> Passage {
  require index < stretch_count

  gap = min_gap + 5 * (stretch_count - 1 - index) / stretch_count + rng.below(3)
  floor = match rng.below(4) {
    0 => min(levels - gap, max_reach)
    1 => 0
    else => rng.between(2, levels - gap - 2)
  }

  roof = if floor + gap >= levels - 1 { levels } else { max(floor + gap, levels - max_reach) }
  Passage { floor, roof }
}

pub spec fn Route.is_fair(self) -> Bool {
  @passages.size == stretch_count
    and @passages[0] == open_sky
    and every passage in @passages { passage.is_within_reach() }
}

pub fn Route.new(edit rng: random.Rng) -> Route {
  claim result.is_fair()

  var passages = List<Passage>()
  for index in 0..stretch_count {
    // There's room to get used to the keys at first, and a breather now and then.
    is_open = index < 2 or index % (if index < stretch_count / 3 { 2 } else { 5 }) == 1
    passages.push(if is_open { open_sky } else { random_passage(edit rng, index) })
  }

  Route { passages }
}

// The sky is open before the route starts and after it ends.
pub fn Route.passage_at(self, column: Int) -> Passage {
  @passages.get(column.floor_div(stretch)) else open_sky
}

// The air is still before the route starts and after it ends.
pub fn Route.wind_at(self, column: Int) -> Wind {
  claim result == if 0 <= column < 120 * @winds.size { @winds[column / 120] } else { :still }

  @winds.get(column.floor_div(leg)) else :still
}

// How many columns this is past the middle of its passage. It's negative before the middle.
pub fn past_middle(column: Int) -> Int { column.floor_mod(stretch) - stretch / 2 }

// A steeple widens from its tip, and a squall from its foot.
pub fn steeple_radius(below_tip: Size) -> Int { min((below_tip + 1) / 3, 2) }
fn squall_radius(above_foot: Int) -> Int { min(4 + above_foot, 7) }

// This is inline so that each caller proves that its level can't overflow the arithmetic.
pub inline fn Route.air_at(self, column: Int, level: Int) -> Air {
  // Every column has at least five clear levels together.
  claim if @passage_at(column).floor <= level < @passage_at(column).roof { result == :calm }

  passage = @passage_at(column)
  aside = past_middle(column).abs()
  has_steeple = passage.floor > 0
  if has_steeple and level < passage.floor and aside <= steeple_radius(passage.floor - 1 - level) {
    return :steeple
  }

  if level >= passage.roof and aside <= squall_radius(level - passage.roof) { return :squall }
  :calm
}
