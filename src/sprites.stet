// Draws the caps.
import extra/tui { Color, Frame, Style }
import ./cap { Cap }
import ./class { Graduate }
import ./flock { Settled }
import ./journey { Journey }
import ./route
import ./sky
import ./stage { Stage, ground }
import ./town

const felt: Color = :rgb(16, 16, 24)
const white: Color = :rgb(255, 255, 255)
const pewter: Color = :rgb(110, 110, 122)
const silver: Color = :rgb(184, 184, 194)
const gold: Color = :rgb(176, 108, 0)
const amber: Color = :rgb(255, 190, 40)
const red: Color = :rgb(214, 30, 40)

// How a cap holds its board. The tassel trails on the left.
table Pose  | tassel: Str | back: Str | front: Str {
  level     | "╭"         | "▀"       | "▀"
  flutter   | "~"         | "▀"       | "▀"
  nose_up   | "≈"         | "▄"       | "▀"
  nose_down | "≈"         | "▀"       | "▄"
  struck    | "*"         | "╳"       | "╳"
}

fn draw_cap(
  edit frame: Frame,
  stage: Stage,
  spot: (Int, Int),
  graduate: Graduate,
  pose: Pose,
  crown: Color,
) {
  (column, level) = spot
  stage.sketch(edit frame, column - 2, level, pose.tassel, gold)
  stage.sketch(
    edit frame,
    column - 1,
    level,
    "{pose.back} {pose.front}",
    if pose == :struck { red } else { felt },
  )

  // Reversing the colors keeps the crown solid on a terminal that has none.
  ink = if crown == amber or crown == silver { felt } else { white }
  style = Style { color: crown, background: ink, reverse: true }
  stage.put(edit frame, column, level, "{graduate.initial}", style)
}

table crown_color(condition: cap.Condition) -> Color {
  :fresh  => felt
  :tired  => amber
  :fading => red
}

fn flying_pose(flier: Cap, journey: Journey) -> Pose {
  air = flier.air(journey.route, journey.distance)
  beat = journey.distance + Int(flier.graduate)
  if air == :steeple { return :struck }
  if air == :squall or flier.rough_ticks > 0 {
    return if beat % 2 == 0 { :nose_up } else { :nose_down }
  }

  if beat % 8 < 2 { :flutter } else { :level }
}

// Where a cap is after this many ticks of gliding from one (column, level) to another. It keeps
// pace with the flock until it's over its goal, and sinks no faster than a level in two ticks.
fn glide(from: (Int, Int), to: (Int, Int), ticks: Size) -> (Int, Int) {
  duration = max(max(to.0 - from.0, 2 * (from.1 - to.1).abs()), 1)
  level = from.1 + (to.1 - from.1) * min(ticks, duration) / duration
  (sky.approach(from.0, to.0, ticks), level)
}

// Caps that share a statue stack up on its head.
fn draw_settled(edit frame: Frame, stage: Stage, journey: Journey) {
  for order, each in journey.flock.settled {
    beneath = journey.flock.settled[..order].count(other => other.statue == each.statue)
    perch = (each.statue.column(), town.perch_level + beneath)
    start = (each.cap.column(each.distance), each.cap.level())
    spot = glide(start, perch, journey.distance + journey.landing_ticks - each.distance)
    pose: Pose = if spot == perch { :level } else { :nose_down }

    // In 16 colors, pewter is the same gray as a squall.
    crown = if journey.route.air_at(spot.0, spot.1) == :squall { silver } else { pewter }
    draw_cap(edit frame, stage, spot, each.cap.graduate, pose, crown)
  }
}

// Those who arrive line up along the beach, with the leader farthest out.
fn draw_arrivals(edit frame: Frame, stage: Stage, journey: Journey) {
  for place, flier in journey.flock.flying {
    towel = (route.length + 8 + 4 * (journey.flock.flying.size - 1 - place), ground + 1)
    spot = glide((flier.column(journey.distance), flier.level()), towel, 2 * journey.landing_ticks)
    draw_cap(edit frame, stage, spot, flier.graduate, :level, crown_color(flier.condition()))
  }
}

fn draw_formation(edit frame: Frame, stage: Stage, journey: Journey) {
  stage.sketch(edit frame, journey.distance + 3, sky.nearest_cell(journey.shape.aim), "›", felt)
  for _, flier in reverse journey.flock.flying {
    spot = (flier.column(journey.distance), flier.level())
    pose = flying_pose(flier, journey)
    draw_cap(edit frame, stage, spot, flier.graduate, pose, crown_color(flier.condition()))
  }
}

pub fn draw(edit frame: Frame, stage: Stage, journey: Journey) {
  draw_settled(edit frame, stage, journey)
  if journey.is_flying() {
    draw_formation(edit frame, stage, journey)
  } else {
    draw_arrivals(edit frame, stage, journey)
  }
}
