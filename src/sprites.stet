// Draws the caps.
import extra/tui { Color, Frame, Style }
import ./cap { Cap }
import ./class { Graduate }
import ./journey { Journey }
import ./sky
import ./stage { Stage }

const felt: Color = :rgb(16, 16, 24)
const white: Color = :rgb(255, 255, 255)
const gold: Color = :rgb(176, 108, 0)
const amber: Color = :rgb(255, 190, 40)
const red: Color = :rgb(214, 30, 40)

// How a cap holds its board. The tassel trails on the left.
table Pose  | tassel: Str | back: Str | front: Str {
  level     | "╭"         | "▀"       | "▀"
  flutter   | "~"         | "▀"       | "▀"
  nose_up   | "≈"         | "▄"       | "▀"
  nose_down | "≈"         | "▀"       | "▄"
  struck    | "*"         | "╳"       | "╳"
}

fn draw_cap(
  edit frame: Frame,
  stage: Stage,
  column: Int,
  level: Int,
  graduate: Graduate,
  pose: Pose,
  crown: Color,
) {
  stage.sketch(edit frame, column - 2, level, pose.tassel, gold)
  stage.sketch(
    edit frame,
    column - 1,
    level,
    "{pose.back} {pose.front}",
    if pose == :struck { red } else { felt },
  )

  // Reversing the colors keeps the crown solid on a terminal that has none.
  ink = if crown == amber { felt } else { white }
  style = Style { color: crown, background: ink, reverse: true }
  stage.put(edit frame, column, level, "{graduate.initial}", style)
}

table crown_color(condition: cap.Condition) -> Color {
  :fresh  => felt
  :tired  => amber
  :fading => red
}

fn flying_pose(flier: Cap, journey: Journey) -> Pose {
  air = flier.air(journey.route, journey.distance)
  beat = journey.distance + Int(flier.graduate)
  if air == :steeple { return :struck }
  if air == :squall or flier.rough_ticks > 0 {
    return if beat % 2 == 0 { :nose_up } else { :nose_down }
  }

  if beat % 8 < 2 { :flutter } else { :level }
}

pub fn draw(edit frame: Frame, stage: Stage, journey: Journey) {
  stage.sketch(edit frame, journey.distance + 3, sky.nearest_cell(journey.shape.aim), "›", felt)
  for _, flier in reverse journey.flock.flying {
    column = flier.column(journey.distance)
    pose = flying_pose(flier, journey)
    draw_cap(
      edit frame,
      stage,
      column,
      flier.level(),
      flier.graduate,
      pose,
      crown_color(flier.condition()),
    )
  }
}
