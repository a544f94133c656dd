// The last screen, where the names are read out one by one.
import extra/term_ui as ui
import extra/tui { Style }
import ./class { Graduate, class_size }
import ./journey { Journey, Landing, Mark }

fn verdict(arrivals: Size) -> Str {
  match arrivals {
    0 => "The statues have never been so well educated."
    1..=3 => "A pass is a pass."
    4..=6 => "Graduated with honorable mention."
    7..=8 => "Cum laude!"
    _ if arrivals < class_size => "Magna cum laude!"
    else => "Summa cum laude! Not one cap left behind."
  }
}

fn line(graduate: Graduate, landing: Landing) {
  (answer, color) = match landing {
    :cape_gown => ("Here! On the beach at Cape Gown.", tui.Color.green)
    :on_statue(perch) => ("Settled on {perch.title}, mile {perch.column()}.", tui.Color.cyan)
  }

  ui.canvas(height: :fixed(1), (edit frame) => {
    frame.put(0, 0, graduate.first_name, Style { bold: true })
    frame.put(6, 0, "{graduate.subject} ".pad_end(16, '.'), Style { dim: true })
    frame.put(23, 0, answer, Style { color })
  })
}

pub fn show(journey: Journey, route_number: Int, names_read: Size, best: Mark) {
  roll = journey.roll_call()
  arrivals = roll.count(((_, landing)) => landing == :cape_gown)
  ui.panel("Roll call for route {route_number} ({journey.degree.title})", height: :fill, () => {
    ui.column(gap: 1, padding: (4, 2), () => {
      ui.column(height: :fixed(class_size), () => {
        for (graduate, landing) in roll.first_items(names_read) { line(graduate, landing) }
      })

      if names_read >= class_size {
        ui.label("{arrivals} of {class_size} reached Cape Gown.")
        ui.label(verdict(arrivals), style: Style { color: :yellow, bold: true })
        ui.label("Mark: {journey.mark()} out of 100. Best for this route and degree: {best}.")
      }
    })
  })
}
