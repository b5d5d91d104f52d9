// Draws the square as text.
import ./square { Patch, column_letters, columns, rows }

const plan_cell_width = 10

// Draws a header and a line for each row, with every cell `width` characters wide.
fn grid(width: Int, cell: fn(Patch) -> Text) -> List<Text> {
  var header = "  "
  for letter in column_letters.chars { header.add("{letter}".pad_start(width)) }

  var lines: List<Text> = [header]
  for row in 0..rows {
    var line = " {row + 1}"
    for column in 0..columns { line.add(cell(row * columns + column).pad_start(width)) }
    lines.push(line)
  }

  lines
}

fn plan_cell(patch: Patch) -> Text {
  landmark = square.landmark_at(patch) else return ".".repeat(square.footfall(patch))
  if landmark.is_perch { "^{landmark.name}" } else { landmark.name }
}

pub fn plan() -> Text {
  legend = "  ^ a perch. More dots, more passers-by."
  (grid(plan_cell_width, plan_cell) + [legend]).join("\n")
}
