// Draws the square as text.
import ./hours { Hour, closing, opening }
import ./square { Patch, column_letters, columns, rows }
import ./world { World }

const overview_cell_width = 10
const count_cell_width = 3
const hour_cell_width = 4
const label_width = 14
const chart_width = 2 + columns * count_cell_width

// Draws a header and a line for each row, with every cell `width` characters wide.
fn grid(width: Int, cell: fn(Patch) -> Text) -> List<Text> {
  var header = "  "
  for letter in column_letters.chars { header.add("{letter}".pad_start(width)) }

  var lines: List<Text> = [header]
  for row in 0..rows {
    var line = " {row + 1}"
    for column in 0..columns { line.add(cell(row * columns + column).pad_start(width)) }
    lines.push(line.trim_end())
  }

  lines
}

fn overview_cell(world: World, patch: Patch) -> Text {
  perch = if square.is_perch(patch) { "^" } else { "" }
  if world.market.stall_at(patch) is some(stall) { return "{perch}{stall.name.upper_ascii()}" }
  landmark = square.landmark_at(patch) else return ".".repeat(square.footfall(patch))
  "{perch}{landmark.name}"
}

fn bin_mark(bins: [Patch], patch: Patch) -> Str {
  if bins.has(patch) { "*" } else { " " }
}

// The stalls, landmarks and bins, as the `map` command shows them.
pub fn overview(world: World, bins: [Patch]) -> Text {
  legend = "  STALLS are in capitals, ^ is a perch and * a bin. More dots, more passers-by."
  lines = grid(overview_cell_width, patch => overview_cell(world, patch) + bin_mark(bins, patch))
  (lines + [legend]).join("\n")
}

// A cell has room for two characters, so 300 to 399 is shown as "3h", and 1,000 or more as "##".
table count_cell(count: Int) -> Text {
  0         => "."
  1..=99    => "{count}"
  100..=999 => "{count / 100}h"
  else      => "##"
}

// The lines of a small map that has a number on each patch.
pub fn counts(title: Str, count: fn(Patch) -> Int) -> List<Text> {
  ["    {title}"] + grid(count_cell_width, patch => count_cell(count(patch)))
}

// A line of a table that has a column for each hour.
pub fn hourly(title: Str, count: fn(Hour) -> Int) -> Text {
  var line = title.pad_end(label_width)
  for hour in opening..closing { line.add(count_cell(count(hour)).pad_start(hour_cell_width)) }
  line
}

// A table with a column for each hour, and a row for each title. Its figures have to add up, so
// they aren't shortened, and the columns widen if they must.
pub fn hourly_in_full(series: [(Text, List<Int>)]) -> Text {
  var width = hour_cell_width
  for (_, figures) in series {
    for figure in figures { width = max(width, " {figure}".size) }
  }

  lines = series.map(((title, figures)) => {
    cells = figures.map(figure => (if figure == 0 { "." } else { "{figure}" }).pad_start(width))
    title.pad_end(label_width) + cells.join("")
  })

  lines.join("\n")
}

pub fn side_by_side(charts: [List<Text>]) -> Text {
  var lines = List<Text>()
  for index in 0..rows + 2 {
    line = charts.map(chart => chart[index].pad_end(chart_width)).join("   ")
    lines.push(line.trim_end())
  }

  lines.join("\n")
}

test "a chart keeps its columns, however large the counts" {
  amounts = [0, 7, 99, 100, 999, 1000, 123_456]
  expect counts("T", patch => amounts[patch % columns])[2] == " 1  .  7 99 1h 9h ## ##"
}

test "a table in full widens all of its columns for a figure of 1,000 or more" {
  expect hourly_in_full([("A", [0, 100, 999])]) == "A                . 100 999"
  expect hourly_in_full([("A", [0, 999]), ("B", [7, 1000])])
    == "A                 .  999\nB                 7 1000"
}
