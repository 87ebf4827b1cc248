// Draws a table from above, with a label at each place. Tables run down the page, so that whole
// names fit beside them.
import unicode
import ./room { Shape, first_side_size }

// A line of the drawing: a slice of the table, and the text on each side of it.
data Row { left: Text = "", middle: Text, right: Text = "" }

const table_width = 13
const edges = "|           |"

fn left_label(labels: [Text], number: Int) -> Text {
  digits = "{labels.size}".size
  "{labels[number - 1]} {"{number}".pad_start(digits)}"
}

fn right_label(labels: [Text], number: Int) -> Text { "{number} {labels[number - 1]}" }

// Place 1 is at the top. With an even number of places, there's one at the bottom too.
fn round_rows(labels: [Text]) -> List<Row> {
  var rows: List<Row> = [
    Row { middle: right_label(labels, 1) },
    Row { middle: ".-------." },
    Row { middle: `/         \` },
  ]

  for row in 0..(labels.size - 1) / 2 {
    left = left_label(labels, labels.size - row)
    rows.push(Row { left, middle: edges, right: right_label(labels, row + 2) })
  }

  rows.push(Row { middle: `\         /` })
  rows.push(Row { middle: "'-------'" })
  if labels.size % 2 == 0 {
    rows.push(Row { middle: right_label(labels, labels.size / 2 + 1) })
  }

  rows
}

fn long_rows(labels: [Text]) -> List<Row> {
  end = Row { middle: "+-----------+" }
  side = first_side_size(labels.size)
  var rows: List<Row> = [end]
  for number in 1..=side {
    facing = 2 * side + 1 - number
    left = if facing <= labels.size { left_label(labels, facing) } else { "" }
    rows.push(Row { left, middle: edges, right: right_label(labels, number) })
  }

  rows + [end]
}

// `labels` has one for each place, in the order of their numbers.
pub fn draw_table(shape: Shape, labels: [Text]) -> Text {
  require 1 <= labels.size <= room.max_table_size

  rows = match shape {
    :round => round_rows(labels)
    :long => long_rows(labels)
  }

  // A long label above or below the table may stick out past the labels at its side.
  var center = 0
  for row in rows {
    center = max(center, unicode.display_width(row.left) + 1 + table_width / 2)
    center = max(center, unicode.display_width(row.middle) / 2)
  }

  var text = ""
  for row in rows {
    left = unicode.pad_start(row.left, center - unicode.display_width(row.middle) / 2 - 1)
    text.add("  {left} {row.middle} {row.right}".trim_end() + "\n")
  }

  text
}
