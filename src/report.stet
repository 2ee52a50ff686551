// Lays the spurs out as a table.
import unicode { Align }
import ./carrier { Name, are_unambiguous }
import ./formula
import ./hertz { to_kilohertz }
import ./mixing { Measures, Mixer, drift_of, frequency_of, magnitude, order_of }
import ./survey { Spur }

// Every column that a table may have, from left to right.
table Column  | heading: Str {
  frequency   | "spur kHz"
  level       | "level"
  ripples     | "ripples"
  order       | "order"
  offset      | "offset kHz"
  window      | "window kHz"
  combination | "combination"
}

// Which of the optional columns the table has.
pub data Layout { has_ripples: Bool, has_windows: Bool }

fn Layout.columns(self) -> List<Column> {
  Column.all.filter(column => match column {
    :ripples => @has_ripples
    :window => @has_windows
    :frequency | :level | :order | :offset | :combination => true
  })
}

pub fn table_of(spurs: [Spur], mixer: Mixer, names: [Name], layout: Layout) -> Text {
  proved require names.size == mixer.carriers.size and are_unambiguous(names)
  proved require every spur in spurs { mixer.is_answer(spur.frequency, spur.combination) }
  claim is_table_of(result, spurs, mixer, names, layout)

  if spurs.is_empty() { return "No peak is above the floor.\n" }

  columns = layout.columns()
  var rows: List<List<Text>> = [columns.map(column => "{column.heading}")]
  for at, spur in spurs {
    invariant are_rows_of(rows, spurs[..at], mixer, names, layout)
    invariant rows[0].size == columns.size
    invariant every place, column in columns { rows[0][place] == column.heading }

    rows.push(row_of(spur, mixer, names, columns))
  }

  unicode.format_table(rows, List.filled(columns.size - 1, Align.right))
}

fn row_of(spur: Spur, mixer: Mixer, names: [Name], columns: [Column]) -> List<Text> {
  proved require names.size == mixer.carriers.size and are_unambiguous(names)
  proved require mixer.is_answer(spur.frequency, spur.combination)
  claim result.size == columns.size
  claim every at, column in columns { is_cell_of(result[at], column.heading, spur, mixer, names) }
  claim never panics

  // Nobody is shown an offset that's beyond the window beside it, or the tolerance if nothing
  // drifts.
  claim spur.combination is none or any offset: Int {
    any window: Int {
      (every at, column in columns {
        (if column == :offset { result[at] == fixed_point_text(offset, 3) })
          and if column == :window { result[at] == fixed_point_text(window, 3) }
      })
        and magnitude(offset) <= window
        and if mixer.carriers.all(carrier => carrier.drift == 0) {
          magnitude(offset) <= mixer.tolerance
        }
    }
  }

  measures: Measures? = if spur.combination is some(found) { mixer.measure(found) } else { none }
  columns.map(column => match (column, measures) {
    (:frequency, _) => to_kilohertz(spur.frequency).text()
    (:level, _) => F64(spur.level).to_fixed(2)
    (:ripples, _) => "{spur.ripples}"
    (:order, some(found)) => "{found.order}"
    (:offset, some(found)) => to_kilohertz(spur.frequency - found.frequency).text()
    (:window, some(found)) => to_kilohertz(found.window).text()
    (:order | :offset | :window, none) => "-"
    (:combination, _) => if spur.combination is some(found) {
      formula.write(found, names)
    } else {
      "unexplained"
    }
  })
}

// The library's layout has no claims, so this says only which cells it was given.
pub spec fn is_table_of(
  text: Str,
  spurs: [Spur],
  mixer: Mixer,
  names: [Name],
  layout: Layout,
) -> Bool {
  if spurs.size == 0 { return text == "No peak is above the floor.\n" }

  any rows: List<List<Text>> {
    are_rows_of(rows, spurs, mixer, names, layout)
      and text == unicode.format_table(rows, List.filled(rows[0].size - 1, Align.right))
  }
}

spec fn are_rows_of(
  rows: [List<Text>],
  spurs: [Spur],
  mixer: Mixer,
  names: [Name],
  layout: Layout,
) -> Bool {
  rows.size == 1 + spurs.size
    and is_heading(rows[0], layout)
    and every at, spur in spurs { is_row_of(rows[1 + at], rows[0], spur, mixer, names) }
}

spec fn is_heading(row: [Text], layout: Layout) -> Bool {
  match (layout.has_ripples, layout.has_windows) {
    (false, false) => row == ["spur kHz", "level", "order", "offset kHz", "combination"]
    (false, true) =>
      row == ["spur kHz", "level", "order", "offset kHz", "window kHz", "combination"]
    (true, false) => row == ["spur kHz", "level", "ripples", "order", "offset kHz", "combination"]
    (true, true) =>
      row == ["spur kHz", "level", "ripples", "order", "offset kHz", "window kHz", "combination"]
  }
}

spec fn is_row_of(row: [Text], heading: [Text], spur: Spur, mixer: Mixer, names: [Name]) -> Bool {
  row.size == heading.size
    and every at, cell in row { is_cell_of(cell, heading[at], spur, mixer, names) }
}

// What's under a heading is the same whichever other columns there are.
spec fn is_cell_of(cell: Str, heading: Str, spur: Spur, mixer: Mixer, names: [Name]) -> Bool {
  if heading == "spur kHz" { return cell == fixed_point_text(spur.frequency, 3) }
  if heading == "level" { return cell == F64(spur.level).to_fixed(2) }
  if heading == "ripples" { return cell == signed_decimal(spur.ripples) }

  combination = spur.combination
    else return if heading == "combination" { cell == "unexplained" } else { cell == "-" }
  offset = spur.frequency - frequency_of(mixer.carriers, combination)
  window = mixer.tolerance + drift_of(mixer.carriers, combination)
  match heading {
    "order" => cell == signed_decimal(order_of(combination))
    "offset kHz" => cell == fixed_point_text(offset, 3)
    "window kHz" => cell == fixed_point_text(window, 3)
    "combination" => cell == formula.written(combination, names)
    else => false
  }
}
