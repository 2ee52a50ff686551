// Lays the spurs out as a table.
import unicode { Align }
import ./carrier { Name, are_unambiguous }
import ./formula
import ./hertz { to_kilohertz }
import ./mixing { Mixer, drift_of, frequency_of, magnitude, order_of }
import ./survey { Spur }

// Which of the optional columns the table has.
pub data Columns { has_ripples: Bool, has_windows: Bool }

pub fn table_of(spurs: [Spur], mixer: Mixer, names: [Name], columns: Columns) -> Text {
  proved require names.size == mixer.carriers.size and are_unambiguous(names)
  proved require every spur in spurs { mixer.is_answer(spur.frequency, spur.combination) }
  claim is_table_of(result, spurs, mixer, names, columns)

  if spurs.is_empty() { return "No peak is above the floor.\n" }

  var heading: List<Text> = ["spur kHz", "level", "order", "offset kHz", "combination"]
  if columns.has_windows { heading.insert(4, "window kHz") }
  if columns.has_ripples { heading.insert(2, "ripples") }

  var rows: List<List<Text>> = [heading]
  for at, spur in spurs {
    invariant are_rows_of(rows, spurs[..at], mixer, names, columns)

    var row = row_of(spur, mixer, names, columns.has_windows)
    if columns.has_ripples { row.insert(2, "{spur.ripples}") }
    rows.push(row)
  }

  unicode.format_table(rows, List.filled(heading.size - 1, Align.right))
}

// All of a spur's cells but its count of ripples.
fn row_of(spur: Spur, mixer: Mixer, names: [Name], shows_window: Bool) -> List<Text> {
  proved require names.size == mixer.carriers.size and are_unambiguous(names)
  proved require mixer.is_answer(spur.frequency, spur.combination)
  claim is_row_of(result, spur, mixer, names, shows_window)
  claim never panics

  // Nobody is shown an offset that's beyond the window beside it, or the tolerance if nothing
  // drifts.
  claim spur.combination is none or any offset: Int {
    result[3] == fixed_point_text(offset, 3)
      and (if shows_window {
        any window: Int {
          result[4] == fixed_point_text(window, 3) and magnitude(offset) <= window
        }
      })
      and if mixer.carriers.all(carrier => carrier.drift == 0) {
        magnitude(offset) <= mixer.tolerance
      }
  }

  kilohertz = to_kilohertz(spur.frequency).text()
  level = F64(spur.level).to_fixed(2)
  combination = spur.combination else {
    if shows_window { return [kilohertz, level, "-", "-", "-", "unexplained"] }
    return [kilohertz, level, "-", "-", "unexplained"]
  }

  measures = mixer.measure(combination)
  order = "{measures.order}"
  offset = to_kilohertz(spur.frequency - measures.frequency).text()
  sum = formula.write(combination, names)
  if not shows_window { return [kilohertz, level, order, offset, sum] }
  [kilohertz, level, order, offset, to_kilohertz(measures.window).text(), sum]
}

// The library's layout has no claims, so this says only which cells it was given.
pub spec fn is_table_of(
  text: Str,
  spurs: [Spur],
  mixer: Mixer,
  names: [Name],
  columns: Columns,
) -> Bool {
  if spurs.size == 0 { return text == "No peak is above the floor.\n" }

  any rows: List<List<Text>> {
    are_rows_of(rows, spurs, mixer, names, columns)
      and text == unicode.format_table(rows, List.filled(rows[0].size - 1, Align.right))
  }
}

spec fn are_rows_of(
  rows: [List<Text>],
  spurs: [Spur],
  mixer: Mixer,
  names: [Name],
  columns: Columns,
) -> Bool {
  rows.size == 1 + spurs.size
    and is_heading(rows[0], columns)
    and every at, spur in spurs { is_whole_row_of(rows[1 + at], spur, mixer, names, columns) }
}

spec fn is_heading(row: [Text], columns: Columns) -> Bool {
  match (columns.has_ripples, columns.has_windows) {
    (false, false) => row == ["spur kHz", "level", "order", "offset kHz", "combination"]
    (false, true) =>
      row == ["spur kHz", "level", "order", "offset kHz", "window kHz", "combination"]
    (true, false) => row == ["spur kHz", "level", "ripples", "order", "offset kHz", "combination"]
    (true, true) =>
      row == ["spur kHz", "level", "ripples", "order", "offset kHz", "window kHz", "combination"]
  }
}

// Apart from the count, a row is the same with and without the column of ripples.
spec fn is_whole_row_of(
  row: [Text],
  spur: Spur,
  mixer: Mixer,
  names: [Name],
  columns: Columns,
) -> Bool {
  if not columns.has_ripples {
    return is_row_of(row, spur, mixer, names, columns.has_windows)
  }

  row.size > 2
    and row[2] == signed_decimal(spur.ripples)
    and is_row_of(row[..2] + row[3..], spur, mixer, names, columns.has_windows)
}

spec fn is_row_of(
  row: [Text],
  spur: Spur,
  mixer: Mixer,
  names: [Name],
  shows_window: Bool,
) -> Bool {
  last = if shows_window { 5 } else { 4 }
  row.size == last + 1
    and row[0] == fixed_point_text(spur.frequency, 3)
    and row[1] == F64(spur.level).to_fixed(2)
    and match spur.combination {
      none => (every cell in row[2..last] { cell == "-" }) and row[last] == "unexplained"
      some(combination) => row[2] == signed_decimal(order_of(combination))
        and row[3]
          == fixed_point_text(spur.frequency - frequency_of(mixer.carriers, combination), 3)
        and row[last] == formula.written(combination, names)
        and if shows_window {
          row[4] == fixed_point_text(mixer.tolerance + drift_of(mixer.carriers, combination), 3)
        }
    }
}
