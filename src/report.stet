// Lays the spurs out as a table.
import unicode
import ./carrier { Name, are_unambiguous }
import ./formula
import ./hertz { to_kilohertz }
import ./mixing { Mixer, Source, drift_of, frequency_of, magnitude, order_of }
import ./survey { Spur }

pub fn table_of(spurs: [Spur], mixer: Mixer, names: [Name]) -> Text {
  proved require names.size == mixer.carriers.size and are_unambiguous(names)
  proved require every spur in spurs { mixer.is_answer(spur.frequency, spur.combination) }
  claim is_table_of(result, spurs, mixer.carriers, names)

  if spurs.is_empty() { return "No peak is above the floor.\n" }

  var rows: List<List<Text>> = [["spur kHz", "level", "order", "offset kHz", "combination"]]
  for at, spur in spurs {
    invariant are_rows_of(rows, spurs[..at], mixer.carriers, names)

    rows.push(row_of(spur, mixer, names))
  }

  unicode.format_table(rows, [:right, :right, :right, :right])
}

fn row_of(spur: Spur, mixer: Mixer, names: [Name]) -> List<Text> {
  proved require names.size == mixer.carriers.size and are_unambiguous(names)
  proved require mixer.is_answer(spur.frequency, spur.combination)
  claim is_row_of(result, spur, mixer.carriers, names)
  claim never panics

  // Nobody is shown an offset that's beyond the combination's window.
  claim if spur.combination is some(combination) {
    any offset: Int {
      result[3] == fixed_point_text(offset, 3)
        and magnitude(offset) <= mixer.tolerance + drift_of(mixer.carriers, combination)
    }
  }

  kilohertz = to_kilohertz(spur.frequency).text()
  level = F64(spur.level).to_fixed(2)
  combination = spur.combination else return [kilohertz, level, "-", "-", "unexplained"]

  order = mixer.order(combination)
  offset = to_kilohertz(spur.frequency - mixer.frequency(combination))
  [kilohertz, level, "{order}", offset.text(), formula.write(combination, names)]
}

// The library's layout has no claims, so this says only which cells it was given.
pub spec fn is_table_of(text: Str, spurs: [Spur], carriers: [Source], names: [Name]) -> Bool {
  if spurs.size == 0 { return text == "No peak is above the floor.\n" }

  any rows: List<List<Text>> {
    are_rows_of(rows, spurs, carriers, names)
      and text == unicode.format_table(rows, [:right, :right, :right, :right])
  }
}

spec fn are_rows_of(rows: [List<Text>], spurs: [Spur], carriers: [Source], names: [Name]) -> Bool {
  rows.size == 1 + spurs.size
    and rows[0] == ["spur kHz", "level", "order", "offset kHz", "combination"]
    and every at, spur in spurs { is_row_of(rows[1 + at], spur, carriers, names) }
}

spec fn is_row_of(row: [Text], spur: Spur, carriers: [Source], names: [Name]) -> Bool {
  row.size == 5
    and row[0] == fixed_point_text(spur.frequency, 3)
    and row[1] == F64(spur.level).to_fixed(2)
    and match spur.combination {
      none => row[2] == "-" and row[3] == "-" and row[4] == "unexplained"
      some(combination) => row[2] == signed_decimal(order_of(combination))
        and row[3] == fixed_point_text(spur.frequency - frequency_of(carriers, combination), 3)
        and row[4] == formula.written(combination, names)
    }
}
