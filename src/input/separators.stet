// Settles a CSV's separator by its header alone.
import csv
import ./headings { Name }
import ./layout { Field, Layout }

const candidates: [csv.Separator; 4] = [',', ';', '\t', '|']

// Takes the first separator with which the header has the required columns. If there's none, the
// one that comes closest lets the refusal name the column that's really missing.
pub fn find(layout: Layout, text: Str) -> csv.Separator {
  // The guess stands only if the header is broken with every separator, and words that refusal.
  var best = csv.guess_separator(text.trim_start().cut('\n').0), most = -1
  for separator in candidates {
    count = required_columns_in(layout, text, separator) else continue
    if count > most { (best, most) = (separator, count) }
  }

  best
}

// Returns none if the header isn't valid CSV with that separator.
fn required_columns_in(layout: Layout, text: Str, separator: csv.Separator) -> Int? {
  var rows = csv.reader(text, separator)
  _ = rows.next() catch _ { return none }
  header = rows.row.map(heading => Name(heading))
  Field.all.count(field => field.is_required and not layout.positions_for(field, header).is_empty())
}
