// Reads a file of actions, in CSV or JSON Lines.
import csv
import ./activity { Action }
import ./input/cells
import ./input/csv_file
import ./input/json_lines
import ./input/layout { InputError, Layout, line_error }
import ./warnings { QuoteWatch }

pub data Contents { actions: List<Action>, quotes: QuoteWatch = QuoteWatch() }

pub fn parse(bytes: [u8], layout: Layout) -> Contents {
  claim if succeeds {
    bytes.utf8() is some(whole)
      and result.actions.size == row_count(layout, whole.trim_prefix("\u{feff}"))
  }

  claim if succeeds { cells.has_no_stand_ins(layout, result.actions) }

  decoded = bytes.utf8() else fail InputError { message: "the file isn't UTF-8 text" }
  text = decoded.trim_prefix("\u{feff}")
  if text.trim_start().starts_with("\{") {
    return Contents { actions: json_lines.parse(text, layout) }
  }

  if text.trim_start().strip_prefix("[") is some(items) and items.trim_start().starts_with("\{") {
    fail InputError {
      message: "this is a JSON array. Export CSV, or JSON with one object per line",
    }
  }

  csv_file.parse(text, layout) catch csv.ParseError(e) {
    fail line_error(e.line, "{e.kind.message()}")
  }
}

spec fn row_count(layout: Layout, text: Str) -> Int {
  if text.trim_start().starts_with("\{") {
    text.lines().count(line => not line.is_blank())
  } else {
    csv_file.record_count(layout, text) - 1
  }
}
