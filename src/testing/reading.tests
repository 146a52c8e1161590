// Helpers for the tests of input.stet and the modules in input/.
import random
import ../activity { Action }
import ../input { parse }
import ../input/layout { Field, Layout }
import ./helpers { hour }
import ./sheets { Sheet }

pub fn problem_with(text: [u8], layout: Layout = Layout {}) -> Text {
  _ = parse(text, layout) catch e { return e.message }
  "no problem"
}

// Returns none if the file is refused.
pub fn actions_in(text: Str, layout: Layout = Layout {}) -> List<Action>? {
  (parse(text, layout) catch _ { return none }).actions
}

pub fn naming(field: Field, name: Str) -> Layout {
  Layout { columns: Map.of_pairs([(field, "{name}")]) }
}

pub fn usual_name(field: Field) -> Text { field.usual_names.words().list()[0] }

pub fn ann_signs_up() -> Action {
  Action { time: hour(9), name: "sign up", account: "ann", device: "d1", source: "ads" }
}

pub data Column { heading: Text, cell: Text }

pub fn one_row(columns: [Column]) -> Sheet {
  Sheet { headings: columns.map(it => it.heading), rows: [columns.map(it => it.cell)] }
}

// Returns a row that has these columns for the field, and the other fields under their usual names.
pub fn row_with(field: Field, columns: [Column]) -> Sheet {
  others = Field.all
    .filter(other => other != field)
    .map(other => Column { heading: usual_name(other), cell: "1772442000" })

  one_row(others[..2] + columns + others[2..])
}

// Returns what's read from a row in which the field has just this cell, under its usual name.
pub fn plain_reading(field: Field, cell: Str) -> List<Action>? {
  actions_in(row_with(field, [Column { heading: usual_name(field), cell }]).csv())
}

// Changes the case of some letters, and puts underscores and spaces between them.
pub fn respell(edit rng: random.Rng, name: Str) -> Text {
  var spelling = ""
  for letter in name.replace("_", "").chars {
    if spelling != "" { spelling += ["", "", "", "_", " "][rng.below(5)] }
    spelling += if rng.below(3) == 0 { "{letter}".upper_ascii() } else { "{letter}" }
  }

  spelling
}

// Draws columns whose headings are different spellings of the name, in any order. Each has a cell
// of its own that would suit any field, or else an empty one.
pub fn similar_columns(edit rng: random.Rng, name: Str) -> List<Column> {
  var headings = List<Text>()
  for _ in 0..=rng.below(5) {
    spelling = if rng.below(3) == 0 { "{name}" } else { respell(edit rng, name) }
    headings.push_unique(["", "", "_", "__"][rng.below(4)] + spelling)
  }

  List.filled_by(headings.size, at => {
    Column { heading: headings[at], cell: if rng.below(3) == 0 { "" } else { "177244300{at}" } }
  })
}
