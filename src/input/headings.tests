import random
import unicode
import ../input
import ../testing/reading {
  Column, actions_in, ann_signs_up, naming, plain_reading, respell, row_with, similar_columns,
  usual_name,
}
import ./layout { Field, Layout }

test "in a CSV, an empty cell doesn't hide the value under another spelling of its heading" {
  text = "time,event,user_id,userId,anonymous_id,anonymousId,source\n"
    + "1772442000,sign up,,ann,NULL,d1,ads\n"
  expect input.parse(text, Layout {}).actions == [ann_signs_up()]
}

test "a column that's named exactly is read, whatever is beside it" (seed: u64) {
  var rng = random.new(seed)
  field = each(Field.all)
  columns = similar_columns(edit rng, "my_id")
  text = row_with(field, columns).csv()
  for column in columns {
    expect actions_in(text, naming(field, column.heading)) == plain_reading(field, column.cell)
  }
}

// The cell that a row gives for a name that isn't both given in an option and exactly a heading.
fn expected_cell(columns: [Column], name: Str) -> Text {
  plain = columns.filter(column => not column.heading.starts_with("_"))
  tried = (if plain.is_empty() { columns } else { plain }).sorted_by(it => it.heading != name)
  tried.map(column => column.cell).first_where(cell => cell != "") else ""
}

test "of similar headings, the exact one is tried first, and an underscore is a last resort" (
  seed: u64,
) {
  var rng = random.new(seed)
  field = each(Field.all)
  names = field.usual_names.words().list()
  name = names[rng.below(names.size)]
  columns = similar_columns(edit rng, name)
  text = row_with(field, columns).csv()
  expected = plain_reading(field, expected_cell(columns, name))
  expect actions_in(text) == expected
  if columns.all(column => column.heading != name) {
    expect actions_in(text, naming(field, name)) == expected
  }
}

// Every character that Unicode calls white space.
const white_space = "\t\n\u{b}\u{c}\r \u{85}\u{a0}\u{1680}\u{2000}\u{2001}\u{2002}\u{2003}\u{2004}"
  + "\u{2005}\u{2006}\u{2007}\u{2008}\u{2009}\u{200a}\u{2028}\u{2029}\u{202f}\u{205f}\u{3000}"

test "any white space, around a heading or inside it, is as good as none" {
  space = each(white_space.char_list())
  for field in Field.all {
    name = usual_name(field)
    for at in 0..=name.size {
      column = Column { heading: "\"{name[..at]}{space}{name[at..]}\"", cell: "1772443000" }
      expect actions_in(row_with(field, [column]).csv()) == plain_reading(field, column.cell)
    }
  }
}

test "white space around headings never changes which of them is read" (seed: u64) {
  var rng = random.new(seed)
  field = each(Field.all)
  name = usual_name(field)
  columns = similar_columns(edit rng, name)
  spaces = white_space.char_list().map(space => "{space}") + [""]
  padded = columns.map(column => {
    heading = spaces[rng.below(spaces.size)] + column.heading + spaces[rng.below(spaces.size)]
    Column { ..column, heading: "\"{heading}\"" }
  })

  plain_text = row_with(field, columns).csv()
  padded_text = row_with(field, padded).csv()
  expect actions_in(padded_text) == actions_in(plain_text)
  for at, column in columns {
    expected = actions_in(plain_text, naming(field, column.heading))
    expect actions_in(padded_text, naming(field, column.heading)) == expected
    expect actions_in(padded_text, naming(field, padded[at].heading.trim_chars(`"`))) == expected
  }
}

fn is_found(name: Str, heading: Str) -> Bool {
  actions_in(row_with(:source, [Column { heading, cell: "ads" }]).csv(), naming(:source, name))
    == plain_reading(:source, "ads")
}

test "case is ignored in every alphabet" {
  for pair in unicode.case_pairs().chunks(2) {
    letters = pair.map(code => Char.of(u32(code)) else panic("it's a character"))
    expect is_found("{letters[0]}", heading: "{letters[1]}")
  }

  expect is_found("straße", heading: "STRASSE") and is_found("πηγής", heading: "ΠΗΓΉΣ")
}

test "accents matter, but not whether they're typed as characters of their own" {
  expect not is_found("evenement", heading: "Événement") and not is_found("é", heading: "è")
  expect is_found("événement", heading: "E\u{301}ve\u{301}nement")
}

test "a JSON line picks among its keys as a CSV does, but an underscore has to be named" (
  seed: u64,
) {
  var rng = random.new(seed)
  field = each(Field.all)
  name = usual_name(field)
  columns = similar_columns(edit rng, name)
  plain = columns.filter(column => not column.heading.starts_with("_"))
  padding = ["", " ", "\t", "\u{a0}"][rng.below(4)]
  line =
    row_with(field, columns.map(it => Column { ..it, heading: padding + it.heading })).json_lines()
  expect actions_in(line) == actions_in(row_with(field, plain).csv())
  for given in [name[..], "_{name}", respell(edit rng, name)] + columns.map(it => it.heading[..]) {
    readable = if columns.any(column => column.heading == given) { columns } else { plain }
    expect actions_in(line, naming(field, given))
      == actions_in(row_with(field, readable).csv(), naming(field, given))
  }
}
