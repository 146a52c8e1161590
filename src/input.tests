import random
import unicode
import ./testing/helpers { hour }
import ./testing/sheets { Sheet }
import ./input/layout { Field, Layout }

fn problem_with(text: [u8], layout: Layout = Layout {}) -> Text {
  _ = parse(text, layout) catch e { return e.message }
  "no problem"
}

fn naming(field: Field, name: Str) -> Layout {
  Layout { columns: Map.of_pairs([(field, "{name}")]) }
}

fn usual_name(field: Field) -> Text { field.usual_names.words().list()[0] }

fn ann_signs_up() -> Action {
  Action { time: hour(9), name: "sign up", account: "ann", device: "d1", source: "ads" }
}

test "columns are found by their usual names, in any order and style" {
  text = each(
    "timestamp,event,user_id,anonymous_id,source\n2026-03-02 09:00,sign up,ann,d1,ads\n",
    "\u{feff}UTM Source;Device ID;x;userId;Action;Time\r\nads;d1;;ann; sign up ;1772442000\r\n",
    "date\ttime\tevent\tuser_id\tdevice_id\tsource\n\n-\t1772442000\t\"sign up\"\tann\td1\tads",
  )
  expect parse(text, Layout {}).actions == [ann_signs_up()]
}

test "a separator that's only inside quoted cells isn't taken for the file's" {
  text = "time,event,user_id,title,page\r\n"
    + "2020-03-02,a,ann,\"x\r\n;,,\",\"x;,,,\"\r\n\r\n"
    + "2020-03-02,a,ann,\"x\r\n;,,,\",\"x\r\n;,,,,\"\r\n"
    + "2020-03-02,a,ann,\"x;,,,\",\"x\r\n\r\n;,,,,\"\r\n".repeat(2)
  expect parse(text, Layout {}).actions.size == 4
}

test "a heading of several lines doesn't decide the separator" {
  text = "\"page,\ntitle\";time;event;user_id\nHome;2020-03-02;a;ann\n"
  expect parse(text, Layout {}).actions.size == 1
}

test "a column that the user names is used in place of the usual one" {
  text = "time,event,user_id,email,device_id,source\n1772442000,sign up,7,ann,d1,ads\n"
  layout = naming(:account, "Email")
  expect parse(text, layout).actions == [ann_signs_up()]
}

test "a placeholder for a missing value isn't an ID" {
  missing = each("", " ", "NULL", "null", "\\N", "undefined", "None", "NaN", "N/A")
  text = "time,event,user_id,device_id,source\n1772442000,home,{missing},{missing},{missing}\n"
  expect parse(text, Layout {}).actions == [Action { time: hour(9), name: "home" }]
}

test "a missing column is refused, with the option that mends it" {
  expect problem_with("when,event,user_id\n")
    == `there's no column called "timestamp". Use --time-column to say which one has the time`
  expect problem_with("time,what,user_id\n").contains("--event-column")
  expect problem_with("time,event,who,device_id\n").contains("--account-column")
  expect problem_with("time,event,user_id\n") == "no problem"

  layout = naming(:source, "channel")
  expect problem_with("time,event,user_id,source\n", layout).contains(`called "channel"`)
}

test "a bad row is refused, with its line" {
  start = "time,event,user_id\n2026-03-02,\"two\nlines\",ann\n"
  expect problem_with(start + "soon,home,ann\n")
    == `line 4: "soon" isn't a time such as 2026-03-02T09:30:00Z`
  expect problem_with(start + "2026-03-02,home\n") == "line 4: it has 2 cells, and the header 3"
  expect problem_with(start + "2026-03-02,\"home,ann\n") == "line 4: a quote isn't closed"
}

test "a file that's empty or isn't text is refused" {
  expect problem_with("") == "the file is empty"
  expect problem_with([0xff, 0xfe]) == "the file isn't UTF-8 text"
}

test "JSON Lines may have numbers, nulls, nested members and rows with no action" {
  lines: List<Text> = [
    `{"timestamp":1772442000,"event":"sign up","user_id":null,"userId":"ann","anonymousId":"d1",`
      + `"context":{"campaign":{"source":"ads"}}}`,
    "",
    `{"timestamp":"2026-03-02T10:00:00Z","type":"identify","userId":7,"anonymousId":"d2"}`,
  ]
  expect parse(each("", "\u{feff}") + lines.join("\r\n"), Layout {}).actions
    == [ann_signs_up(), Action { time: hour(10), name: "", account: "7", device: "d2" }]
}

test "in JSON Lines, a blank or a placeholder doesn't hide the value under another name" {
  missing = each(`""`, `" "`, `"null"`, `"N/A"`)
  line = `{"timestamp":"","time":1772442000,"event":" ","action":"sign up",`
    + "\"user_id\":{missing},\"anonymous_id\":{missing},\"source\":{missing},"
    + `"userId":"ann","device_id":"d1","utm_source":"ads"}`
  expect parse(line, Layout {}).actions == [ann_signs_up()]
}

test "in a CSV, an empty cell doesn't hide the value under another spelling of its heading" {
  text = "time,event,user_id,userId,anonymous_id,anonymousId,source\n"
    + "1772442000,sign up,,ann,NULL,d1,ads\n"
  expect parse(text, Layout {}).actions == [ann_signs_up()]
}

test "an account_id with no user_id beside it might be a person or a company, so the user is asked" {
  text = each(
    "time,event,user_id,account_id\n1772442000,home,,acme\n",
    "\n" + `{"time":1772442000,"event":"home","user_id":null,"account_id":"acme"}`,
  )
  expect problem_with(text)
    == "line 2: it has an account_id but no user ID."
      + " Use --account-column to say which of them stands for one person"

  (column, account) = each(("user_id", none), ("account_id", some("acme")))
  expect parse(text, naming(:account, column)).actions
    == [Action { time: hour(9), name: "home", account }]
}

test "no row's ID is overlooked, and people's IDs are never mixed with companies'" (seed: u64) {
  var rng = random.new(seed), names: List<Text> = ["user_id", "userId", "account_id"]
  rng.shuffle(edit names)
  headings = names[..1 + rng.below(3)]
  rows = List.filled_by(1 + rng.below(3), row => headings.map(heading => {
    id = if heading == "account_id" { "company{row}" } else { "person{row}" }
    if rng.below(2) == 0 { id } else if rng.below(2) == 0 { "" } else { "null" }
  }))

  kind = if headings == ["account_id"] { "company" } else { "person" }
  ids = rows.map(row => row.first_where(cell => cell.starts_with(kind)).map(cell => "{cell}"))
  would_lose_an_id = any index, row in rows {
    ids[index] is none and row.any(cell => cell != "" and cell != "null")
  }

  sheet = Sheet {
    headings: ["time", "event"] + headings,
    rows: rows.map(row => ["1772442000", "home"] + row),
  }

  for text in sheet.both_formats() {
    if would_lose_an_id {
      expect problem_with(text).contains("--account-column")
    } else {
      expect parse(text, Layout {}).actions.map(action => action.account) == ids
    }
  }
}

// Returns a member's JSON, or none to leave it out. It's `value` in a third of the draws.
fn draw_member(edit rng: random.Rng, value: Str) -> Text? {
  [none, some("null"), some(`" "`), some(`"N/A"`), "\"{value}\"", "\"{value}\""][rng.below(6)]
}

test "each of the source's names is tried nested and then flat, before the next" (seed: u64) {
  var rng = random.new(seed), members = List<Text>(), sources = List<Text>()
  places = [
    (`"source":`, ""),
    (`"utm_source":`, ""),
    (`"properties":{"utm_source":`, "}"),
    (`"properties.utm_source":`, ""),
    (`"context":{"campaign":{"source":`, "}}"),
    (`"context.campaign.source":`, ""),
  ]
  for rank, (before, after) in places {
    member = draw_member(edit rng, "source{rank}") else continue
    members.push("{before}{member}{after}")
    if member.contains("source") { sources.push("source{rank}") }
  }

  rng.shuffle(edit members)
  line = `{"time":1772442000,"event":"a","user_id":1` + members.map(it => ",{it}").join("") + "}"
  expect parse(line, Layout {}).actions[0].source == sources.first()
}

test "any field's named column may be flat, wherever its nested value is missing" {
  field = each(Field.all)
  values = ["1772442000", "sign up", "ann", "d1", "ads"]
  others = Field.all
    .filter(other => other != field)
    .map(other => "\"{usual_name(other)}\":\"{values[Int(other)]}\",")

  nested = each("", `"a":null,`, `"a":7,`, `"a":{},`, `"a":{"b":null},`, `"a":{"b":" "},`)
  line = "\{{others.join("")}{nested}\"a.b\":\"{values[Int(field)]}\"}"
  expect parse(line, naming(field, "a.b")).actions == [ann_signs_up()]
}

test "a nested ID that means signed out gives way to the flat one" {
  line = `{"time":1772442000,"event":"a","user":{"id":0},"user.id":7}`
  layout = naming(:account, "user.id")
  expect parse(line, layout).actions[0].account == "0"
  expect parse(line, Layout { ..layout, signed_out: Set.of(["0"]) }).actions[0].account == "7"
}

test "an action may have a name that would be a placeholder for an ID" {
  line = `{"time":1772442000,"event":"none","action":"click","user_id":"none"}`
  expect parse(line, Layout {}).actions == [Action { time: hour(9), name: "none" }]
}

test "bad JSON Lines are refused, with the line or the missing column" {
  start = `{"time":"2026-03-02","event":"a","user_id":"ann"}` + "\n\n"
  bad_line = each(`{"time":`, "[]", `{"event":"a"}`, `{"time":"2026-03-02","user_id":{"id":1}}`)
  expect problem_with(start + bad_line).starts_with("line 3: ")
  expect problem_with(`{"when":"2026-03-02","event":"a","user_id":1}`).contains("--time-column")
  expect problem_with(`{"time":"2026-03-02","what":"a","user_id":1}`).contains("--event-column")
}

test "a JSON value that can't be read is refused with its key, as the line spells it" {
  key = each("user_id", "userId", "User ID")
  expect problem_with(`{"time":1772442000,"event":"a","` + key + `":{"id":1}}`)
    == "line 1: \"{key}\": must be a string"
}

expect problem_with("[\n  \{}\n]").starts_with("this is a JSON array")

test "a damaged file doesn't panic" (is_json: Bool, position: u16, new_byte: u8?) {
  csv_text = "time,event,user_id\n1772442000.5,\"a\",é\n2026-03-02 09:00 UTC,b,ann\n"
  json_text = `{"time":1772442000.5,"event":"é","userId":7,"properties":{"utm_source":null}}`
  var bytes = copy (if is_json { json_text } else { csv_text }).bytes
  index = Int(position) % bytes.size
  if new_byte is some(byte) { bytes[index] = byte } else { bytes.truncate(index) }
  _ = problem_with(bytes)
}

data Column { heading: Text, cell: Text }

fn one_row(columns: [Column]) -> Sheet {
  Sheet { headings: columns.map(it => it.heading), rows: [columns.map(it => it.cell)] }
}

// Returns a row that has these columns for the field, and the other fields under their usual names.
fn row_with(field: Field, columns: [Column]) -> Sheet {
  others = Field.all
    .filter(other => other != field)
    .map(other => Column { heading: usual_name(other), cell: "1772442000" })

  one_row(others[..2] + columns + others[2..])
}

// Returns none if the file is refused.
fn actions_in(text: Str, layout: Layout = Layout {}) -> List<Action>? {
  (parse(text, layout) catch _ { return none }).actions
}

// Returns what's read from a row in which the field has just this cell, under its usual name.
fn plain_reading(field: Field, cell: Str) -> List<Action>? {
  actions_in(row_with(field, [Column { heading: usual_name(field), cell }]).csv())
}

// Changes the case of some letters, and puts underscores and spaces between them.
fn respell(edit rng: random.Rng, name: Str) -> Text {
  var spelling = ""
  for letter in name.replace("_", "").chars {
    if spelling != "" { spelling += ["", "", "", "_", " "][rng.below(5)] }
    spelling += if rng.below(3) == 0 { "{letter}".upper_ascii() } else { "{letter}" }
  }

  spelling
}

// Draws columns whose headings are different spellings of the name, in any order. Each has a cell
// of its own that would suit any field, or else an empty one.
fn similar_columns(edit rng: random.Rng, name: Str) -> List<Column> {
  var headings = List<Text>()
  for _ in 0..=rng.below(5) {
    spelling = if rng.below(3) == 0 { "{name}" } else { respell(edit rng, name) }
    headings.push_unique(["", "", "_", "__"][rng.below(4)] + spelling)
  }

  List.filled_by(headings.size, at => {
    Column { heading: headings[at], cell: if rng.below(3) == 0 { "" } else { "177244300{at}" } }
  })
}

test "a column that's named exactly is read, whatever is beside it" (seed: u64) {
  var rng = random.new(seed)
  field = each(Field.all)
  columns = similar_columns(edit rng, "my_id")
  text = row_with(field, columns).csv()
  for column in columns {
    expect actions_in(text, naming(field, column.heading)) == plain_reading(field, column.cell)
  }
}

// The cell that a row gives for a name that isn't both given in an option and exactly a heading.
fn expected_cell(columns: [Column], name: Str) -> Text {
  plain = columns.filter(column => not column.heading.starts_with("_"))
  tried = (if plain.is_empty() { columns } else { plain }).sorted_by(it => it.heading != name)
  tried.map(column => column.cell).first_where(cell => cell != "") else ""
}

test "of similar headings, the exact one is tried first, and an underscore is a last resort" (
  seed: u64,
) {
  var rng = random.new(seed)
  field = each(Field.all)
  names = field.usual_names.words().list()
  name = names[rng.below(names.size)]
  columns = similar_columns(edit rng, name)
  text = row_with(field, columns).csv()
  expected = plain_reading(field, expected_cell(columns, name))
  expect actions_in(text) == expected
  if columns.all(column => column.heading != name) {
    expect actions_in(text, naming(field, name)) == expected
  }
}

test "the order of the usual names counts before their spelling" {
  text = "time,_timestamp,action,Event,user_id\n2020-03-02,1772442000,click,home,\n"
  expect actions_in(text) == [Action { time: hour(9), name: "home" }]
}

// Every character that Unicode calls white space.
const white_space = "\t\n\u{b}\u{c}\r \u{85}\u{a0}\u{1680}\u{2000}\u{2001}\u{2002}\u{2003}\u{2004}"
  + "\u{2005}\u{2006}\u{2007}\u{2008}\u{2009}\u{200a}\u{2028}\u{2029}\u{202f}\u{205f}\u{3000}"

test "any white space, around a heading or inside it, is as good as none" {
  space = each(white_space.char_list())
  for field in Field.all {
    name = usual_name(field)
    for at in 0..=name.size {
      column = Column { heading: "\"{name[..at]}{space}{name[at..]}\"", cell: "1772443000" }
      expect actions_in(row_with(field, [column]).csv()) == plain_reading(field, column.cell)
    }
  }
}

test "white space around headings never changes which of them is read" (seed: u64) {
  var rng = random.new(seed)
  field = each(Field.all)
  name = usual_name(field)
  columns = similar_columns(edit rng, name)
  spaces = white_space.char_list().map(space => "{space}") + [""]
  padded = columns.map(column => {
    heading = spaces[rng.below(spaces.size)] + column.heading + spaces[rng.below(spaces.size)]
    Column { ..column, heading: "\"{heading}\"" }
  })

  plain_text = row_with(field, columns).csv()
  padded_text = row_with(field, padded).csv()
  expect actions_in(padded_text) == actions_in(plain_text)
  for at, column in columns {
    expected = actions_in(plain_text, naming(field, column.heading))
    expect actions_in(padded_text, naming(field, column.heading)) == expected
    expect actions_in(padded_text, naming(field, padded[at].heading.trim_chars(`"`))) == expected
  }
}

fn is_found(name: Str, heading: Str) -> Bool {
  actions_in(row_with(:source, [Column { heading, cell: "ads" }]).csv(), naming(:source, name))
    == plain_reading(:source, "ads")
}

test "case is ignored in every alphabet" {
  for pair in unicode.case_pairs().chunks(2) {
    letters = pair.map(code => Char.of(u32(code)) else panic("it's a character"))
    expect is_found("{letters[0]}", heading: "{letters[1]}")
  }

  expect is_found("straße", heading: "STRASSE") and is_found("πηγής", heading: "ΠΗΓΉΣ")
}

test "accents matter, but not whether they're typed as characters of their own" {
  expect not is_found("evenement", heading: "Événement") and not is_found("é", heading: "è")
  expect is_found("événement", heading: "E\u{301}ve\u{301}nement")
}

test "a JSON line picks among its keys as a CSV does, but an underscore has to be named" (
  seed: u64,
) {
  var rng = random.new(seed)
  field = each(Field.all)
  name = usual_name(field)
  columns = similar_columns(edit rng, name)
  plain = columns.filter(column => not column.heading.starts_with("_"))
  padding = ["", " ", "\t", "\u{a0}"][rng.below(4)]
  line =
    row_with(field, columns.map(it => Column { ..it, heading: padding + it.heading })).json_lines()
  expect actions_in(line) == actions_in(row_with(field, plain).csv())
  for given in [name[..], "_{name}", respell(edit rng, name)] + columns.map(it => it.heading[..]) {
    readable = if columns.any(column => column.heading == given) { columns } else { plain }
    expect actions_in(line, naming(field, given))
      == actions_in(row_with(field, readable).csv(), naming(field, given))
  }
}

test "no value is lost, however each JSON line spells and orders its keys" (seed: u64) {
  var rng = random.new(seed), text = "", expected = List<Action>()
  for at in 0..=rng.below(6) {
    cells = ["{1772442000 + at}", "step{at}", "person{at}", "d1", "source{at}"]
    var row = Field.all.map(field => {
      names = field.usual_names.words().filter(name => name != "account_id")
      Column { heading: respell(edit rng, names[rng.below(names.size)]), cell: cells[Int(field)] }
    })

    rng.shuffle(edit row)
    text += one_row(row).json_lines()
    expected.push(Action {
      time: hour(9) + 1s * at,
      name: cells[1],
      account: cells[2],
      device: cells[3],
      source: cells[4],
    })
  }

  expect actions_in(text) == expected
}

test "an account_id with no user ID is refused in any spelling, and on any line" (seed: u64) {
  var rng = random.new(seed)
  user = Column { heading: respell(edit rng, "user_id"), cell: each("ann", "") }
  company = Column { heading: respell(edit rng, "account_id"), cell: "acme" }
  user_line = row_with(:account, [user]).json_lines()
  company_line = row_with(:account, [company]).json_lines()
  expect problem_with(user_line + company_line).starts_with("line 2: it has an account_id but no")
  expect problem_with(company_line + user_line).starts_with("line 1: it has an account_id but no")
  expect actions_in(company_line) == plain_reading(:account, "acme")
}

test "stepping into an object needs exact keys, and a flattened key doesn't" {
  (members, source) = each(
    (`"Properties":{"utm_source":"ads"}`, none),
    (`"properties ":{"utm_source":"ads"}`, none),
    (`"properties":{"UTM_Source":"ads"}`, none),
    (`"Properties.UTM Source":"ads"`, some("ads")),
    (`"Properties.UTM Source":"ads","properties":{"utm_source":"blog"}`, some("blog")),
  )
  expect actions_in(`{"time":1772442000,"event":"a","user_id":null,` + members + "}")
    == [Action { time: hour(9), name: "a", source }]
}

const zeros = "00000000-0000-0000-0000-000000000000"

test "a device ID of zeros is read just as null is, whatever is beside it" (seed: u64) {
  var rng = random.new(seed)
  columns = similar_columns(edit rng, "anonymous_id") + similar_columns(edit rng, "device_id")
  padding = ["", " ", "\t", "\u{a0}"][rng.below(4)]
  layout = each(Layout {}, naming(:device, "anonymous_id"))
  rows = ["{padding}{zeros}{padding}", "null"].map(stand_in => {
    row_with(:device, columns.map(it => if it.cell == "" {
      Column { ..it, cell: stand_in }
    } else {
      it
    }))
  })

  expect actions_in(rows[0].csv(), layout) == actions_in(rows[1].csv(), layout)
  expect actions_in(rows[0].json_lines(), layout) == actions_in(rows[1].json_lines(), layout)
}

test "only that ID is missing, and only as a device" {
  id = each(zeros, "0", zeros.replace("-", ""), zeros[1..], "{zeros}0", "{zeros[..35]}1")
  device: Text? = if id == zeros { none } else { id }
  expect actions_in("time,event,user_id,device_id,source\n1772442000,{id},{id},{id},{id}\n")
    == [Action { time: hour(9), name: id, account: id, device, source: id }]
}

test "a file with commas in a heading is read wherever its one short row is" {
  separator = each(";", "\t", "|")
  var rows = List.filled(20, "1772442000;a;ann;Paris, France\n")
  rows.insert(each(0, 10, 20), "1772442000;a;ann;\n")
  text = "timestamp;event;user_id;Street, city, region, zip, country\n" + rows.join("")
  expect actions_in(text.replace(";", separator))
    == List.filled(21, Action { time: hour(9), name: "a", account: "ann" })
}

// Draws a heading or a cell that holds separators, mostly `decoy`, and may have quotes and line
// breaks.
fn awkward_text(edit rng: random.Rng, decoy: Str) -> Text {
  List
    .filled_by(rng.below(7), _ => {
      "{if rng.below(8) == 0 { [",", ";", "\t", "|", "\n", `"`][rng.below(6)] } else { decoy }}x"
    })
    .join("")
}

// Writes a valid CSV of these fields, with awkward columns among them. Row n is person n's.
fn awkward_csv(
  edit rng: random.Rng,
  separator: Str,
  fields: [(Field, Text)],
  people: Size,
) -> Text {
  var columns = fields.map(((field, heading)) => {
    [heading] + List.filled_by(people, person => if field == :time {
      "1772442000"
    } else {
      "{field.name}{person}"
    })
  })

  for _ in 0..=rng.below(2) {
    decoy = [",", ";", "\t", "|"][rng.below(4)]
    columns.push(List.filled_by(1 + people, _ => awkward_text(edit rng, decoy)))
  }

  rng.shuffle(edit columns)
  quotes_everything = rng.below(4) == 0
  lines = List.filled_by(1 + people, row => {
    columns
      .map(column => {
        cell = column[row]
        needs_quotes = cell.contains(separator) or cell.has('"') or cell.has('\n')
        if quotes_everything or needs_quotes { "\"{cell.replace(`"`, `""`)}\"" } else { cell }
      })
      .join(separator)
  })

  lines.join("\n")
}

// Gives each required field one of its usual names, or one that the layout names.
fn draw_headings(edit rng: random.Rng, edit layout: Layout) -> List<(Field, Text)> {
  [Field.time, :event, :account].map(field => {
    if rng.below(3) == 0 { layout.columns[field] = "my_{field.name}" }
    names = layout.names_for(field)
    (field, names[rng.below(names.size)])
  })
}

test "a valid CSV is read, whatever its other headings and its rows hold" (seed: u64) {
  var rng = random.new(seed), layout = Layout {}
  fields = draw_headings(edit rng, edit layout)
  people = rng.below(25)
  text = awkward_csv(edit rng, each(",", ";", "\t", "|"), fields, people)
  expect actions_in(text, layout) == List.filled_by(people, person => {
    Action { time: hour(9), name: "event{person}", account: "account{person}" }
  })
}

test "a CSV that lacks a column is refused for that one, whatever its separator" (seed: u64) {
  var rng = random.new(seed), layout = Layout {}
  var fields = draw_headings(edit rng, edit layout)
  (missing, _) = fields.remove(rng.below(fields.size))
  text = awkward_csv(edit rng, each(",", ";", "\t", "|"), fields, rng.below(25))
  expect problem_with(text, layout).contains("Use --{missing.name}-column")
}

test "if two separators give the columns, the earlier of comma, semicolon, tab and bar wins" {
  separators = [",", ";", "\t", "|"]
  first = each(0..3)
  (winner, loser) = (separators[first], separators[each(first + 1..4)])
  text = "time/event/user_id/x+time+event+user_id\n" + "1772442000/b/bob/x+1772442000+a+ann\n"
  expect actions_in(text.replace("+", winner).replace("/", loser))
    == [Action { time: hour(9), name: "a", account: "ann" }]
}

test "a header with no usual names, or with a broken quote, is refused for that" {
  separator = each(",", ";", "\t", "|")
  unknown = `"when";"what";"who"`.replace(";", separator)
  expect problem_with(unknown).starts_with(`there's no column called "timestamp"`)
  broken = problem_with(`time;event;user_id;"title`.replace(";", separator))
  expect broken.starts_with("line 1: ") and broken.contains("quote")
}

test "the order of the rows changes neither what's read nor whether it's accepted" (seed: u64) {
  var rng = random.new(seed), rows = List<Sheet>()
  for _ in 0..=rng.below(4) {
    name = ["user_id", "user_id", "account_id", "email"][rng.below(4)]
    rows.push(row_with(:account, similar_columns(edit rng, name)))
  }

  // With commas, some of these rows have the wrong number of cells.
  separator = each(",", ";", "\t", "|")
  header = ["time", "event", "user_id", awkward_text(edit rng, ",")].join(separator)
  var csv_lines = List.filled_by(rng.below(25), person => {
    extra = ["", ", x", ", x", ", x"][rng.below(4)].repeat(rng.below(3))
    ["1772442000", "a", "{person}", extra].join(separator)
  })

  var json_lines = rows.map(row => row.json_lines())
  before = [accounts_in(json_lines.join("")), accounts_in("{header}\n{csv_lines.join("\n")}")]
  rng.shuffle(edit json_lines)
  rng.shuffle(edit csv_lines)
  expect [accounts_in(json_lines.join("")), accounts_in("{header}\n{csv_lines.join("\n")}")]
    == before
}

fn accounts_in(text: Str) -> List<Text>? {
  (try actions_in(text)).filter_map(action => action.account).sorted()
}
