import random
import ../input
import ../activity { Action }
import ../testing/helpers { hour }
import ../testing/reading { actions_in, problem_with }
import ./layout { Field, Layout }

test "a separator that's only inside quoted cells isn't taken for the file's" {
  text = "time,event,user_id,title,page\r\n"
    + "2020-03-02,a,ann,\"x\r\n;,,\",\"x;,,,\"\r\n\r\n"
    + "2020-03-02,a,ann,\"x\r\n;,,,\",\"x\r\n;,,,,\"\r\n"
    + "2020-03-02,a,ann,\"x;,,,\",\"x\r\n\r\n;,,,,\"\r\n".repeat(2)
  expect input.parse(text, Layout {}).actions.size == 4
}

test "a heading of several lines doesn't decide the separator" {
  text = "\"page,\ntitle\";time;event;user_id\nHome;2020-03-02;a;ann\n"
  expect input.parse(text, Layout {}).actions.size == 1
}

test "a file with commas in a heading is read wherever its one short row is" {
  separator = each(";", "\t", "|")
  var rows = List.filled(20, "1772442000;a;ann;Paris, France\n")
  rows.insert(each(0, 10, 20), "1772442000;a;ann;\n")
  text = "timestamp;event;user_id;Street, city, region, zip, country\n" + rows.join("")
  expect actions_in(text.replace(";", separator))
    == List.filled(21, Action { time: hour(9), name: "a", account: "ann" })
}

test "if two separators give the columns, the earlier of comma, semicolon, tab and bar wins" {
  separators = [",", ";", "\t", "|"]
  first = each(0..3)
  (winner, loser) = (separators[first], separators[each(first + 1..4)])
  text = "time/event/user_id/x+time+event+user_id\n" + "1772442000/b/bob/x+1772442000+a+ann\n"
  expect actions_in(text.replace("+", winner).replace("/", loser))
    == [Action { time: hour(9), name: "a", account: "ann" }]
}

test "a header with no usual names, or with a broken quote, is refused for that" {
  separator = each(",", ";", "\t", "|")
  unknown = `"when";"what";"who"`.replace(";", separator)
  expect problem_with(unknown).starts_with(`there's no column called "timestamp"`)
  broken = problem_with(`time;event;user_id;"title`.replace(";", separator))
  expect broken.starts_with("line 1: ") and broken.contains("quote")
}

// Draws a heading or a cell that holds separators, mostly `decoy`, and may have quotes and line
// breaks.
pub fn awkward_text(edit rng: random.Rng, decoy: Str) -> Text {
  List
    .filled_by(rng.below(7), _ => {
      "{if rng.below(8) == 0 { [",", ";", "\t", "|", "\n", `"`][rng.below(6)] } else { decoy }}x"
    })
    .join("")
}

// Writes a valid CSV of these fields, with awkward columns among them. Row n is person n's.
fn awkward_csv(
  edit rng: random.Rng,
  separator: Str,
  fields: [(Field, Text)],
  people: Size,
) -> Text {
  var columns = fields.map(((field, heading)) => {
    [heading] + List.filled_by(people, person => if field == :time {
      "1772442000"
    } else {
      "{field.name}{person}"
    })
  })

  for _ in 0..=rng.below(2) {
    decoy = [",", ";", "\t", "|"][rng.below(4)]
    columns.push(List.filled_by(1 + people, _ => awkward_text(edit rng, decoy)))
  }

  rng.shuffle(edit columns)
  quotes_everything = rng.below(4) == 0
  lines = List.filled_by(1 + people, row => {
    columns
      .map(column => {
        cell = column[row]
        needs_quotes = cell.contains(separator) or cell.has('"') or cell.has('\n')
        if quotes_everything or needs_quotes { "\"{cell.replace(`"`, `""`)}\"" } else { cell }
      })
      .join(separator)
  })

  lines.join("\n")
}

// Gives each required field one of its usual names, or one that the layout names.
fn draw_headings(edit rng: random.Rng, edit layout: Layout) -> List<(Field, Text)> {
  [Field.time, :event, :account].map(field => {
    if rng.below(3) == 0 { layout.columns[field] = "my_{field.name}" }
    names = layout.names_for(field)
    (field, names[rng.below(names.size)])
  })
}

test "a valid CSV is read, whatever its other headings and its rows hold" (seed: u64) {
  var rng = random.new(seed), layout = Layout {}
  fields = draw_headings(edit rng, edit layout)
  people = rng.below(25)
  text = awkward_csv(edit rng, each(",", ";", "\t", "|"), fields, people)
  expect actions_in(text, layout) == List.filled_by(people, person => {
    Action { time: hour(9), name: "event{person}", account: "account{person}" }
  })
}

test "a CSV that lacks a column is refused for that one, whatever its separator" (seed: u64) {
  var rng = random.new(seed), layout = Layout {}
  var fields = draw_headings(edit rng, edit layout)
  (missing, _) = fields.remove(rng.below(fields.size))
  text = awkward_csv(edit rng, each(",", ";", "\t", "|"), fields, rng.below(25))
  expect problem_with(text, layout).contains("Use --{missing.name}-column")
}
