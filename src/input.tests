import random
import ./input/separators { awkward_text }
import ./testing/reading { actions_in, problem_with, row_with, similar_columns }
import ./testing/sheets { Sheet }

test "a file that's empty or isn't text is refused" {
  expect problem_with("") == "the file is empty"
  expect problem_with([0xff, 0xfe]) == "the file isn't UTF-8 text"
}

expect problem_with("[\n  \{}\n]").starts_with("this is a JSON array")

test "a damaged file doesn't panic" (is_json: Bool, position: u16, new_byte: u8?) {
  csv_text = "time,event,user_id\n1772442000.5,\"a\",é\n2026-03-02 09:00 UTC,b,ann\n"
  json_text = `{"time":1772442000.5,"event":"é","userId":7,"properties":{"utm_source":null}}`
  var bytes = copy (if is_json { json_text } else { csv_text }).bytes
  index = Int(position) % bytes.size
  if new_byte is some(byte) { bytes[index] = byte } else { bytes.truncate(index) }
  _ = problem_with(bytes)
}

test "the order of the rows changes neither what's read nor whether it's accepted" (seed: u64) {
  var rng = random.new(seed), rows = List<Sheet>()
  for _ in 0..=rng.below(4) {
    name = ["user_id", "user_id", "account_id", "email"][rng.below(4)]
    rows.push(row_with(:account, similar_columns(edit rng, name)))
  }

  // With commas, some of these rows have the wrong number of cells.
  separator = each(",", ";", "\t", "|")
  header = ["time", "event", "user_id", awkward_text(edit rng, ",")].join(separator)
  var csv_lines = List.filled_by(rng.below(25), person => {
    extra = ["", ", x", ", x", ", x"][rng.below(4)].repeat(rng.below(3))
    ["1772442000", "a", "{person}", extra].join(separator)
  })

  var json_lines = rows.map(row => row.json_lines())
  before = [accounts_in(json_lines.join("")), accounts_in("{header}\n{csv_lines.join("\n")}")]
  rng.shuffle(edit json_lines)
  rng.shuffle(edit csv_lines)
  expect [accounts_in(json_lines.join("")), accounts_in("{header}\n{csv_lines.join("\n")}")]
    == before
}

fn accounts_in(text: Str) -> List<Text>? {
  (try actions_in(text)).filter_map(action => action.account).sorted()
}
