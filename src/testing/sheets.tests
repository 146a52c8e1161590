// Writes the files that tests give to the program.
import json

pub data Sheet { headings: List<Text>, rows: List<List<Text>> }

// Nothing is quoted for you, so a test can write its own quotes.
pub fn Sheet.csv(self) -> Text {
  ([@headings] + @rows).map(cells => cells.join(",") + "\n").join("")
}

// Each value is a string, unless `has_numbers` and it's a plain integer. If `is_nested`, a dot in a
// heading steps into an object.
pub fn Sheet.json_lines(self, has_numbers: Bool = false, is_nested: Bool = false) -> Text {
  lines = @rows.map(row => {
    members = List.filled_by(row.size, at => {
      is_number = has_numbers and row[at].to_int() is some(number) and "{number}" == row[at]
      member(@headings[at], if is_number { row[at] } else { json.quote(row[at]) }, is_nested)
    })

    "\{{members.join(",")}}\n"
  })

  lines.join("")
}

fn member(key: Str, value: Str, is_nested: Bool) -> Text {
  if is_nested and key.cut('.') is (outer, some(inner)) {
    "{json.quote(outer)}:\{{member(inner, value, is_nested)}}"
  } else {
    "{json.quote(key)}:{value}"
  }
}

pub fn Sheet.both_formats(self) -> List<Text> { [@csv(), @json_lines(has_numbers: true)] }

test "a sheet is written in each form" {
  sheet = Sheet { headings: ["a", "b.c"], rows: [["7", "07"]] }
  expect sheet.both_formats() == ["a,b.c\n7,07\n", `{"a":7,"b.c":"07"}` + "\n"]
  expect sheet.json_lines(is_nested: true) == `{"a":"7","b":{"c":"07"}}` + "\n"
}
