import random
import ../input
import ../activity { Action }
import ../testing/helpers { hour }
import ../testing/reading {
  Column, actions_in, naming, plain_reading, problem_with, respell, row_with,
}
import ../testing/sheets { Sheet }
import ./layout { Layout }

test "an account_id with no user_id beside it might be a person or a company, so the user is asked" {
  text = each(
    "time,event,user_id,account_id\n1772442000,home,,acme\n",
    "\n" + `{"time":1772442000,"event":"home","user_id":null,"account_id":"acme"}`,
  )
  expect problem_with(text)
    == "line 2: it has an account_id but no user ID."
      + " Use --account-column to say which of them stands for one person"

  (column, account) = each(("user_id", none), ("account_id", some("acme")))
  expect input.parse(text, naming(:account, column)).actions
    == [Action { time: hour(9), name: "home", account }]
}

test "no row's ID is overlooked, and people's IDs are never mixed with companies'" (seed: u64) {
  var rng = random.new(seed), names: List<Text> = ["user_id", "userId", "account_id"]
  rng.shuffle(edit names)
  headings = names[..1 + rng.below(3)]
  rows = List.filled_by(1 + rng.below(3), row => headings.map(heading => {
    id = if heading == "account_id" { "company{row}" } else { "person{row}" }
    if rng.below(2) == 0 { id } else if rng.below(2) == 0 { "" } else { "null" }
  }))

  kind = if headings == ["account_id"] { "company" } else { "person" }
  ids = rows.map(row => row.first_where(cell => cell.starts_with(kind)).map(cell => "{cell}"))
  would_lose_an_id = any index, row in rows {
    ids[index] is none and row.any(cell => cell != "" and cell != "null")
  }

  sheet = Sheet {
    headings: ["time", "event"] + headings,
    rows: rows.map(row => ["1772442000", "home"] + row),
  }

  for text in sheet.both_formats() {
    if would_lose_an_id {
      expect problem_with(text).contains("--account-column")
    } else {
      expect input.parse(text, Layout {}).actions.map(action => action.account) == ids
    }
  }
}

test "an account_id with no user ID is refused in any spelling, and on any line" (seed: u64) {
  var rng = random.new(seed)
  user = Column { heading: respell(edit rng, "user_id"), cell: each("ann", "") }
  company = Column { heading: respell(edit rng, "account_id"), cell: "acme" }
  user_line = row_with(:account, [user]).json_lines()
  company_line = row_with(:account, [company]).json_lines()
  expect problem_with(user_line + company_line).starts_with("line 2: it has an account_id but no")
  expect problem_with(company_line + user_line).starts_with("line 1: it has an account_id but no")
  expect actions_in(company_line) == plain_reading(:account, "acme")
}
