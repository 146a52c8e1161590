import ../input
import ../activity { Action }
import ../testing/helpers { hour }
import ../testing/reading { ann_signs_up, naming, problem_with }
import ./layout { Layout }

test "JSON Lines may have numbers, nulls, nested members and rows with no action" {
  lines: List<Text> = [
    `{"timestamp":1772442000,"event":"sign up","user_id":null,"userId":"ann","anonymousId":"d1",`
      + `"context":{"campaign":{"source":"ads"}}}`,
    "",
    `{"timestamp":"2026-03-02T10:00:00Z","type":"identify","userId":7,"anonymousId":"d2"}`,
  ]
  expect input.parse(each("", "\u{feff}") + lines.join("\r\n"), Layout {}).actions
    == [ann_signs_up(), Action { time: hour(10), name: "", account: "7", device: "d2" }]
}

test "in JSON Lines, a blank or a placeholder doesn't hide the value under another name" {
  missing = each(`""`, `" "`, `"null"`, `"N/A"`)
  line = `{"timestamp":"","time":1772442000,"event":" ","action":"sign up",`
    + "\"user_id\":{missing},\"anonymous_id\":{missing},\"source\":{missing},"
    + `"userId":"ann","device_id":"d1","utm_source":"ads"}`
  expect input.parse(line, Layout {}).actions == [ann_signs_up()]
}

test "a nested ID that means signed out gives way to the flat one" {
  line = `{"time":1772442000,"event":"a","user":{"id":0},"user.id":7}`
  layout = naming(:account, "user.id")
  expect input.parse(line, layout).actions[0].account == "0"
  expect input.parse(line, Layout { ..layout, signed_out: Set.of(["0"]) }).actions[0].account == "7"
}

test "bad JSON Lines are refused, with the line or the missing column" {
  start = `{"time":"2026-03-02","event":"a","user_id":"ann"}` + "\n\n"
  bad_line = each(`{"time":`, "[]", `{"event":"a"}`, `{"time":"2026-03-02","user_id":{"id":1}}`)
  expect problem_with(start + bad_line).starts_with("line 3: ")
  expect problem_with(`{"when":"2026-03-02","event":"a","user_id":1}`).contains("--time-column")
  expect problem_with(`{"time":"2026-03-02","what":"a","user_id":1}`).contains("--event-column")
}

test "a JSON value that can't be read is refused with its key, as the line spells it" {
  key = each("user_id", "userId", "User ID")
  expect problem_with(`{"time":1772442000,"event":"a","` + key + `":{"id":1}}`)
    == "line 1: \"{key}\": must be a string"
}
