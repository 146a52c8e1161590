import random
import ../input
import ../activity { Action }
import ../testing/helpers { hour }
import ../testing/reading { Column, actions_in, naming, row_with, similar_columns }
import ./layout { Layout }

test "a placeholder for a missing value isn't an ID" {
  missing = each("", " ", "NULL", "null", "\\N", "undefined", "None", "NaN", "N/A")
  text = "time,event,user_id,device_id,source\n1772442000,home,{missing},{missing},{missing}\n"
  expect input.parse(text, Layout {}).actions == [Action { time: hour(9), name: "home" }]
}

test "an action may have a name that would be a placeholder for an ID" {
  line = `{"time":1772442000,"event":"none","action":"click","user_id":"none"}`
  expect input.parse(line, Layout {}).actions == [Action { time: hour(9), name: "none" }]
}

const zeros = "00000000-0000-0000-0000-000000000000"

test "a device ID of zeros is read just as null is, whatever is beside it" (seed: u64) {
  var rng = random.new(seed)
  columns = similar_columns(edit rng, "anonymous_id") + similar_columns(edit rng, "device_id")
  padding = ["", " ", "\t", "\u{a0}"][rng.below(4)]
  layout = each(Layout {}, naming(:device, "anonymous_id"))
  rows = ["{padding}{zeros}{padding}", "null"].map(stand_in => {
    row_with(:device, columns.map(it => if it.cell == "" {
      Column { ..it, cell: stand_in }
    } else {
      it
    }))
  })

  expect actions_in(rows[0].csv(), layout) == actions_in(rows[1].csv(), layout)
  expect actions_in(rows[0].json_lines(), layout) == actions_in(rows[1].json_lines(), layout)
}

test "only that ID is missing, and only as a device" {
  id = each(zeros, "0", zeros.replace("-", ""), zeros[1..], "{zeros}0", "{zeros[..35]}1")
  device: Text? = if id == zeros { none } else { id }
  expect actions_in("time,event,user_id,device_id,source\n1772442000,{id},{id},{id},{id}\n")
    == [Action { time: hour(9), name: id, account: id, device, source: id }]
}
