import ../input
import ../activity { Action }
import ../testing/helpers { hour }
import ../testing/reading { actions_in, ann_signs_up, naming, problem_with }

test "columns are found by their usual names, in any order and style" {
  text = each(
    "timestamp,event,user_id,anonymous_id,source\n2026-03-02 09:00,sign up,ann,d1,ads\n",
    "\u{feff}UTM Source;Device ID;x;userId;Action;Time\r\nads;d1;;ann; sign up ;1772442000\r\n",
    "date\ttime\tevent\tuser_id\tdevice_id\tsource\n\n-\t1772442000\t\"sign up\"\tann\td1\tads",
  )
  expect input.parse(text, Layout {}).actions == [ann_signs_up()]
}

test "a column that the user names is used in place of the usual one" {
  text = "time,event,user_id,email,device_id,source\n1772442000,sign up,7,ann,d1,ads\n"
  layout = naming(:account, "Email")
  expect input.parse(text, layout).actions == [ann_signs_up()]
}

test "a missing column is refused, with the option that mends it" {
  expect problem_with("when,event,user_id\n")
    == `there's no column called "timestamp". Use --time-column to say which one has the time`
  expect problem_with("time,what,user_id\n").contains("--event-column")
  expect problem_with("time,event,who,device_id\n").contains("--account-column")
  expect problem_with("time,event,user_id\n") == "no problem"

  layout = naming(:source, "channel")
  expect problem_with("time,event,user_id,source\n", layout).contains(`called "channel"`)
}

test "the order of the usual names counts before their spelling" {
  text = "time,_timestamp,action,Event,user_id\n2020-03-02,1772442000,click,home,\n"
  expect actions_in(text) == [Action { time: hour(9), name: "home" }]
}
