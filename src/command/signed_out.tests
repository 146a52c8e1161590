// --signed-out, which names the account IDs that count as empty cells.
import random
import server/scenarios { CommandResult, run_command }
import ../main { saved_report, with_tool }
import ../testing/sheets { Sheet }

pub const zero_ids = """
  timestamp,event,user_id,anonymous_id,source
  2025-03-03T09:00:00Z,visited,0,d1,ads
  2025-03-03T09:05:00Z,signed_up,ann,d1,
  2025-03-03T10:00:00Z,visited,0,d2,blog
  2025-03-04T09:00:00Z,visited,guest,0,0
  2025-03-04T09:15:00Z,signed_up,00,0,
  """

test "--signed-out can be repeated, and leaves devices, sources and 00 alone" with scenarios {
  with_tool(() => {
    arguments = "- visited signed_up --within 7d --signed-out 0 --signed-out guest"
    result = run_command(arguments, input: zero_ids)
    expect result.stdout.contains("\n3 people started: 2 completed")
    expect result.stdout.contains("""
      Source  Step 1  Step 2  Completed  Dropped  Still going
      0            1       1       100%        0            0
      ads          1       1       100%        0            0
      blog         1       0         0%        0            1
      """)
    expect result == CommandResult { stdout: saved_report("signed_out") }
  })
}

test "--signed-out matches a JSON number, which then doesn't hide another ID" with scenarios {
  input = """
    \{"timestamp":"2025-03-03T09:00:00Z","event":"visited","user_id":0,"anonymous_id":"d1"}
    \{"timestamp":"2025-03-03T09:10:00Z","event":"signed_up","user_id":0,"userId":17,"anonymous_id":"d1"}
    \{"timestamp":"2025-03-03T11:00:00Z","event":"visited","user_id":0,"anonymous_id":"d2"}
    \{"timestamp":"2025-03-03T12:00:00Z","event":"visited","user_id":0}
    """
  with_tool(() => {
    result = run_command("- visited signed_up --within 7d --signed-out 0", input: input)
    expect result.stdout.contains("\n2 people started: 1 completed")
    expect result.stdout.contains("  1 row with no ID")
    expect result == CommandResult { stdout: saved_report("signed_out_in_json") }
  })
}

test "--signed-out does just what emptying those account cells does" (seed: u64) with scenarios {
  var rng = random.new(seed), names: List<Text> = ["user_id", "userId", "account_id"]
  rng.shuffle(edit names)
  others: List<Text> = ["time", "event", "device_id", "source"]
  headings = others + names[..1 + rng.below(3)]
  ids: List<Text> = ["0", " 0 ", "00", "-1", "guest", "Guest", "7", "ann", ""]
  signed_out = ids.filter(_ => rng.below(3) == 0)
  rows = List.filled_by(1 + rng.below(6), _ => headings.map(heading => match heading {
    "time" => "2020-03-0{1 + rng.below(9)}"
    "event" => "step{rng.below(2)}"
    else => ids[rng.below(ids.size)]
  }))

  var emptied = copy rows
  for edit row in emptied {
    for at in others.size..headings.size {
      if signed_out.any(id => id.trim() == row[at].trim()) { row[at] = "" }
    }
  }

  column = if rng.below(4) == 0 { "--account-column {names[0]}" } else { "" }
  arguments = "- step0 step1 --within 2d {column}"
  options = signed_out.map(id => "--signed-out '{id}'").join(" ")
  files = Sheet { headings, rows }.both_formats()
  emptied_files = Sheet { headings, rows: emptied }.both_formats()
  with_tool(() => {
    for format, input in files {
      expect run_command("{arguments} {options}", input: input)
        == run_command(arguments, input: emptied_files[format])
    }
  })
}
