import random
import ../input
import ../activity { Action }
import ../testing/helpers { hour }
import ../testing/reading { Column, actions_in, ann_signs_up, naming, one_row, respell, usual_name }
import ./layout { Field, Layout }

// Returns a member's JSON, or none to leave it out. It's `value` in a third of the draws.
fn draw_member(edit rng: random.Rng, value: Str) -> Text? {
  [none, some("null"), some(`" "`), some(`"N/A"`), "\"{value}\"", "\"{value}\""][rng.below(6)]
}

test "each of the source's names is tried nested and then flat, before the next" (seed: u64) {
  var rng = random.new(seed), members = List<Text>(), sources = List<Text>()
  places = [
    (`"source":`, ""),
    (`"utm_source":`, ""),
    (`"properties":{"utm_source":`, "}"),
    (`"properties.utm_source":`, ""),
    (`"context":{"campaign":{"source":`, "}}"),
    (`"context.campaign.source":`, ""),
  ]
  for rank, (before, after) in places {
    member = draw_member(edit rng, "source{rank}") else continue
    members.push("{before}{member}{after}")
    if member.contains("source") { sources.push("source{rank}") }
  }

  rng.shuffle(edit members)
  line = `{"time":1772442000,"event":"a","user_id":1` + members.map(it => ",{it}").join("") + "}"
  expect input.parse(line, Layout {}).actions[0].source == sources.first()
}

test "any field's named column may be flat, wherever its nested value is missing" {
  field = each(Field.all)
  values = ["1772442000", "sign up", "ann", "d1", "ads"]
  others = Field.all
    .filter(other => other != field)
    .map(other => "\"{usual_name(other)}\":\"{values[Int(other)]}\",")

  nested = each("", `"a":null,`, `"a":7,`, `"a":{},`, `"a":{"b":null},`, `"a":{"b":" "},`)
  line = "\{{others.join("")}{nested}\"a.b\":\"{values[Int(field)]}\"}"
  expect input.parse(line, naming(field, "a.b")).actions == [ann_signs_up()]
}

test "stepping into an object needs exact keys, and a flattened key doesn't" {
  (members, source) = each(
    (`"Properties":{"utm_source":"ads"}`, none),
    (`"properties ":{"utm_source":"ads"}`, none),
    (`"properties":{"UTM_Source":"ads"}`, none),
    (`"Properties.UTM Source":"ads"`, some("ads")),
    (`"Properties.UTM Source":"ads","properties":{"utm_source":"blog"}`, some("blog")),
  )
  expect actions_in(`{"time":1772442000,"event":"a","user_id":null,` + members + "}")
    == [Action { time: hour(9), name: "a", source }]
}

test "no value is lost, however each JSON line spells and orders its keys" (seed: u64) {
  var rng = random.new(seed), text = "", expected = List<Action>()
  for at in 0..=rng.below(6) {
    cells = ["{1772442000 + at}", "step{at}", "person{at}", "d1", "source{at}"]
    var row = Field.all.map(field => {
      names = field.usual_names.words().filter(name => name != "account_id")
      Column { heading: respell(edit rng, names[rng.below(names.size)]), cell: cells[Int(field)] }
    })

    rng.shuffle(edit row)
    text += one_row(row).json_lines()
    expected.push(Action {
      time: hour(9) + 1s * at,
      name: cells[1],
      account: cells[2],
      device: cells[3],
      source: cells[4],
    })
  }

  expect actions_in(text) == expected
}
