const example: Str = embed "../example/protocol.json"

test "a target gets the seasons and windows that it names" {
  setup = parse(example)
  expect setup.squares.size == 4 and setup.rules.days_apart == 7
  dusk = setup.rules.targets[2]
  expect dusk.seasons.map(season => "{season.last}") == ["2027-04-30", "2027-05-31"]
  expect dusk.windows == [
    Window { from: Edge { event: :sunset, offset: -60 }, to: Edge { event: :sunset, offset: 60 } },
  ]
  expect setup.rules.targets.map(target => Int(target.shortest_visit)) == [1, 1, 45]
}

fn refusal(right: Str, wrong: Str) -> Text {
  _ = parse(example.replace(right, wrong)) catch e { return e.message }
  "accepted"
}

test "each mistake is named" {
  expect refusal("London", "Leeds") == `there's no time zone "Europe/Leeds"`
  expect refusal("SK13", "SK12") == `square "SK12" is listed twice`
  expect refusal("late dawn", "dusk") == `target "dusk" is listed twice`
  expect refusal(`["late"]`, `["winter"]`) == `there's no season "winter"`
  expect refusal(`["dusk"]`, `["noon"]`) == `there's no window "noon"`
  expect refusal("sunset+60", each("sunset-60", "sunrise"))
    == `window "dusk" must close after it opens`
  expect refusal("sunset+60", each("sunset60", "sunset+1441", "noon"))
    .contains("needs ends such as")
  expect refusal("04-30", "03-30").contains("ends before it begins")
  expect refusal("120", "0").contains("must be at least 1")
  expect refusal(`["dusk"]`, "[]").contains("can't be empty")
  expect refusal("shortest_visit", "shortest_vist").contains("shortest_vist")
}
