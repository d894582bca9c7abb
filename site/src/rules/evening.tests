import ./shot { Direction, Push }

fn shot(direction: Direction, push: Push) -> Shot { Shot { direction, push } }

fn recipes(evening: EveningNumber) -> List<Recipe> {
  Table.all.map(table => recipe_on(evening, table))
}

test "the recipes move on by one table each evening, and come round in seven" {
  expect recipes(1) == [:lemon, :raspberry, :blueberry, :orange, :pistachio, :chocolate, :cheese]
  expect recipes(2)[0] == :raspberry and recipes(2)[6] == :lemon
  expect recipes(7) == Table.all.map(table => table.recipe)
  expect recipes(8) == recipes(1)
}

const whole_evening: List<List<Shot>> = [
  [shot(53, 76)],
  [shot(39, 42), shot(-27, 66)],
  [shot(1, 49), shot(169, 76), shot(2, 46)],
  [shot(-41, 100), shot(79, 100), shot(124, 100)],
  [shot(138, 54), shot(55, 40)],
  [shot(46, 74)],
  [shot(-159, 78)],
]

test "a whole evening earns its tips, and the next begins with none" {
  var evening = Evening(1), outcomes = List<(Int, Int, Int)>()
  for pushes in whole_evening {
    for next in pushes { expect not evening.go_on() and evening.push(next) }
    expect not evening.push(shot(0, 50))
    outcomes.push((evening.current().review().height, evening.current().euros(), evening.total()))
    expect evening.is_over() == (outcomes.size == 7)
    expect evening.go_on()
  }

  expect outcomes.map(it => it.0) == [8, 10, 7, 0, 10, 10, 9]
  expect outcomes.map(it => it.1) == [32, 30, 7, 0, 20, 40, 36]
  expect outcomes.map(it => it.2) == [32, 62, 69, 69, 89, 129, 165]
  expect evening == Evening(2) and evening.total() == 0
  expect evening.push(shot(53, 76)) and evening.total() == 24
}

// A drawn shot seldom serves a dish, so `chefs` takes the shot that does from the start.
type Step = push(Shot) | chefs | go_on

test "whatever is played is read back, and height never returns at a table" (steps: [Step; 40]) {
  var evening = Evening(1)
  for step in steps {
    before = evening.current()
    direction = before.table.chefs_direction
    _ = match step {
      :push(next) => evening.push(next)
      :chefs => evening.push(shot(direction, 74))
      :go_on => evening.go_on()
    }

    after = evening.current()
    if after.table == before.table { expect after.review().height <= before.review().height }
  }

  expect Evening.from_saved(json.encode(evening)) == some(evening)
}

const miss = `{"direction":0,"push":10}`
const serve = `{"direction":53,"push":76}`

fn saved(number: Str, earlier: Str, pushes: Str) -> Evening? {
  Evening.from_saved("\{\"number\":{number},\"earlier\":[{earlier}],\"pushes\":[{pushes}]}")
}

test "an evening that couldn't have been played isn't read" {
  missed = "[{miss},{miss},{miss}]"
  expect saved("3", "[{serve}],{missed}", miss) is not none
  expect saved("1", [missed; 6].join(","), "") is not none

  // A table has too many pushes, a push after it was served, or was left before it ended.
  expect saved("1", "", [miss; 4].join(",")) is none
  expect saved("1", "[{[miss; 4].join(",")}]", "") is none
  expect saved("1", "", "{serve},{miss}") is none
  expect saved("1", "[{serve},{miss}]", "") is none
  expect saved("1", "[{miss},{miss}]", "") is none
  expect saved("1", "[]", "") is none
  expect saved("1", "[{miss}],[{miss},{miss}]", "") is none
  expect saved("1", [missed; 7].join(","), "") is none
}

test "an evening with an impossible number or shot isn't read" {
  for number in ["0", "-1", "1.5", "null", "1e999", "{Int.max_value()}"] {
    expect saved(number, "", "") is none
  }

  for odd in [`{"direction":0,"push":500}`, `{"direction":181,"push":50}`, `{"push":50}`, "null"] {
    expect saved("1", "", odd) is none
  }
}

test "text that can't be read has no evening" {
  expect Evening.from_saved(each("", "soup", "[]", `{}`, `{"number":2`, `{"number":2}`)) is none
}
