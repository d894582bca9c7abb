import ./shot { Direction, Push }

fn shot(direction: Direction, push: Push) -> Shot { Shot { direction, push } }

fn recipes(evening: EveningNumber) -> List<Recipe> {
  Table.all.map(table => recipe_on(evening, table))
}

test "the recipes move on by one table each evening, and come round in seven" {
  expect recipes(1) == [:lemon, :raspberry, :blueberry, :orange, :pistachio, :chocolate, :cheese]
  expect recipes(2)[0] == :raspberry and recipes(2)[6] == :lemon
  expect recipes(7) == Table.all.map(table => table.recipe)
  expect recipes(8) == recipes(1)
}

test "only a whole number from 1 to 9999 can be chosen" {
  expect ["1", "9999", " 7 ", "007"].filter_map(typed => chosen_number(typed)) == [1, 9999, 7, 7]
  for typed in ["", " ", "0", "-3", "2.5", "10000", "1e3", "7s", "1 2", "99999999999999999999"] {
    expect chosen_number(typed) is none
  }
}

// Each table's pushes, which earn €165 on evening 1. The page's tests play them too.
pub const first_evening: List<List<(Int, Int)>> = [
  [(53, 76)],
  [(39, 42), (-27, 66)],
  [(1, 49), (169, 76), (2, 46)],
  [(-41, 100), (79, 100), (124, 100)],
  [(138, 54), (55, 40)],
  [(46, 74)],
  [(-159, 78)],
]

test "a whole evening earns its tips, and the next begins with none" {
  var evening = Evening(1), outcomes = List<(Int, Int, Int)>()
  for pushes in first_evening {
    for (direction, push) in pushes {
      expect not evening.go_on() and evening.push(shot(direction, push))
    }

    expect not evening.push(shot(0, 50))
    outcomes.push((evening.current().review().height, evening.current().euros(), evening.total()))
    expect evening.is_over() == (outcomes.size == 7)
    expect evening.go_on()
  }

  expect outcomes.map(it => it.0) == [8, 10, 7, 0, 10, 10, 9]
  expect outcomes.map(it => it.1) == [32, 30, 7, 0, 20, 40, 36]
  expect outcomes.map(it => it.2) == [32, 62, 69, 69, 89, 129, 165]
  expect evening.number == 2 and evening.is_fresh() and evening.total() == 0
  expect evening.push(shot(53, 76)) and evening.total() == 24
}

fn serve_whole(edit evening: Evening) {
  for pushes in first_evening {
    for (direction, push) in pushes { expect evening.push(shot(direction, push)) }
    if not evening.is_over() { expect evening.go_on() }
  }
}

test "an evening that's chosen has the recipes and tips of one that's reached by playing" {
  var reached = Evening(1)
  for number in 2..=9 {
    serve_whole(edit reached)
    expect reached.go_on()
    var chosen = Evening(1), played = copy reached
    expect chosen.begin(70) and chosen.push(shot(0, 50)) and chosen.begin(number)
    serve_whole(edit chosen)
    serve_whole(edit played)
    expect chosen.servings_behind() == played.servings_behind()
    expect chosen.current() == played.current() and chosen.total() == played.total()
  }
}

test "an evening can be begun, higher or lower, until it has had a push" {
  var evening = Evening(1)
  expect evening.begin(70) and evening.begin(7) and evening.begin(7) and evening.push(shot(53, 76))
  expect not evening.begin(7) and evening.go_on() and not evening.begin(7)
  expect evening.begin(70) and not evening.begin(7) and evening.begin(1)
}

test "the paper passes over evenings that have had a push, and no others" {
  var evening = Evening(1)
  for number in [9, 10, 12] { expect evening.begin(number) and evening.push(shot(0, 50)) }
  expect evening.begin(11) and evening.begin(8)
  serve_whole(edit evening)
  expect evening.go_on() and evening.number == 11 and not evening.begin(8)
}

// A drawn shot seldom serves a dish, so `chefs` takes the shot that does from the start.
type Step = push(Shot) | chefs | go_on

test "whatever is played is read back, and height never returns at a table" (steps: [Step; 40]) {
  var evening = Evening(1)
  for step in steps {
    before = evening.current()
    direction = before.table.chefs_direction
    _ = match step {
      :push(next) => evening.push(next)
      :chefs => evening.push(shot(direction, 74))
      :go_on => evening.go_on()
    }

    after = evening.current()
    if after.table == before.table { expect after.review().height <= before.review().height }
  }

  expect Evening.from_saved(json.encode(evening)) == some(evening)
}

// Few numbers, so that the same one is often chosen again.
type FewNumbers = Int where 1 <= it <= 9
type Doing = choose(FewNumbers) | push(Shot) | finish | reload

test "just the evenings that have had a push are refused, by a plain list" (doings: [Doing; 12]) {
  var evening = Evening(1), pushed_in = List<Int>()
  for doing in doings {
    before = copy evening
    match doing {
      :choose(number) => if pushed_in.has(number) {
        expect not evening.begin(number) and evening == before
      } else {
        expect evening.begin(number) and evening.number == number and evening.is_fresh()
      }
      :push(next) => if evening.push(next) { pushed_in.push(before.number) }
      :finish => {
        while evening.number == before.number {
          if not evening.push(shot(0, 10)) { expect evening.go_on() }
        }

        pushed_in.push(before.number)
        expect evening.number > before.number and not pushed_in.has(evening.number)
        for number in before.number..evening.number { expect pushed_in.has(number) }
      }
      :reload => evening = Evening.from_saved(json.encode(evening)) else panic("it isn't read back")
    }
  }
}

const miss = `{"direction":0,"push":10}`
const serve = `{"direction":53,"push":76}`

fn saved(number: Str, earlier: Str, pushes: Str) -> Evening? {
  Evening.from_saved("\{\"number\":{number},\"earlier\":[{earlier}],\"pushes\":[{pushes}]}")
}

test "an evening that couldn't have been played isn't read" {
  missed = "[{miss},{miss},{miss}]"
  expect saved("3", "[{serve}],{missed}", miss) is not none
  expect saved("1", [missed; 6].join(","), "") is not none

  // A table has too many pushes, a push after it was served, or was left before it ended.
  expect saved("1", "", [miss; 4].join(",")) is none
  expect saved("1", "[{[miss; 4].join(",")}]", "") is none
  expect saved("1", "", "{serve},{miss}") is none
  expect saved("1", "[{serve},{miss}]", "") is none
  expect saved("1", "[{miss},{miss}]", "") is none
  expect saved("1", "[]", "") is none
  expect saved("1", "[{miss}],[{miss},{miss}]", "") is none
  expect saved("1", [missed; 7].join(","), "") is none
}

test "an evening with an impossible number or shot isn't read" {
  for number in ["0", "-1", "1.5", "null", "1e999", "{Int.max_value()}"] {
    expect saved(number, "", "") is none
  }

  for odd in [`{"direction":0,"push":500}`, `{"direction":181,"push":50}`, `{"push":50}`, "null"] {
    expect saved("1", "", odd) is none
  }
}

test "an evening that was saved before any could be chosen has all those before it behind it" {
  var evening = saved("3", "", "") else panic("it isn't read")
  expect not evening.begin(1) and not evening.begin(2) and evening.begin(9)
  expect not evening.begin(2) and evening.begin(3)
}

fn third_after(below: Int, others: Str) -> Evening? {
  past = "\{\"below\":{below},\"others\":[{others}]}"
  Evening.from_saved(`{"number":3,"earlier":[],"pushes":[],"past":` + past + "}")
}

test "an evening with an impossible past isn't read" {
  expect third_after(3, "4,9999") is not none
  expect third_after(4, "") is none and third_after(0, "") is none
  for other in [3, 0, Int.max_value()] { expect third_after(1, "{other}") is none }
}

test "text that can't be read has no evening" {
  expect Evening.from_saved(each("", "soup", "[]", `{}`, `{"number":2`, `{"number":2}`)) is none
}
