fn beside_three_stars(score: Str) -> Text { `{"best":{"corner":` + score + `,"zigzag":3}}` }

test "whatever was saved reads back, even for a table that isn't laid here" (scores: Scores) {
  expect Scores.from_saved(json.encode(scores)) == some(scores)
  expect salvaged(json.encode(scores)) == some(scores)
}

test "a score that isn't a whole number from 0 to 3 is left out, however odd it is" {
  deep = "[".repeat(500) + "]".repeat(500)
  odd = ["4", "2.5", "null", "1e999", "9".repeat(20), `"2"`, `"\ud800"`, `{"a":1,"a":2}`, deep]
  for score in odd {
    expect Scores.from_saved(beside_three_stars(score)).map(it => it.total()) == some(3)
  }
}

test "a whole number still counts if it has a point, or if its table is named twice" {
  for score in ["2.0", `9,"corner":2`, `2,"corner":9`] {
    expect Scores.from_saved(beside_three_stars(score)).map(it => it.total()) == some(5)
  }
}

test "text that can't be read at all has no scores" {
  expect Scores.from_saved(each("", "stars", `{"best":{"zigzag":3`, "[3]", `{"best":3}`)) is none
}
