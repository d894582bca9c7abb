import json
import test_tabs { BrowserTab, css }
import ./helpers { go_to_table, open_game, play_shot, set_shot, shown_shot }
import ./rules/review { Stars }
import ./rules/tables { Table }

with test_tabs

fn stars(tab: BrowserTab) -> Text { tab.texts(css(".tables .star-row"))[..3].join(" ") }
fn total(tab: BrowserTab) -> Text { tab.texts(css(".total")).join("") }

test "each table keeps its best stars, even after a reload" {
  tab = open_game()
  play_shot(tab, 53, 76)
  play_shot(tab, 53, 88)
  go_to_table(tab, 3)
  play_shot(tab, 0, 71)
  expect stars(tab) == "★★★ ☆☆☆ ★★☆" and total(tab) == "★ 5 of 21"
  tab.reload()
  expect stars(tab) == "★★★ ☆☆☆ ★★☆" and total(tab) == "★ 5 of 21"
}

test "an arrow among the tables changes the table, and not the shot" {
  tab = open_game()
  go_to_table(tab, 2)
  tab.press("right")
  expect tab.is_visible("One raspberry soufflé") and shown_shot(tab) == "45° 70%"
}

test "two windows that play at once keep each other's stars" {
  (first, second) = (open_game(), open_game())
  set_shot(first, 53, 76)
  go_to_table(second, 3)
  first.click("Slide")
  play_shot(second, 0, 71)
  expect stars(first) == "★★★ ☆☆☆ ★★☆" and stars(second) == stars(first)
}

test "a saved score that's impossible counts for nothing" {
  tab = open_game()
  tab.store(:local, "scores", `{"best":{"zigzag":2}}`)
  expect total(tab) == "★ 2 of 21"
  tab.store(:local, "scores", `{"best":{"zigzag":9}}`)
  tab.reload()
  expect total(tab) == "★ 0 of 21"
}

test "one impossible saved score costs the other tables nothing, even after the next dish" {
  tab = open_game()
  impossible = each("9", "-1", `"three"`)
  tab.store(:local, "scores", `{"best":{"zigzag":3,"corner":` + impossible + `,"pots":2}}`)
  tab.reload()
  expect stars(tab) == "★★★ ☆☆☆ ☆☆☆" and total(tab) == "★ 5 of 21"
  go_to_table(tab, 3)
  play_shot(tab, 0, 71)
  tab.reload()
  expect stars(tab) == "★★★ ☆☆☆ ★★☆" and total(tab) == "★ 7 of 21"
}

test "if what's saved can't be read at all, there are no stars, and new ones are kept" {
  tab = open_game()
  tab.store(:local, "scores", `{"best":{"hairpin":2`)
  tab.reload()
  expect total(tab) == "★ 0 of 21"
  play_shot(tab, 53, 76)
  tab.reload()
  expect total(tab) == "★ 3 of 21"
}

type Saved = nothing | earned(Stars) | anything(json.Sample)

fn worth(saved: Saved) -> Int {
  match saved {
    :earned(count) => count
    :anything(:int(count)) if 0 <= count <= 3 => count
    :anything(:float(number)) => [0.0, 1.0, 2.0, 3.0].find(number) else 0
    else => 0
  }
}

test "each table shows its own saved score, whatever is saved for the others" (scores: [Saved; 7]) {
  var members = List<Text>()
  for i, table in Table.all {
    match scores[i] {
      :nothing => {}
      :earned(count) => members.push("\"{table.name}\":{count}")
      :anything(sample) => members.push("\"{table.name}\":{sample.tree().json()}")
    }
  }

  tab = open_game()
  tab.store(:local, "scores", `{"best":{` + members.join(",") + "}}")
  tab.reload()
  expect tab.texts(css(".tables .star-row"))
    == scores.map(saved => "★".repeat(worth(saved)) + "☆".repeat(3 - worth(saved)))
}
