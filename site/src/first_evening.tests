// Evening 1, played on the page table by table, with each figure that the player sees on the way.
import test_tabs { BrowserTab, css, wait }
import ./helpers {
  bill, bumps, dish, figures, main_button, open_service, open_service_at, play_shot, scene,
  set_shot, tally, three_stars, tips,
}

with test_tabs

fn blamed(tab: BrowserTab) -> Text { tab.texts(css(".account .culprit")).join("") }
fn tip(tab: BrowserTab) -> Text { bill(tab).last() else "no tip yet" }

test "table 1 is served by one push, still but not at full height" {
  tab = open_service()
  expect tab.is_visible("One lemon soufflé") and tally(tab) == ["1", "3", "€0"]
  play_shot(tab, 53, 76)
  expect bumps(tab) == ["Bump 1: 0 → 82, −2 cm, added most", "Bump 2: 63 → 17"]
  expect tab.is_visible("Served, 8 cm tall") and figures(tab) == ["8 cm", "15"]
  expect tip(tab) == "€32"
}

test "table 2 is served by a second push, after a long wait" {
  set_time_limit(120s)
  tab = open_service_at(2, [])
  expect tab.is_visible("One raspberry soufflé")
  play_shot(tab, 39, 42)
  expect bumps(tab) == ["Bump 1: 0 → 54, added most"] and tab.is_visible("Not served")
  expect tab.attribute("Replay", "aria-valuetext") == "2.76 seconds"
  wait(10s)
  expect figures(tab) == ["10 cm", "41"] and tally(tab) == ["1", "2", "€32"]
  play_shot(tab, -27, 66)
  expect tab.is_visible("Served, 10 cm tall") and figures(tab) == ["10 cm", "14"]
  expect blamed(tab) == "Bump 1: 0 → 54, added most" and tally(tab)[2] == "€62"
  expect bill(tab) == [
    "10 cm at €4 each", "€40", "At full height, and still", "€20",
    "Served by the second push", "× ½", "Tip", "€30",
  ]
}

test "table 3 keeps its loss through a reload, and is served by the third push" {
  set_time_limit(120s)
  tab = open_service_at(3, [])
  expect tab.is_visible("One blueberry soufflé")
  play_shot(tab, 1, 49)
  play_shot(tab, 169, 76)
  journey: List<Text> = ["Bump 1: 0 → 45", "Bump 2: 34 → 66", "Bump 3: 59 → 111, −3 cm, added most"]
  stop = dish(tab)
  tab.reload()
  expect dish(tab) == stop and bumps(tab) == journey
  expect figures(tab) == ["7 cm", "74"] and tally(tab) == ["1", "1", "€62"]
  play_shot(tab, 2, 46)
  expect tab.is_visible("Served, 7 cm tall") and figures(tab) == ["7 cm", "71"]
  expect bumps(tab) == journey and tip(tab) == "€7" and tally(tab)[2] == "€69"
}

test "table 4 is flattened by three hard pushes, and has no fourth" {
  set_time_limit(120s)
  tab = open_service_at(4, [])
  tab.resize(360, 740)
  expect tab.is_visible("One Grand Marnier soufflé")
  play_shot(tab, -41, 100)
  expect bumps(tab).size == 6 and figures(tab)[0] == "8 cm"
  play_shot(tab, 79, 100)
  expect bumps(tab).size == 22 and figures(tab)[0] == "3 cm"
  play_shot(tab, 124, 100)
  expect bumps(tab).size > 40 and figures(tab)[0] == "0 cm"
  expect blamed(tab) == "Bump 26: 78 → 168, added most"
  expect tab.is_visible("Not served") and tip(tab) == "€0" and main_button(tab) == "Next table"
  expect tab.texts(css(".loss"))
    == ["1: −1 cm", "2: −1 cm", "7: −3 cm", "12: −1 cm", "16: −1 cm", "23: −3 cm"]
  expect not tab.overflows_horizontally(css("html"))
}

test "at table 5 a canceled drag is free, and a push outlasts Escape and a reload" {
  set_time_limit(120s)
  tab = open_service_at(5, [])
  expect tab.is_visible("One pistachio soufflé")
  tab.point_at(scene(), 700, 100)
  tab.pointer_down()
  tab.point_at(scene(), 900, 170)
  tab.pointer_up()
  expect tally(tab)[1] == "3" and main_button(tab) == "Slide"
  set_shot(tab, 138, 54)
  tab.click("Slide")
  wait(500ms)
  for key in ["escape", "left"] { tab.press(key) }
  expect main_button(tab) == "Sliding…"
  tab.reload()
  expect tab.is_visible("Not served") and figures(tab)[1] == "32" and tally(tab)[1] == "2"
  expect bumps(tab) == ["Bump 1: 0 → 63, added most", "Bump 2: 53 → 41"]
  play_shot(tab, 55, 40)
  expect tab.is_visible("Served, 10 cm tall") and figures(tab)[1] == "30"
  expect tip(tab) == "€20" and tally(tab)[2] == "€89"
}

test "table 6 is served while the player is away in Practice" {
  set_time_limit(120s)
  tab = open_service_at(6, [])
  expect tab.is_visible("One chocolate soufflé")
  set_shot(tab, 46, 74)
  tab.click("Slide")
  wait(500ms)
  tab.click("Practice")
  expect tab.is_visible("★ 0 of 21") and tab.is_visible("One Gruyère soufflé")
  play_shot(tab, 53, 76)
  expect tab.is_visible("★ 3 of 21")
  tab.click("Dinner service")
  for _ in 0..2 {
    expect tab.is_visible("Served, 10 cm tall") and figures(tab)[1] == "46"
    expect tip(tab) == "€40" and tally(tab)[2] == "€129"
    tab.reload()
  }
}

test "table 7 ends the evening, and the next has other recipes" {
  set_time_limit(120s)
  tab = open_service_at(7, [])
  tab.store(:local, "scores", three_stars)
  expect tab.is_visible("One Gruyère soufflé")
  play_shot(tab, -159, 78)
  expect tab.is_visible("Served, 9 cm tall") and tips(tab) == "€32 €30 €7 €0 €20 €40 €36"
  tab.click("Read the paper")
  expect tab.is_visible("Evening 1 brought a total of €165. The best so far is €165.")
  tab.click("Begin evening 2")
  expect tally(tab) == ["2", "3", "€0"] and tab.is_visible("One raspberry soufflé")
  play_shot(tab, 53, 76)
  expect tab.is_visible("Served, 6 cm tall") and tip(tab) == "€24"
  tab.click("Practice")
  expect tab.is_visible("★ 3 of 21")
}
