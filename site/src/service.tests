// The cases that came with dinner service, and the rules that must hold whatever is pressed.
import random
import test_tabs { BrowserTab, css, wait }
import ./helpers {
  bill, bumps, dish, figures, main_button, open_service, open_service_at, play_shot, scene,
  set_shot, tally, three_stars, tips,
}
import ./rules/evening { Evening, first_evening }

with test_tabs

fn blamed(tab: BrowserTab) -> Text { tab.texts(css(".account .culprit")).join("") }
fn tip(tab: BrowserTab) -> Text { bill(tab).last() else "no tip yet" }

test "table 1 is served by one push, still but not at full height" {
  tab = open_service()
  expect tab.is_visible("One lemon soufflé") and tally(tab) == ["1", "3", "€0"]
  play_shot(tab, 53, 76)
  expect bumps(tab) == ["Bump 1: 0 → 82, −2 cm, added most", "Bump 2: 63 → 17"]
  expect tab.is_visible("Served, 8 cm tall") and figures(tab) == ["8 cm", "15"]
  expect tip(tab) == "€32"
}

test "table 2 is served by a second push, after a long wait" {
  set_time_limit(120s)
  tab = open_service_at(2, [])
  expect tab.is_visible("One raspberry soufflé")
  play_shot(tab, 39, 42)
  expect bumps(tab) == ["Bump 1: 0 → 54, added most"] and tab.is_visible("Not served")
  expect tab.attribute("Replay", "aria-valuetext") == "2.76 seconds"
  wait(10s)
  expect figures(tab) == ["10 cm", "41"] and tally(tab) == ["1", "2", "€32"]
  play_shot(tab, -27, 66)
  expect tab.is_visible("Served, 10 cm tall") and figures(tab) == ["10 cm", "14"]
  expect blamed(tab) == "Bump 1: 0 → 54, added most" and tally(tab)[2] == "€62"
  expect bill(tab) == [
    "10 cm at €4 each", "€40", "At full height, and still", "€20",
    "Served by the second push", "× ½", "Tip", "€30",
  ]
}

test "table 3 keeps its loss through a reload, and is served by the third push" {
  set_time_limit(120s)
  tab = open_service_at(3, [])
  expect tab.is_visible("One blueberry soufflé")
  play_shot(tab, 1, 49)
  play_shot(tab, 169, 76)
  journey: List<Text> = ["Bump 1: 0 → 45", "Bump 2: 34 → 66", "Bump 3: 59 → 111, −3 cm, added most"]
  stop = dish(tab)
  tab.reload()
  expect dish(tab) == stop and bumps(tab) == journey
  expect figures(tab) == ["7 cm", "74"] and tally(tab) == ["1", "1", "€62"]
  play_shot(tab, 2, 46)
  expect tab.is_visible("Served, 7 cm tall") and figures(tab) == ["7 cm", "71"]
  expect bumps(tab) == journey and tip(tab) == "€7" and tally(tab)[2] == "€69"
}

test "table 4 is flattened by three hard pushes, and has no fourth" {
  set_time_limit(120s)
  tab = open_service_at(4, [])
  tab.resize(360, 740)
  expect tab.is_visible("One Grand Marnier soufflé")
  play_shot(tab, -41, 100)
  expect bumps(tab).size == 6 and figures(tab)[0] == "8 cm"
  play_shot(tab, 79, 100)
  expect bumps(tab).size == 22 and figures(tab)[0] == "3 cm"
  play_shot(tab, 124, 100)
  expect bumps(tab).size > 40 and figures(tab)[0] == "0 cm"
  expect blamed(tab) == "Bump 26: 78 → 168, added most"
  expect tab.is_visible("Not served") and tip(tab) == "€0" and main_button(tab) == "Next table"
  expect tab.texts(css(".loss"))
    == ["1: −1 cm", "2: −1 cm", "7: −3 cm", "12: −1 cm", "16: −1 cm", "23: −3 cm"]
  expect not tab.overflows_horizontally(css("html"))
}

test "at table 5 a canceled drag is free, and a push outlasts Escape and a reload" {
  set_time_limit(120s)
  tab = open_service_at(5, [])
  expect tab.is_visible("One pistachio soufflé")
  tab.point_at(scene(), 700, 100)
  tab.pointer_down()
  tab.point_at(scene(), 900, 170)
  tab.pointer_up()
  expect tally(tab)[1] == "3" and main_button(tab) == "Slide"
  set_shot(tab, 138, 54)
  tab.click("Slide")
  wait(500ms)
  for key in ["escape", "left"] { tab.press(key) }
  expect main_button(tab) == "Sliding…"
  tab.reload()
  expect tab.is_visible("Not served") and figures(tab)[1] == "32" and tally(tab)[1] == "2"
  expect bumps(tab) == ["Bump 1: 0 → 63, added most", "Bump 2: 53 → 41"]
  play_shot(tab, 55, 40)
  expect tab.is_visible("Served, 10 cm tall") and figures(tab)[1] == "30"
  expect tip(tab) == "€20" and tally(tab)[2] == "€89"
}

test "table 6 is served while the player is away in Practice" {
  set_time_limit(120s)
  tab = open_service_at(6, [])
  expect tab.is_visible("One chocolate soufflé")
  set_shot(tab, 46, 74)
  tab.click("Slide")
  wait(500ms)
  tab.click("Practice")
  expect tab.is_visible("★ 0 of 21") and tab.is_visible("One Gruyère soufflé")
  play_shot(tab, 53, 76)
  expect tab.is_visible("★ 3 of 21")
  tab.click("Dinner service")
  for _ in 0..2 {
    expect tab.is_visible("Served, 10 cm tall") and figures(tab)[1] == "46"
    expect tip(tab) == "€40" and tally(tab)[2] == "€129"
    tab.reload()
  }
}

test "table 7 ends the evening, and the next has other recipes" {
  set_time_limit(120s)
  tab = open_service_at(7, [])
  tab.store(:local, "scores", three_stars)
  expect tab.is_visible("One Gruyère soufflé")
  play_shot(tab, -159, 78)
  expect tab.is_visible("Served, 9 cm tall") and tips(tab) == "€32 €30 €7 €0 €20 €40 €36"
  tab.click("Read the paper")
  expect tab.is_visible("Evening 1 brought a total of €165. The best so far is €165.")
  tab.click("Begin evening 2")
  expect tally(tab) == ["2", "3", "€0"] and tab.is_visible("One raspberry soufflé")
  play_shot(tab, 53, 76)
  expect tab.is_visible("Served, 6 cm tall") and tip(tab) == "€24"
  tab.click("Practice")
  expect tab.is_visible("★ 3 of 21")
}

test "a spoiled evening begins again at evening 1, and the best total and the stars are kept" {
  set_time_limit(120s)
  tab = open_service_at(7, first_evening[6])
  tab.store(:local, "scores", three_stars)
  tab.click("Read the paper")
  tab.click("Begin evening 2")
  miss = `{"direction":0,"push":10}`
  pushes = each([miss; 4].join(","), `{"direction":0,"push":500}`, "soup")
  tab.store(
    :local,
    "evening",
    `{"number":2,"earlier":[],"pushes":[` + pushes + "]}",
    is_heard: false,
  )
  tab.reload()
  expect tab.is_visible("Table 1 · Madame Odile")
  expect tab.texts(css(".tally dd")) == ["1", "3", "€0", "€165"]
  play_shot(tab, 53, 76)
  tab.reload()
  expect tab.texts(css(".tally dd")) == ["1", "0", "€32", "€165"]
  tab.click("Practice")
  expect tab.is_visible("★ 3 of 21")
}

fn saved_evening(tab: BrowserTab) -> Evening {
  text = tab.stored(:local, "evening") else return Evening(1)
  Evening.from_saved(text) else panic("the page saved an impossible evening")
}

// Each of these is one thing that a player can do.
const doings = [
  "s", "s", "s", "s", "escape", "left", "up", "wait", "wait", "wait", "switch", "reload",
]

test "whatever is pressed, no push is taken back or played twice, and the games keep apart" {
  set_time_limit(120s)
  var rng = random.new(each(1, 2, 3))
  tab = open_service()
  tab.set_frame_rate(10)
  var steps = 0
  while saved_evening(tab).earlier.size < 2 {
    steps += 1
    expect steps < 400
    (before, stars) = (saved_evening(tab), tab.stored(:local, "scores"))
    (was_dinner, was_aiming) = (tab.count(css(".tally")) == 1, main_button(tab) == "Slide")
    height = figures(tab)[0]

    // A visit to Practice is kept short, so that the evening gets on.
    doing = if not was_dinner and rng.below(5) == 0 {
      "switch"
    } else {
      doings[rng.below(doings.size)]
    }

    match doing {
      "wait" => wait(3s)
      "switch" => tab.click(if was_dinner { "Practice" } else { "Dinner service" })
      "reload" => tab.reload()
      else => tab.press(doing)
    }

    after = saved_evening(tab)
    if was_dinner { expect tab.stored(:local, "scores") == stars }
    if not was_dinner or doing != "s" {
      expect after == before
    } else if was_aiming {
      expect after.earlier == before.earlier
        and after.pushes[..after.pushes.size - 1] == before.pushes
    } else {
      expect after == before
        or (before.current().is_over() and after.earlier == before.earlier + [before.pushes])
    }

    if was_dinner and doing != "switch" and after.earlier == before.earlier {
      expect centimeters(figures(tab)[0]) <= centimeters(height)
    }
  }
}

fn centimeters(figure: Str) -> Int {
  figure.cut(' ').0.to_int() else panic("a height is a number")
}

test "nothing that's pressed at random breaks the service" {
  set_time_limit(120s)
  open_service_at(each(3, 7), [(90, 60)]).run_random_steps(40)
}
