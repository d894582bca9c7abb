// Switching between the two games, and keeping them apart.
import random
import test_tabs { BrowserTab, css, wait }
import ./helpers {
  after_one, at_start, dish, figures, go_to_table, main_button, open_game, open_service, play_shot,
  saved_pushes, set_shot, shown_shot,
}
import ./rules/evening { Evening }

with test_tabs

test "Practice keeps its chef's remark and its last try through a visit to service" {
  tab = open_game()
  go_to_table(tab, 2)
  set_shot(tab, 10, 40)
  tab.click("Ask the chef")
  tab.click("Slide")
  wait(7s)
  tab.click("Dinner service")
  expect tab.count(css(".last-try")) == 0
  play_shot(tab, 0, 20)
  tab.click("Practice")
  expect tab.is_visible("Table 2 · Monsieur Gaston") and main_button(tab) == "Slide"
  expect shown_shot(tab) == "-31° 40%" and tab.is_visible("“Try -31°. How hard is up to you.”")
  expect tab.texts(css(".last-try text")) == ["-31°", "40%"]
}

test "the page opens in Practice, and a reload returns to the game that it was in" {
  tab = open_game()
  expect tab.is_visible("One Gruyère soufflé") and tab.is_visible("Ask the chef")
  tab.click("Dinner service")
  tab.reload()
  expect tab.attribute("Dinner service", "aria-pressed") == "true"
  expect tab.is_visible("One lemon soufflé") and tab.texts(css(".closeup dd"))[2] == "70"
  expect not tab.is_visible("Ask the chef") and not tab.has_text(css(".ticket"), "Bank it")
  tab.click("Practice")
  tab.reload()
  expect tab.is_visible("One Gruyère soufflé") and tab.has_text(css(".ticket"), "Bank it")
}

test "each window keeps to its own game, and a new one opens in the last" {
  first = open_service()
  second = open_game()
  expect second.is_visible("One lemon soufflé")
  first.click("Practice")
  second.reload()
  expect second.is_visible("One lemon soufflé") and first.is_visible("One Gruyère soufflé")
}

test "each game keeps its own table and sliders" {
  tab = open_game()
  go_to_table(tab, 3)
  set_shot(tab, 10, 40)
  tab.click("Dinner service")
  expect tab.is_visible("Table 1 · Madame Odile") and shown_shot(tab) == "45° 70%"
  set_shot(tab, -20, 30)
  tab.click("Practice")
  expect tab.is_visible("Table 3 · Little Zoé") and shown_shot(tab) == "10° 40%"
  tab.click("Dinner service")
  expect shown_shot(tab) == "-20° 30%"
}

test "after a reload or a visit to Practice in the middle of a push, the dish is at its stop" {
  tab = open_service()
  set_shot(tab, 0, 20)
  tab.click("Slide")
  wait(200ms)
  if each(true, false) {
    tab.reload()
  } else {
    tab.click("Practice")
    expect dish(tab) == at_start and main_button(tab) == "Slide"
    tab.click("Dinner service")
  }

  expect dish(tab) == after_one and tab.is_visible("Not served") and saved_pushes(tab) == 1
}

test "a slide in Practice that's left for service earns nothing in either" {
  tab = open_game()
  set_shot(tab, 53, 76)
  tab.click("Slide")
  wait(1s)
  tab.click("Dinner service")
  wait(7s)
  expect dish(tab) == at_start and tab.stored(:local, "evening") is none
  tab.click("Practice")
  expect tab.is_visible("★ 0 of 21")
}

fn saved_evening(tab: BrowserTab) -> Evening {
  text = tab.stored(:local, "evening") else return Evening(1)
  Evening.from_saved(text) else panic("the page saved an impossible evening")
}

// Each of these is one thing that a player can do.
const doings = [
  "s", "s", "s", "s", "escape", "left", "up", "wait", "wait", "wait", "switch", "reload",
]

test "whatever is pressed, no push is taken back or played twice, and the games keep apart" {
  set_time_limit(120s)
  var rng = random.new(each(1, 2, 3))
  tab = open_service()
  tab.set_frame_rate(10)
  var steps = 0
  while saved_evening(tab).earlier.size < 2 {
    steps += 1
    expect steps < 400
    (before, stars) = (saved_evening(tab), tab.stored(:local, "scores"))
    (was_dinner, was_aiming) = (tab.count(css(".tally")) == 1, main_button(tab) == "Slide")
    height = figures(tab)[0]

    // A visit to Practice is kept short, so that the evening gets on.
    doing = if not was_dinner and rng.below(5) == 0 {
      "switch"
    } else {
      doings[rng.below(doings.size)]
    }

    match doing {
      "wait" => wait(3s)
      "switch" => tab.click(if was_dinner { "Practice" } else { "Dinner service" })
      "reload" => tab.reload()
      else => tab.press(doing)
    }

    after = saved_evening(tab)
    if was_dinner { expect tab.stored(:local, "scores") == stars }
    if not was_dinner or doing != "s" {
      expect after == before
    } else if was_aiming {
      expect after.earlier == before.earlier
        and after.pushes[..after.pushes.size - 1] == before.pushes
    } else {
      expect after == before
        or (before.current().is_over() and after.earlier == before.earlier + [before.pushes])
    }

    if was_dinner and doing != "switch" and after.earlier == before.earlier {
      expect centimeters(figures(tab)[0]) <= centimeters(height)
    }
  }
}

fn centimeters(figure: Str) -> Int {
  figure.cut(' ').0.to_int() else panic("a height is a number")
}
