import test_tabs { BrowserTab, css, wait }
import ./helpers {
  ask_for, best, bumps, choose, drawn, evening_field, figures, is_dialog_open, main_button,
  open_service, open_service_at, play_shot, preview, problem, set_shot, shown_shot, tally, tips,
}
import ./rules/evening { first_evening }

with test_tabs

// A dish that hasn't moved has one leg, of no length.
fn has_trail(tab: BrowserTab) -> Bool {
  tab.count(css(".trail line")) > 1
    or ["x", "y"].any(
      it => drawn(tab, ".trail line", "{it}1") != drawn(tab, ".trail line", "{it}2")
    )
}

test "the dialog names table 1's recipe as a number is typed, and opens empty the next time" {
  tab = open_service()
  ask_for(tab, "2")
  expect preview(tab) == "On evening 2, table 1 has a raspberry soufflé."
  tab.type(evening_field, "70")
  expect preview(tab) == "On evening 70, table 1 has a Gruyère soufflé."
  tab.click("Begin")
  expect not is_dialog_open(tab) and tally(tab)[0] == "70"
  tab.click("Choose an evening")
  expect tab.value(evening_field) == "" and tab.is_focused(evening_field) and preview(tab) == ""
}

test "Enter begins an evening, even a lower one, and a reload keeps it" {
  tab = open_service()
  choose(tab, 70)
  ask_for(tab, "7")
  tab.press("enter")
  for _ in 0..2 {
    expect not is_dialog_open(tab) and tally(tab) == ["7", "3", "€0"]
    expect tab.is_visible("Table 1 · Madame Odile") and tab.is_visible("One Gruyère soufflé")
    expect tab.texts(css(".closeup dd"))[2] == "85"
    tab.reload()
  }
}

test "evening 7 has Practice's recipes, but earns tips and no stars" {
  tab = open_service()
  choose(tab, 7)
  play_shot(tab, 53, 76)
  expect tab.is_visible("Served, 10 cm tall") and figures(tab) == ["10 cm", "1"]
  expect tally(tab)[2] == "€60"
  tab.click("Practice")
  expect tab.is_visible("★ 0 of 21") and not tab.is_visible("Choose an evening")
  tab.click("Dinner service")
  tab.click("Next table")
  expect tab.is_visible("One lemon soufflé")
}

test "an evening that's left in the middle leaves nothing behind, and isn't the best" {
  set_time_limit(120s)
  tab = open_service()
  choose(tab, 7)
  play_shot(tab, 53, 76)
  tab.click("Next table")
  play_shot(tab, 39, 42)
  expect tab.is_visible("Not served") and has_trail(tab)
  choose(tab, 10)
  expect tab.is_visible("Table 1 · Madame Odile") and tab.is_visible("One blueberry soufflé")
  expect tab.texts(css(".closeup dd"))[..3] == ["10 cm", "0", "90"]
  expect not has_trail(tab)
  expect tally(tab) == ["10", "3", "€0"] and best(tab) == "€0"
  expect shown_shot(tab) == "45° 70%" and tips(tab) == "– – – – – – –"
  play_shot(tab, 53, 76)
  expect bumps(tab)[1].starts_with("Bump 2: 74 → 133, −5 cm")
  expect tab.is_visible("Served, 5 cm tall") and tally(tab)[2] == "€20"
}

test "what isn't a number from 1 to 9999 is refused, and Escape then leaves all as it was" {
  tab = open_service()
  choose(tab, 10)
  play_shot(tab, 53, 76)
  saved = tab.stored(:local, "evening")
  tab.click("Choose an evening")
  for typed in ["", "0", "-3", "2.5", "10000"] {
    tab.type(evening_field, typed)
    expect problem(tab) == ""
    tab.click("Begin")
    expect problem(tab) == "Type a whole number from 1 to 9999." and preview(tab) == ""
  }

  for key in ["s", "left", "right", "up", "down"] { tab.press(key) }
  tab.type(evening_field, "12")
  tab.press("escape")
  expect not is_dialog_open(tab) and tab.stored(:local, "evening") == saved
  expect tab.is_visible("Table 1 · Madame Odile") and tab.is_visible("Served, 5 cm tall")
  expect tally(tab) == ["10", "0", "€20"] and shown_shot(tab) == "53° 76%"
}

fn serve_evening(tab: BrowserTab) {
  for i, pushes in first_evening {
    if i > 0 { tab.click("Next table") }
    for (direction, push) in pushes {
      play_shot(tab, direction, push)
      while main_button(tab) == "Sliding…" { wait(2s) }
    }
  }

  expect tips(tab) == "€32 €30 €7 €0 €20 €40 €36"
}

test "a chosen evening counts toward the best with its paper unread, and leads on to the next" {
  set_time_limit(240s)
  tab = open_service()
  tab.set_frame_rate(10)
  choose(tab, 8)
  serve_evening(tab)
  choose(tab, 15)
  for _ in 0..2 {
    expect tally(tab) == ["15", "3", "€0"] and best(tab) == "€165"
    tab.reload()
  }

  tab.set_frame_rate(10)
  serve_evening(tab)
  tab.click("Read the paper")
  expect tab.is_visible("Evening 15 brought a total of €165. The best so far is €165.")
  tab.click("Begin evening 16")
  expect tally(tab)[0] == "16" and tab.is_visible("Table 1 · Madame Odile")
  expect tab.is_visible("One raspberry soufflé")
}

test "an evening that has had a push isn't begun again, even by way of another and a reload" {
  tab = open_service()
  choose(tab, 10)
  play_shot(tab, 53, 76)
  choose(tab, 10)
  refusal = problem(tab)
  expect refusal.starts_with("You’ve already pushed on evening 10, and a push is never taken back.")
  tab.click("Back to the counter")
  expect tab.is_visible("Served, 5 cm tall") and tally(tab) == ["10", "0", "€20"]
  choose(tab, 3)
  tab.reload()
  choose(tab, 10)
  expect problem(tab) == refusal and tally(tab) == ["3", "3", "€0"]
}

test "the paper passes over an evening that has had a push" {
  set_time_limit(120s)
  tab = open_service_at(7, first_evening[6])
  saved = tab.stored(:local, "evening") else panic("it's been saved")
  past = `{"past":{"below":1,"others":[2]},"number"`
  tab.store(:local, "evening", saved.replace(`{"number"`, past))
  tab.click("Read the paper")
  tab.click("Begin evening 3")
  expect tally(tab) == ["3", "3", "€0"]
}

test "choosing the present evening before its first push only resets the sliders" {
  tab = open_service()
  choose(tab, 7)
  set_shot(tab, 0, 20)
  tab.set_storage_full(true)
  tab.click("Slide")
  tab.set_storage_full(false)
  choose(tab, 7)
  expect not is_dialog_open(tab) and tally(tab) == ["7", "3", "€0"] and shown_shot(tab) == "45° 70%"
}

test "keys in the dialog don't aim or slide, wherever the focus is, and leaving it changes nothing" {
  set_time_limit(120s)
  tab = open_service_at(2, [(39, 42)])
  saved = tab.stored(:local, "evening")
  ask_for(tab, "12")
  for place in [evening_field, "Begin", "Back to the counter", css("dialog h2")] {
    if place == css("dialog h2") { tab.click(place) } else { tab.focus(place) }
    for key in ["s", "left", "up"] { tab.press(key) }
  }

  if each(true, false) { tab.press("escape") } else { tab.click("Back to the counter") }
  expect not is_dialog_open(tab) and tab.stored(:local, "evening") == saved
  expect main_button(tab) == "Push again" and shown_shot(tab) == "39° 42%"
  tab.press("left")
  expect shown_shot(tab) == "40° 42%"
}

test "an Enter that's held in the field doesn't open the dialog again" {
  tab = open_service()
  ask_for(tab, "7")
  tab.key_down("enter")
  expect tab.is_focused("Choose an evening")
  tab.key_repeat("enter")
  expect not is_dialog_open(tab) and tally(tab) == ["7", "3", "€0"]
}

test "an evening can be left while its dish slides, and counts only if that push finishes it" {
  set_time_limit(120s)
  (table_number, expected) = each((6, "€0"), (7, "€165"))
  tab = open_service_at(table_number, [])
  (direction, push) = first_evening[table_number - 1][0]
  set_shot(tab, direction, push)
  tab.click("Slide")
  wait(500ms)

  // A refusal lets the dish slide on.
  tab.set_storage_full(true)
  choose(tab, 10)
  expect is_dialog_open(tab) and main_button(tab) == "Sliding…"
  tab.set_storage_full(false)
  tab.click("Begin")
  wait(7s)
  for _ in 0..2 {
    expect main_button(tab) == "Slide" and not has_trail(tab) and figures(tab) == ["10 cm", "0"]
    expect tally(tab) == ["10", "3", "€0"] and best(tab) == expected
    tab.reload()
  }
}

test "with every evening up to 9999 played, the last is refused, and the paper leads past it" {
  set_time_limit(120s)
  tab = open_service_at(7, first_evening[6])
  saved = tab.stored(:local, "evening") else panic("it's been saved")
  others = List.filled_by(9998, i => "{i + 2}").join(",")
  past = `{"past":{"below":1,"others":[` + others + `]},"number"`
  tab.store(:local, "evening", saved.replace(`{"number"`, past))
  choose(tab, 9999)
  expect problem(tab).starts_with("You’ve already pushed on evening 9999")
  tab.press("escape")
  tab.click("Read the paper")
  tab.click("Begin evening 10000")
  play_shot(tab, 0, 20)
  tab.reload()
  expect tally(tab) == ["10000", "2", "€0"] and best(tab) == "€165"
}
