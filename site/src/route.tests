import random
import test_tabs { BrowserTab, css, wait }
import ./helpers {
  bumps, dish, drawn, figures, go_to_table, open_game, open_service_at, placement, play_shot,
  scene_box, set_shot,
}
import ./rules/evening { first_evening }
import ./rules/shot { Direction }
import ./rules/tables { Table }

with test_tabs

test "the guide marks where the bumps will be, and what each will do" {
  tab = open_game()
  set_shot(tab, 53, 76)
  expect tab.texts(css(".guide .bump.stirs")) == ["1"]
  expect tab.texts(css(".guide .bump.stills")) == ["2"]

  // The plate goes 314 mm up the counter, and so 314 / tan 53° = 236.6 mm along it.
  expect placement(tab, ".guide > g:has(.bump.stirs)") == "translate(336.6 6.0)"
  set_shot(tab, 53, 88)
  expect tab.texts(css(".guide .bump.sinks")) == ["1"]
}

test "the trail shows a bump only once it has happened" {
  tab = open_game()
  set_shot(tab, 53, 76)
  tab.click("Slide")
  wait(1s)
  expect tab.count(css(".guide")) == 0 and tab.texts(css(".impact .bump")) == ["1"]
  expect tab.count(css(".blamed")) == 0
  wait(3s)
  expect tab.texts(css(".impact .bump")) == ["2", "1"]
  expect tab.texts(css(".impact .blamed")) == ["1"]
}

test "the trail is wide only where the soufflé wobbled" {
  tab = open_game()
  play_shot(tab, 53, 76)
  widths = [1, 2, 3].map(leg => drawn(tab, ".trail line:nth-child({leg})", "stroke-width"))
  expect widths == ["3", "30", "3"]
}

test "the trail says where the height went" {
  tab = open_game()
  play_shot(tab, 53, 88)
  expect tab.texts(css(".loss")) == ["1: −1 cm"]

  // It stands just below bump 1, which is on the far rail.
  expect placement(tab, ".impact:has(.sinks)") == "translate(336.6 6.0)"
  expect placement(tab, "g:has(> .loss)") == "translate(333.6 51.2)"
  tab.type("Replay", "0")
  expect tab.count(css(".loss")) == 0
}

test "the trail runs from each bump to the next" {
  tab = open_game()
  play_shot(tab, 53, 76)

  // The middle leg crosses 388 mm of counter, and so goes 388 / tan 53° = 292.4 mm along it.
  for (name, expected) in [("x1", 336.6), ("y1", 36.0), ("x2", 629.0), ("y2", 424.0)] {
    found = drawn(tab, ".trail line:nth-child(2)", name).to_float()
    expect found is some(number) and number.is_near(expected, 0.1)
  }
}

test "the beads go from harmful to stilling on the way to a well-timed bump" {
  tab = open_game()
  set_shot(tab, 53, 76)

  // There's a bead every six ticks, and the bumps come at ticks 99 and 249.
  for (tick, effect) in [(102, "sinks"), (222, "calms"), (246, "stills")] {
    expect tab.count(css(".guide > g:nth-child({tick / 6 + 1}) .bead.{effect}")) == 1
  }
}

test "once the soufflé is flat, no bump is red on the counter or on the chart" {
  tab = open_game()
  go_to_table(tab, 5)
  play_shot(tab, -51, 100)
  expect tab.has_text(css(".blame"), "It lost 10 cm, at bumps 1, 2, 3 and 5.")
  for part in [".impact", ".marker"] {
    expect tab.texts(css("{part} .bump.sinks")).sorted() == ["1", "2", "3", "5"]
    expect tab.texts(css("{part} .bump.stirs")) == ["6", "10", "13", "14", "15"]
  }
}

test "the guide and the forecast show no red after the bump that flattens the soufflé" {
  tab = open_game()
  go_to_table(tab, 6)
  set_shot(tab, -140, 100)
  expect tab.texts(css(".account .lost")) == [", −1 cm", ", −9 cm"]
  expect tab.texts(css(".account li"))[2] == "Bump 3: 77 → 142"
  for part in [".guide", ".marker"] {
    expect tab.texts(css("{part} .bump.sinks")) == ["1", "2"]
    expect tab.texts(css("{part} .bump.stirs")) == ["3"]
  }

  expect tab.count(css(".contact.sinks")) == 2

  // There's a bead every six ticks, and bump 2 comes at tick 32.
  expect tab.count(css(".guide .bead.sinks")) > 0
  expect tab.count(css(".guide > g:nth-child(n + {32 / 6 + 2}) .bead.sinks")) == 0
}

fn marked(tab: BrowserTab, part: Str, effect: Str) -> List<Text> {
  tab.texts(css("{part} .bump.{effect}"))
}

test "a bump that leaves the wobble the same is marked as no change, before and after the slide" {
  tab = open_game()
  set_shot(tab, 51, 68)
  expect tab.texts(css(".account li")) == ["Bump 1: 0 → 75", "Bump 2: 66 → 66"]
  for part in [".guide", ".marker"] {
    expect marked(tab, part, "stirs") == ["1"] and marked(tab, part, "keeps") == ["2"]
  }

  expect tab.count(css(".contact.keeps")) == 1
  play_shot(tab, 51, 68)
  for part in [".impact", ".marker"] {
    expect marked(tab, part, "stirs") == ["1"] and marked(tab, part, "keeps") == ["2"]
    expect tab.texts(css("{part} .blamed")) == ["1"]
  }

  expect tab.is_visible("Served, 10 cm tall") and tab.count(css(".earned")) == 2
}

test "a wobble that stays at 20 is no change, but one that rises by 1 or when flat adds wobble" {
  tab = open_game()
  play_shot(tab, 134, 56)
  expect tab.texts(css(".account li"))[1..3] == ["Bump 2: 61 → 26", "Bump 3: 20 → 20"]
  for part in [".impact", ".marker"] {
    expect marked(tab, part, "calms").has("2") and marked(tab, part, "keeps") == ["3"]
  }

  go_to_table(tab, 7)
  play_shot(tab, -28, 95)
  entries = tab.texts(css(".account li"))
  expect entries[6] == "Bump 7: 95 → 96" and entries[9] == "Bump 10: 91 → 113"
  for part in [".impact", ".marker"] {
    expect marked(tab, part, "stirs").has("7") and marked(tab, part, "stirs").has("10")
  }
}

test "a bead that foretells no change is a square, between those that add wobble and calm it" {
  tab = open_game()
  set_shot(tab, 51, 73)
  for (place, bead) in [(37, "path.stirs"), (38, "rect.keeps"), (39, "circle.calms")] {
    expect tab.count(css(".guide > g:nth-child({place}) {bead}")) == 1
  }
}

test "the key names all five marks, under the counter and in the instructions" {
  tab = open_game()
  tab.click("How to play")
  for part in [".apron", "dialog"] {
    expect tab.texts(css("{part} .guide-key span:has(.bead)"))
      == ["stills it", "calms it", "no change", "adds wobble", "costs height"]
    expect tab.texts(css("{part} .guide-key span:has(.keeps)")) == ["no change"]
  }
}

test "each loss names its bump, even where the dish hits one spot again and again" {
  tab = open_game()
  play_shot(tab, 90, 100)
  expect tab.texts(css(".loss")) == ["1: −3 cm", "2: −5 cm", "4: −2 cm"]
}

// What's drawn last is on top.
test "the blamed bump's number is on top, and then those that cost height" {
  tab = open_game()
  play_shot(tab, 90, 100)
  for part in [".impact", ".marker"] {
    expect tab.texts(css("{part} .bump")) == ["3", "5", "6", "2", "4", "1"]
    expect tab.texts(css("{part} .blamed")) == ["1"]
  }
}

// This measures what the browser drew, on a wide screen and on a phone, where the marks are larger.
fn expect_readable_losses(tab: BrowserTab) {
  var losses = List<Text>()
  for i, entry in bumps(tab) {
    for part in entry.split_text(", ") {
      if part.ends_with(" cm") { losses.push("{i + 1}: {part}") }
    }
  }

  expect tab.texts(css(".loss")) == losses
  if losses.is_empty() { return }
  for width in [1280, 360] {
    tab.resize(width, 800)
    picture = scene_box(tab)
    others = tab.bounding_boxes(css(".scene .bump, .push-spot, .dessert"))
    labels = tab.bounding_boxes(css(".loss"))
    for i, label in labels {
      expect picture.x <= label.x and label.x + label.width <= picture.x + picture.width
      expect picture.y <= label.y and label.y + label.height <= picture.y + picture.height
      expect not others.any(other => other.overlaps(label))
      expect not labels[..i].any(other => other.overlaps(label))
    }
  }
}

// The numbers that are drawn after the dish, and so over it.
fn over_dish(tab: BrowserTab) -> List<Text> { tab.texts(css(".dessert ~ g .bump")) }

fn expect_damage_on_top(tab: BrowserTab) {
  expect over_dish(tab) == tab.texts(css(".scene .bump:is(.sinks, .blamed)"))
  for part in [".scene", ".plot"] {
    harmless = tab.texts(css("{part} .bump:not(.sinks):not(.blamed)"))
    costly = tab.texts(css("{part} .bump.sinks:not(.blamed)"))
    expect tab.texts(css("{part} .bump")) == harmless + costly + tab.texts(css("{part} .blamed"))
  }
}

fn expect_clear_marks(table: Table, direction: Direction, push: Int) {
  tab = open_game()
  go_to_table(tab, table.number())
  set_shot(tab, direction, push)
  expect_damage_on_top(tab)
  tab.click("Slide")
  wait(7s)
  expect tab.is_visible("Try again")
  expect_damage_on_top(tab)
  expect_readable_losses(tab)
}

test "after the hardest push, every loss can be read and no damage is hidden" {
  set_time_limit(120s)
  expect_clear_marks(each(Table.all), each(-140, 0, 100), 100)
}

test "every loss can be read when the dish stops among its bumps" {
  set_time_limit(120s)
  (table, direction) = each((Table.zigzag, 90), (Table.butter, -51))
  expect_clear_marks(table, direction, 100)
}

// Of all the shots, these have the most labels, the longest one, and the one farthest from its
// bump.
test "every loss can be read on the most crowded counters" {
  set_time_limit(120s)
  (table, direction, push) =
    each((Table.hairpin, 115, 67), (Table.hairpin, -109, 83), (Table.hairpin, 110, 89))
  expect_clear_marks(table, direction, push)
}

test "while a later push is aimed, the trail stays, and the beads are colored from the dish on" {
  tab = open_service_at(2, [(39, 42)])
  set_shot(tab, -27, 66)
  expect tab.count(css(".trail line")) == 3 and tab.texts(css(".behind .bump")) == ["1"]
  expect tab.texts(css(".guide > :not(.behind) > .bump")) == ["2", "3"]
  expect tab.count(css(".contact")) == 2

  // Bump 2 would take the wobble from 41 to 66 if it came just where the dish lies.
  expect placement(tab, ".guide > g:first-child:has(.bead.stirs)") == dish(tab)
}

test "the trail turns where a later push began, and marks the spot" {
  tab = open_service_at(1, [(0, 20), (90, 20)])
  expect tab.texts(css(".push-spot")) == ["P1", "P2"]
  expect placement(tab, ".trail + .push-spot") == "translate(100.0 350.0)"
  expect placement(tab, ".push-spot + .push-spot") == "translate(251.8 350.0)"
  for (name, expected) in [("x1", 251.8), ("y1", 350.0), ("x2", 251.8), ("y2", 198.2)] {
    found = drawn(tab, ".trail line:nth-child(2)", name).to_float()
    expect found is some(number) and number.is_near(expected, 0.1)
  }

  tab.click("Practice")
  play_shot(tab, 0, 20)
  expect tab.count(css(".push-mark")) == 0
}

test "every loss of a whole journey can be read, and no damage is hidden" {
  set_time_limit(120s)
  tab = open_service_at(4, each(first_evening[3], [(60, 91), (-129, 59), (55, 94)]))
  expect_damage_on_top(tab)
  expect_readable_losses(tab)
}

test "a dish that stops at the blamed bump, or is replayed to a costly one, doesn't hide its number" {
  set_time_limit(120s)
  (width, height) = each((1280, 800), (360, 740))
  tab = open_game()
  tab.resize(width, height)
  for (table, direction, push, left) in [(3, 90, 47, "9 cm"), (7, 81, 59, "7 cm")] {
    go_to_table(tab, table)
    play_shot(tab, direction, push)
    expect figures(tab)[0] == left and tab.has_text(css(".blame"), "Blame bump 1,")
    expect tab.bounding_box(css(".dessert")).overlaps(tab.bounding_box(css(".scene .blamed")))
    expect over_dish(tab).last() == "1"
  }

  tab.type("Replay", "176")
  expect tab.attribute("Replay", "aria-valuetext") == "0.88 seconds"
  expect tab.texts(css(".loss")).has("4: −2 cm") and over_dish(tab).has("4")
}

test "between pushes and all through a replay, the dish hides no damage" {
  set_time_limit(120s)
  table = each(1..=7)
  var rng = random.new(table)
  tab = open_service_at(table, [(rng.below(360) - 179, 80 + rng.below(21))])
  stop = tab.value("Replay").to_int() else panic("a slider holds a number")
  for tick in [stop, rng.below(stop), rng.below(stop)] {
    tab.type("Replay", "{tick}")
    expect_damage_on_top(tab)
  }

  // This aims the next push, if there's one, with the dish where it stopped.
  tab.press("left")
  expect_damage_on_top(tab)
}
