import test_tabs { BrowserTab, css }
import ./helpers { bill, open_game, open_service, play_shot }

with test_tabs

fn verdict(tab: BrowserTab) -> (Text, Int) {
  (tab.texts(css(".ticket h2")).join(""), tab.count(css(".goals .earned")))
}

fn blame(tab: BrowserTab) -> Text { tab.texts(css(".blame")).join("") }

test "a well-timed second bump earns three stars" {
  tab = open_game()
  play_shot(tab, 53, 76)
  expect verdict(tab) == ("Served, 10 cm tall", 3)
  expect blame(tab) == "Bump 1 added the most wobble (+82), but no height was lost."
  expect tab.count(css(".diner.delighted")) == 1
}

test "the same route taken slowly arrives whole, but wobbling" {
  tab = open_game()
  play_shot(tab, 53, 68)
  expect verdict(tab) == ("Served, 10 cm tall", 2)
}

test "the same route taken too hard arrives with what height is left" {
  tab = open_game()
  play_shot(tab, 53, 88)
  expect verdict(tab) == ("Served, 9 cm tall", 1)

  // The impact is about 3596, whose square root rounds down to 59.
  expect blame(tab) == "It lost 1 cm, at bump 1. Blame bump 1, which added the most wobble (+88)."
  expect tab.count(css(".diner.glum")) == 1
}

test "a perfect soufflé that stops short earns nothing" {
  tab = open_game()
  play_shot(tab, 0, 20)
  expect verdict(tab) == ("Not served", 0)
  expect blame(tab) == "It touched no rail, so there’s no bump to blame."
}

test "in service, the review adds up the tip in place of stars" {
  tab = open_service()
  expect tab.is_visible("Served by the first push, it earns the whole tip.")
  play_shot(tab, 53, 76)
  expect bill(tab) == [
    "8 cm at €4 each", "€32", "Still, but not at full height", "€0",
    "Served by the first push", "× 1", "Tip", "€32",
  ]
  expect tab.count(css(".goals")) == 0 and not tab.has_text(css(".ticket"), "stars")
}

test "an unserved dish says what the next push can earn, and after the third that it's nothing" {
  tab = open_service()
  for worth in [
    "second push, it earns half the tip.",
    "third push, it earns a quarter of the tip.",
  ] {
    play_shot(tab, 0, 10)
    expect tab.is_visible("Served by the {worth}") and bill(tab).is_empty()
    tab.click("Push again")
    expect tab.is_visible("Served by the {worth}")
  }

  play_shot(tab, 0, 10)
  expect tab.is_visible("Not served") and bill(tab) == ["Tip, with no pushes left", "€0"]
}

test "the diner's remark goes by the height that's left, and then by the wobble" {
  set_time_limit(120s)
  tab = open_game()
  for (direction, push, headline, remark) in [
    (0, 20, "Not served", "The whole plate on my mat, if you please."),
    (38, 85, "Served, 3 cm tall", "I don’t recall ordering a pancake."),
    (40, 89, "Served, 4 cm tall", "It looks as though it’s had some bad news."),
    (39, 78, "Served, 7 cm tall", "It looks as though it’s had some bad news."),
    (40, 79, "Served, 8 cm tall", "Lovely. Was it taller when it set out?"),
    (53, 68, "Served, 10 cm tall", "Magnificent. I’ll start once it stops moving."),
    (53, 76, "Served, 10 cm tall", "Not a quiver! Tell the waiter he needn’t come back."),
  ] {
    play_shot(tab, direction, push)
    expect verdict(tab).0 == headline and tab.texts(css(".remark")) == ["“{remark}”"]
  }
}
