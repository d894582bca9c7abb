import test_tabs { BrowserTab, css }
import ./helpers { open_game, play_shot }

with test_tabs

fn verdict(tab: BrowserTab) -> (Text, Int) {
  (tab.texts(css(".ticket h2")).join(""), tab.count(css(".goals .earned")))
}

fn blame(tab: BrowserTab) -> Text { tab.texts(css(".blame")).join("") }

test "a well-timed second bump earns three stars" {
  tab = open_game()
  play_shot(tab, 53, 76)
  expect verdict(tab) == ("Served, 10 cm tall", 3)
  expect blame(tab) == "Bump 1 added the most wobble (+82), but no height was lost."
  expect tab.count(css(".diner.delighted")) == 1
}

test "the same route taken slowly arrives whole, but wobbling" {
  tab = open_game()
  play_shot(tab, 53, 68)
  expect verdict(tab) == ("Served, 10 cm tall", 2)
}

test "the same route taken too hard arrives with what height is left" {
  tab = open_game()
  play_shot(tab, 53, 88)
  expect verdict(tab) == ("Served, 9 cm tall", 1)

  // The impact is about 3596, whose square root rounds down to 59.
  expect blame(tab) == "It lost 1 cm, at bump 1. Blame bump 1, which added the most wobble (+88)."
  expect tab.count(css(".diner.glum")) == 1
}

test "a perfect soufflé that stops short earns nothing" {
  tab = open_game()
  play_shot(tab, 0, 20)
  expect verdict(tab) == ("Not served", 0)
  expect blame(tab) == "It touched no rail, so there’s no bump to blame."
}
