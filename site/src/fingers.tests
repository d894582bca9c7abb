import random
import test_tabs { BrowserTab, css, wait }
import ./helpers { figures, open_game_for, play_shot, scene, set_shot, shown_shot, stage, tally }
import ./rules/vector { at }

with test_tabs

// Its points are the window's pixels, until the page scrolls.
fn window() -> Text { css("html") }

fn open_service_on_phone() -> BrowserTab {
  tab = open_game_for(:finger, 360, 740)
  tab.click("Dinner service")
  tab
}

fn is_untouched(tab: BrowserTab) -> Bool {
  tally(tab)[1] == "3" and figures(tab)[0] == "10 cm" and shown_shot(tab) == "45° 70%"
}

test "a pinch spends no push, even if one of its fingers is on the title" {
  set_time_limit(120s)
  (first_y, second_y) = each((320.0, 320.0), (30.0, 320.0), (320.0, 30.0))
  tab = open_service_on_phone()
  tab.finger_down(window(), 200, first_y)
  tab.finger_down(window(), 160, second_y, finger: 2)
  tab.finger_move(window(), 260, first_y)
  tab.finger_move(window(), 100, second_y, finger: 2)
  tab.finger_up()
  tab.finger_up(finger: 2)
  wait(1s)
  expect is_untouched(tab)
  tab.reload()
  expect is_untouched(tab)
}

test "a second finger calls a drag off for good, and one finger alone plays it" {
  tab = open_service_on_phone()
  tab.finger_down(window(), 100, 350)
  tab.finger_move(window(), 150, 320)
  expect shown_shot(tab) == "32° 100%"
  tab.finger_down(window(), 250, 350, finger: 2)
  expect is_untouched(tab)
  tab.finger_up(finger: 2)
  tab.finger_move(window(), 180, 320)
  tab.finger_up()
  expect is_untouched(tab)

  tab.finger_down(window(), 100, 350)
  tab.finger_move(window(), 150, 320)
  tab.finger_up()
  expect shown_shot(tab) == "32° 100%" and tally(tab)[1] == "2"
}

// Fingers 1 and 2 land on the counter. Finger 3 lands on the title, and the browser takes it over
// if it's pulled down alone.
fn touch_at_random(tab: BrowserTab, edit rng: random.Rng, edit fingers: Set<Int>) {
  finger = 1 + rng.below(3)
  (target, spot) = if finger == 3 {
    (css("h1"), at(40, if fingers.has(finger) { 60 } else { 10 }))
  } else {
    (stage(), at(F64(10 + rng.below(320)), F64(10 + rng.below(190))))
  }

  if not fingers.has(finger) {
    tab.finger_down(target, spot.x, spot.y, finger: finger)
    fingers.add(finger)
  } else if fingers.size == 1 or rng.below(2) == 0 {
    tab.finger_move(target, spot.x, spot.y, finger: finger)
  } else {
    tab.finger_up(finger: finger)
    fingers.swap_remove(finger)
  }
}

// From the dish, this is 150 mm straight up.
fn click_counter(tab: BrowserTab) {
  tab.point_at(scene(), 100, 200)
  tab.pointer_down()
  tab.pointer_up()
}

test "once two fingers are down, the shot is as it was, and stays so until they've all lifted" {
  set_time_limit(240s)
  (game, seed) = each(("Practice", 1), ("Dinner service", 2))
  var rng = random.new(seed)
  tab = open_game_for(:finger, 360, 740)
  tab.click(game)
  for round in 0..12 {
    set_shot(tab, round, 30)
    var fingers = Set<Int>()
    while fingers.size < 2 { touch_at_random(tab, edit rng, edit fingers) }
    for _ in 0..rng.below(6) {
      expect shown_shot(tab) == "{round}° 30%"
      touch_at_random(tab, edit rng, edit fingers)
    }

    for finger in fingers {
      click_counter(tab)
      tab.finger_up(finger: finger)
      expect shown_shot(tab) == "{round}° 30%" and tab.is_visible("Slide")
    }

    click_counter(tab)
    expect shown_shot(tab) == "90° 50%"
  }
}

// A browser stops telling the page about a finger when what it landed on is no longer drawn.
test "the counter works again after a pinch that began on a mark that has gone" {
  tab = open_game_for(:finger, 360, 740)
  play_shot(tab, 53, 76)
  tab.finger_down(scene(), 336.6, 6)
  tab.finger_move(scene(), 500, 200)
  tab.finger_down(scene(), 800, 400, finger: 2)
  tab.finger_up(finger: 2)
  tab.finger_up()
  expect shown_shot(tab) == "53° 76%" and tab.is_visible("Slide")
  tab.finger_down(scene(), 100, 200)
  tab.finger_up()
  expect shown_shot(tab) == "90° 50%"
}

test "a pinch that has one finger on the counter and one on a slider keeps the shot" {
  set_time_limit(120s)
  tab = open_game_for(:finger, 740, 360)
  (first, second) = each((stage(), "Direction"), ("Push strength", stage()))
  tab.finger_down(first, 30, 15)
  tab.finger_down(second, 30, 15, finger: 2)
  tab.finger_move(first, 80, 15)
  tab.finger_move(second, 80, 15, finger: 2)
  tab.finger_up()
  tab.finger_up(finger: 2)
  expect shown_shot(tab) == "45° 70%" and tab.is_visible("Slide")
  tab.finger_down("Push strength", 2, 15)
  tab.finger_up()
  expect shown_shot(tab) == "45° 10%"
}
