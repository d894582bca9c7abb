import json
import test_tabs { BoundingBox, BrowserTab, css, open_blank_tab, open_tab, wait }
import ./rules/evening { Evening, first_evening }
import ./rules/shot { Shot }
import ./rules/vector { Vector }

// Few frames make a test quick, and a slide ends the same way at any rate.
pub fn open_game() -> BrowserTab {
  tab = open_tab("/")
  tab.set_frame_rate(20)
  tab
}

pub type Pointer = finger | mouse

pub fn open_game_for(pointer: Pointer, width: Int, height: Int) -> BrowserTab {
  tab = open_blank_tab()
  if pointer == :finger { tab.add_touch_screen() }
  tab.resize(width, height)
  tab.visit("/")
  tab.set_frame_rate(20)
  tab
}

// For any target but an <svg>, the point is in pixels from its top left corner.
pub fn Pointer.press(self, tab: BrowserTab, target: Str, point: Vector) {
  if self == :finger { return tab.finger_down(target, point.x, point.y) }
  tab.point_at(target, point.x, point.y)
  tab.pointer_down()
}

pub fn Pointer.move(self, tab: BrowserTab, target: Str, point: Vector) {
  if self == :finger { return tab.finger_move(target, point.x, point.y) }
  tab.point_at(target, point.x, point.y)
}

pub fn Pointer.lift(self, tab: BrowserTab) {
  if self == :finger { tab.finger_up() } else { tab.pointer_up() }
}

pub fn set_shot(tab: BrowserTab, direction: Int, push: Int) {
  tab.type("Direction", "{direction}")
  tab.type("Push strength", "{push}")
}

pub fn play_shot(tab: BrowserTab, direction: Int, push: Int) {
  set_shot(tab, direction, push)
  tab.click("Slide")
  wait(7s)
}

pub fn shown_shot(tab: BrowserTab) -> Text { tab.texts(css(".dial .reading")).join(" ") }

pub fn drawn(tab: BrowserTab, selector: Str, name: Str) -> Text {
  tab.attribute(css(selector), name) else panic("it has no such attribute")
}

pub fn placement(tab: BrowserTab, selector: Str) -> Text { drawn(tab, selector, "transform") }

pub fn dish(tab: BrowserTab) -> Text { placement(tab, ".dessert") }

// Where the dish is drawn at table 1. A push of 0° and 20% goes 151.8 mm, and touches nothing.
pub const at_start = "translate(100.0 350.0)"
pub const after_one = "translate(251.8 350.0)"

// Its points are the counter's millimeters.
pub fn scene() -> Text { css(".scene") }

// This has the same top left corner as the scene, but its points are in pixels.
pub fn stage() -> Text { css(".stage") }

// The mouse's button is left down.
pub fn drag_to(tab: BrowserTab, x: F64, y: F64) {
  tab.point_at(scene(), 500, 100)
  tab.pointer_down()
  tab.point_at(scene(), x, y)
}

pub fn expect_in_sight(tab: BrowserTab, selector: Str, width: Int, height: Int) {
  parts = tab.bounding_boxes(css(selector))
  expect not parts.is_empty()
  for part in parts {
    expect 0.0 <= part.x and part.x + part.width <= F64(width)
    expect 0.0 <= part.y and part.y + part.height <= F64(height)
  }
}

pub fn go_to_table(tab: BrowserTab, number: Int) {
  tab.click(css("[role=tab]:nth-child({number})"))
}

pub fn open_service() -> BrowserTab {
  tab = open_game()
  tab.click("Dinner service")
  tab
}

// The height and the wobble.
pub fn figures(tab: BrowserTab) -> List<Text> { tab.texts(css(".closeup .main dd")) }

pub fn main_button(tab: BrowserTab) -> Text { tab.texts(css(".actions button")).join(", ") }

// The evening's number, the pushes left and the total.
pub fn tally(tab: BrowserTab) -> List<Text> { tab.texts(css(".tally dd"))[..3] }

pub fn best(tab: BrowserTab) -> Text { tab.texts(css(".tally dd"))[3] }
pub fn tips(tab: BrowserTab) -> Text { tab.texts(css(".tip-row .euros")).join(" ") }
pub fn problem(tab: BrowserTab) -> Text { tab.texts(css("dialog .problem")).join("") }
pub fn bumps(tab: BrowserTab) -> List<Text> { tab.texts(css(".account li:not(.push)")) }
pub fn bill(tab: BrowserTab) -> List<Text> { tab.texts(css(".bill dt, .bill dd")) }

// What's saved once `first_evening` has come to that table, and it has had these pushes.
pub fn saved_at(table_number: Int, pushes: [(Int, Int)]) -> Text {
  var evening = Evening(1)
  for played in first_evening[..table_number - 1] {
    for (direction, push) in played { expect evening.push(Shot { direction, push }) }
    expect evening.go_on()
  }

  for (direction, push) in pushes { expect evening.push(Shot { direction, push }) }
  json.encode(evening)
}

pub fn open_service_at(table_number: Int, pushes: [(Int, Int)]) -> BrowserTab {
  tab = open_game()
  tab.store(:local, "evening", saved_at(table_number, pushes))
  tab.click("Dinner service")
  tab
}

pub fn saved_pushes(tab: BrowserTab) -> Int {
  (tab.stored(:local, "evening") else "").split_text("direction").list().size - 1
}

// Practice's scores as they're saved, with three stars at table 1.
pub const three_stars = `{"best":{"zigzag":3}}`

pub fn is_dialog_open(tab: BrowserTab) -> Bool { tab.count(css("dialog")) > 0 }

pub const evening_field = "Evening number"

pub fn ask_for(tab: BrowserTab, typed: Str) {
  tab.click("Choose an evening")
  tab.type(evening_field, typed)
}

pub fn choose(tab: BrowserTab, number: Int) {
  ask_for(tab, "{number}")
  tab.click("Begin")
}

pub fn scene_box(tab: BrowserTab) -> BoundingBox { tab.bounding_box(scene()) }

// All of these are in the window's pixels, however far the page has scrolled.
pub fn swipe(tab: BrowserTab, x: F64, from: F64, to: F64) {
  tab.finger_down(css("html"), x, from - tab.bounding_box(css("html")).y)
  tab.finger_move(css("html"), x, to - tab.bounding_box(css("html")).y)
  tab.finger_up()
}

// What the dialog says of the evening that's been typed.
pub fn preview(tab: BrowserTab) -> Text { tab.texts(css("dialog [role=status]")).join("") }

// The paper's headline, and the line below it.
pub fn front_page(tab: BrowserTab) -> List<Text> { tab.texts(css(".front-page h2, .standfirst")) }
