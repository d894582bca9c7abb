import test_tabs { BrowserTab, css, open_tab, wait }

// Few frames make a test quick, and a slide ends the same way at any rate.
pub fn open_game() -> BrowserTab {
  tab = open_tab("/")
  tab.set_frame_rate(20)
  tab
}

pub fn set_shot(tab: BrowserTab, direction: Int, push: Int) {
  tab.type("Direction", "{direction}")
  tab.type("Push strength", "{push}")
}

pub fn play_shot(tab: BrowserTab, direction: Int, push: Int) {
  set_shot(tab, direction, push)
  tab.click("Slide")
  wait(7s)
}

pub fn shown_shot(tab: BrowserTab) -> Text { tab.texts(css(".dial .reading")).join(" ") }

pub fn drawn(tab: BrowserTab, selector: Str, name: Str) -> Text {
  tab.attribute(css(selector), name) else panic("it has no such attribute")
}

pub fn placement(tab: BrowserTab, selector: Str) -> Text { drawn(tab, selector, "transform") }

pub fn go_to_table(tab: BrowserTab, number: Int) {
  tab.click(css("[role=tab]:nth-child({number})"))
}
