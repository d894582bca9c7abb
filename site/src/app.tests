import test_tabs { css, open_tab }

with test_tabs

test "the first table is laid as its rules say" {
  tab = open_tab("/")
  expect tab.attribute(css(".slider"), "transform") == "translate(100.0 350.0)"
  expect tab.attribute(css(".place"), "transform") == "translate(860.0 118.0)"
  expect (tab.attribute(css(".rail"), "d") else "").ends_with(
    "M 335 250 L 335 460 M 630 0 L 630 210"
  )
}
