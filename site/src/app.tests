import test_tabs { css, open_tab }

test "a dark garment is drawn in its color, with a pale pattern" with test_tabs {
  tab = open_tab("/")
  expect tab.attribute(css("[data-shape=tee] .cloth"), "fill") == "#2c3f6b"
  expect tab.attribute(css("[data-shape=tee] .print"), "fill") == "url(#dotted-pale)"
}
