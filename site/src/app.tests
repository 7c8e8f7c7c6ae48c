import test_tabs { css, open_tab }

with test_tabs

test "a first visit hangs out the sample" {
  tab = open_tab("/")
  expect tab.count(css(".garment")) == 33 and tab.count(css(".pin")) == 1
}

test "a dark garment is drawn in its color, with a pale pattern" {
  tab = open_tab("/")
  tee = "[aria-label='Navy striped tee'] [data-shape=tee]"
  expect tab.attribute(css("{tee} .cloth"), "fill") == "#2c3f6b"
  expect tab.attribute(css("{tee} .print"), "fill") == "url(#striped-pale)"
}
