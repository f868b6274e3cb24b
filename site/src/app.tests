import test_tabs { css, open_tab }

with test_tabs

test "the page opens on a million generated samples" {
  tab = open_tab("/")
  expect tab.texts(css("#about-capture"))
    == ["Generated 3.3 V clock · 1,000,000 samples at 500 MS/s"]
  expect tab.texts(css(".voltage-axis span")) == ["0 V", "1 V", "2 V", "3 V", "4 V", "5 V"]
}
