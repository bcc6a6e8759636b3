import test_tabs { css, open_tab }

test "each stage's map has an arrow for each of its movements" with test_tabs {
  tab = open_tab("/")
  expect tab.texts(css(`[aria-label="Stage B"] .arrow`)) == ["K2", "K4", "F2"]
}
