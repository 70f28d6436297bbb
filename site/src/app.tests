import test_tabs { css, open_tab }

test "each of Friday's requests has a tag" with test_tabs {
  expect open_tab("/").count(css(".tag")) == 14
}
