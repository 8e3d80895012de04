import test_tabs { css, open_tab }

test "every part in the catalog has a picture" with test_tabs {
  expect open_tab("/").count(css("figure svg")) == Part.all.size
}
