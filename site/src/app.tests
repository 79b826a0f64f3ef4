import test_tabs { css, open_tab }

test "the address chooses the belt" with test_tabs {
  tab = open_tab("/?belt=garter-7")
  expect tab.texts(css("h1")) == ["Garter no. 7"]
  expect tab.count(css(".stitch")) == 8 * 12
}
