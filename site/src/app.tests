import test_tabs { css, open_tab }

test "a name is drawn twelve times" with test_tabs {
  tab = open_tab("/")
  tab.type("Name", "Ada")
  expect tab.count(css("path")) == 12
}
