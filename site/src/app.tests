import test_tabs { css, open_tab }

with test_tabs

test "the poster has its title" {
  tab = open_tab("/")
  expect tab.name_of(css("h1")) == "Who Has My Tune"
}
