import test_tabs { css, open_tab }

with test_tabs

test "the page opens on Dolores, sitting under her load" {
  tab = open_tab("/")
  expect tab.count(css(".llama.sitting")) == 1
  expect tab.count(css("[data-gear=hat]")) == 1 and tab.count(css("[data-gear=hen]")) == 0
}
