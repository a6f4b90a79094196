import test_tabs { css, open_tab }
import ../driver { keep_only }

with test_tabs

test "an answer is told as a comic, with a panel for each step and one for the end" {
  tab = open_tab("/")
  keep_only(tab, [22, 10])
  tab.click("Give as answer")
  expect tab.is_focused(css("h2", text: "Why Dolores sat"))
  expect tab.texts(css(".caption"))
    == ["10. Put on her hat", "22. Take her photo", "And so she sat."]
  expect tab.texts(css(".thought")) == ["I look like a mushroom.", "Delete that."]
  expect tab.texts(css(".moral")) == ["She will wear the hat. She will not have evidence of it."]
  expect tab.count(css(".panel .sitting")) == 1
}
