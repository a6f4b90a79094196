import test_tabs { css, open_tab }
import ./driver { click_step, detail, headline, keep_only, kept, marks }

with test_tabs

test "the page opens on Dolores, sitting after all thirty steps" {
  tab = open_tab("/")
  expect headline(tab) == "Thirty ordinary steps, and Dolores sat."
  expect tab.count(css(".yard .llama.sitting")) == 1
  expect kept(tab).size == 30
  expect tab.texts(css(".step .label"))[..3]
    == ["Brush her neck", "Brush her back", "Take her photo"]
}

test "she wears what's kept, and doesn't give away how it will end" {
  tab = open_tab("/")
  expect tab.count(css(".yard [data-gear=hat]")) == 1
  tab.click("10. Put on her hat")
  expect tab.count(css(".yard [data-gear=hat]")) == 0
  expect headline(tab) == "29 steps, not tried yet."
  keep_only(tab, [10, 22])
  expect tab.count(css(".yard .piece")) == 1 and tab.count(css(".yard .llama.standing")) == 1
}

test "the halves are of the steps that are kept" {
  tab = open_tab("/")
  keep_only(tab, [1, 2, 4, 5, 30])
  tab.click("First half")
  expect kept(tab) == [1, 2, 4]
  tab.click("Second half")
  expect kept(tab) == [4] and tab.is_disabled("First half")
}

test "an impossible routine is explained, and can be mended either way" {
  tab = open_tab("/")
  keep_only(tab, [1, 14, 18])
  expect headline(tab) == "That can't be done, so it costs no try."
  expect detail(tab) == "“Set the saddle” (14) needs “Lay the blanket” (13) first."
  expect marks(tab) == ["needs 13"]
  expect tab.count(css(".yard .loose[data-gear=saddle]")) == 1
  tab.click("Put back what's needed")
  expect kept(tab) == [1, 13, 14, 18]
  click_step(tab, 13)
  tab.click("Drop what's stuck")
  expect kept(tab) == [1]
}

test "a long list of stuck steps is cut short" {
  tab = open_tab("/")
  click_step(tab, 14)
  expect marks(tab).size == 6
  expect detail(tab)
    .ends_with("(17) needs “Set the saddle” (14) first. 4 more steps are stuck too.")
}
