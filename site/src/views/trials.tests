import test_tabs { css, open_tab, wait }
import ../driver { click_step, headline, keep_only, kept, replay, tries }

with test_tabs

test "the notebook lists each try, newest first, with a cell for each step" {
  tab = open_tab("/")
  keep_only(tab, [1, 10, 22])
  replay(tab)
  keep_only(tab, [7, 30])
  replay(tab)
  expect tab.texts(css(".notebook .count")) == ["2", "1", "–"]
  expect tab.texts(css(".notebook .ending")) == ["stood", "sat", "sat"]
  expect tab.count(css(".notebook li:nth-child(2) svg.sat rect")) == 3
  expect tab.texts(css(".notebook [aria-current] .count")) == ["2"]
  expect tab.attribute(css(".notebook li:first-child rect:first-of-type"), "x") == "65"
  expect tab.attribute(css(".notebook li:first-child rect:last-of-type"), "x") == "310"
}

test "an earlier try can be brought back for free" {
  tab = open_tab("/")
  keep_only(tab, [1, 10, 22])
  replay(tab)
  click_step(tab, 22)
  replay(tab)
  tab.click("Back to the shortest sit")
  expect kept(tab) == [1, 10, 22]
  tab.click("Try 2: stood after 2 steps")
  expect kept(tab) == [1, 10] and headline(tab) == "She stands, after 2 steps."
  expect tries(tab) == 2
}

test "the notebook doesn't give away a replay's ending" {
  tab = open_tab("/")
  tab.click("First half")
  tab.click("Replay")
  wait(1s)
  expect tab.texts(css(".notebook .ending")) == ["sat"]
  wait(5s)
  expect tab.texts(css(".notebook .ending")) == ["stood", "sat"]
}
