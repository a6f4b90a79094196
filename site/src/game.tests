import test_tabs { css, open_blank_tab, open_tab, wait }
import ./driver { answer, click_step, detail, headline, keep_only, kept, marks, replay, tries }

with test_tabs

test "a replay acts out the kept steps in their original order, and then tells the ending" {
  tab = open_tab("/")
  keep_only(tab, [22, 10])
  tab.click("Replay")
  expect tab.count(css(".yard .piece")) == 0
  wait(400ms)
  expect tab.texts(css(".step.now .label")) == ["Put on her hat"]
  expect tab.count(css(".yard .llama [data-gear=hat]")) == 1
  wait(500ms)
  expect tab.texts(css(".step.now .label")) == ["Take her photo"]
  expect headline(tab) == "Replaying the morning…" and tab.count(css(".yard .sitting")) == 0
  wait(1s)
  expect headline(tab) == "She sits, after 2 steps." and tab.count(css(".yard .sitting")) == 1
  expect tries(tab) == 1
}

test "the same two steps in the other order don't offend her" {
  tab = open_tab("/")
  keep_only(tab, [3, 10])
  replay(tab)
  expect headline(tab) == "She stands, after 2 steps." and tab.count(css(".yard .walking")) == 1
}

test "only a new routine costs a try, as the button says" {
  tab = open_tab("/")
  expect tab.texts(css("#replay-cost")) == ["free"]
  replay(tab)
  tab.click("First half")
  expect tab.texts(css("#replay-cost")) == ["1 try"] and tries(tab) == 0
  replay(tab)
  expect tab.texts(css("#replay-cost")) == ["free"]
  replay(tab)
  expect tries(tab) == 1
}

test "an impossible or an empty routine can't be paid for" {
  tab = open_tab("/")
  expect not tab.is_disabled("Replay")
  tab.click("Second half")
  expect tab.is_disabled("Replay")
  tab.click("None")
  expect tab.is_disabled("Replay") and tries(tab) == 0
}

test "a replay that's skipped or interrupted still costs exactly one try" {
  tab = open_tab("/")
  tab.click("First half")
  tab.click("Replay")
  tab.click("Skip to the end")
  expect headline(tab) == "She stands, after 15 steps." and tries(tab) == 1
  click_step(tab, 1)
  tab.click("Replay")
  wait(2s)
  tab.click("None")
  wait(10s)
  expect headline(tab) == "No steps at all." and tries(tab) == 2
}

test "with reduced motion, the ending comes at once" {
  tab = open_blank_tab()
  tab.set_reduced_motion(true)
  tab.visit("/")
  tab.click("First half")
  tab.click("Replay")
  expect headline(tab) == "She stands, after 15 steps."
}

test "an answer with a step to spare is turned down, and says which" {
  tab = open_tab("/")
  keep_only(tab, [10, 12, 22])
  expect tab.texts(css("#answer-cost")) == ["up to 4 tries to check"]
  tab.click("Give as answer")
  expect headline(tab) == "That's not the answer yet."
  expect detail(tab) == "She still sits without “Sip your coffee” (12). Checking took 3 tries."
  expect marks(tab) == ["✓ matters", "spare"] and tries(tab) == 3
  tab.click("Give as answer")
  expect detail(tab).ends_with("Your notebook already showed that.") and tries(tab) == 3
  tab.click("Leave it out")
  expect kept(tab) == [10, 22] and headline(tab) == "She sits, after 2 steps."
  tab.click("Give as answer")
  expect tab.count(css(".cards")) == 0
}

test "an answer after which she stands is turned down" {
  tab = open_tab("/")
  answer(tab, [3, 10])
  expect detail(tab) == "She stands, and an answer has to make her sit. Checking took 1 try."
  expect tab.is_disabled("Give as answer") and tab.count(css(".cards")) == 1
}

test "no answer is taken in the middle of a replay" {
  tab = open_tab("/")
  keep_only(tab, [10, 22])
  tab.click("Replay")
  expect tab.is_disabled("Give as answer")
  wait(5s)
  expect not tab.is_disabled("Give as answer")
}

test "a step is only said to matter to a routine that makes her sit" {
  tab = open_tab("/")
  keep_only(tab, [10])
  replay(tab)
  click_step(tab, 22)
  expect marks(tab) == []
  replay(tab)
  expect marks(tab) == ["✓ matters"]
}
