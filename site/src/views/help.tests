// How to play.
import test_tabs { css, open_tab }

with test_tabs

// A test in app.tests shows her silent at a treat that cancels the tassels, once the socks are on.
test "the help says when she doesn't hum" {
  tab = open_tab("/")
  tab.click("How to play")
  expect tab.has_text(css("dialog"), "She hums when it does, unless another is already complete.")
}

test "the help tells of practice" {
  tab = open_tab("/")
  tab.click("How to play")
  expect tab.has_text(
    css("dialog"),
    "a practice round, which keeps your score and earns no tassels.",
  )
}

test "the help tells of the second hunt" {
  tab = open_tab("/")
  tab.click("How to play")
  for words in ["a second hunt", "old news", "gold if you beat the search", "Start over gives up"] {
    expect tab.has_text(css("dialog"), words)
  }
}
