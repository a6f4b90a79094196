// What the page says when something has gone wrong, and where it says it.
import test_tabs { BrowserTab, css, open_tab, wait }
import ./driver { answer, keep_only, replay, says_unsaved, tries }

with test_tabs

// The page's own, Stet's, and the toasts.
const any_notice = "[role=alert], .toast"

fn expect_uncovered(tab: BrowserTab, selector: Str) {
  if tab.count(css(any_notice)) == 0 { return }
  for notice in tab.bounding_boxes(css(any_notice)) {
    for box in tab.bounding_boxes(css(selector)) { expect not notice.overlaps(box) }
  }
}

fn expect_controls_uncovered(tab: BrowserTab) { expect_uncovered(tab, ".tries, .big") }

fn replay_half_with_storage_full() -> BrowserTab {
  tab = open_tab("/")
  tab.resize(375, 667)
  tab.set_storage_full(true)
  expect not says_unsaved(tab)
  tab.click("First half")
  replay(tab)
  tab
}

test "with storage full, the board and the result say so after every move, and cover nothing" {
  tab = replay_half_with_storage_full()
  expect_controls_uncovered(tab)
  expect says_unsaved(tab)
  keep_only(tab, [10])
  replay(tab)
  expect_controls_uncovered(tab)
  expect says_unsaved(tab)
  answer(tab, [10, 22])
  expect_uncovered(tab, ".actions, hgroup, .effort p")
  expect says_unsaved(tab) and tab.is_visible("Monday, 3 tassels")
}

test "the words go once a save works, and that has the earlier try too" {
  tab = replay_half_with_storage_full()
  tab.set_storage_full(false)
  expect says_unsaved(tab)
  keep_only(tab, [10])
  replay(tab)
  expect not says_unsaved(tab)
  tab.reload()
  expect tries(tab) == 2
}

test "going Back while Start over is asking covers nothing, and erases nothing" {
  tab = open_tab("/?morning=2")
  tab.resize(375, 667)
  tab.click("Monday, 0 tassels")
  answer(tab, [10, 22])
  tab.click("Start over")
  tab.back()
  wait(1s)
  expect tab.screen().contains("This page changed before you could answer")
  expect_controls_uncovered(tab)
  expect tab.is_visible("Monday, 3 tassels")
}
