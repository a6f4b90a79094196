// The words that say how a replay or an answer went have to be seen.
import test_tabs { BrowserTab, css, open_blank_tab, wait }
import ../driver { card, click_step, detail, headline }

with test_tabs

const words = ".report [role=status]"

fn open_wednesday(width: Int, height: Int, is_motion_reduced: Bool) -> BrowserTab {
  tab = open_blank_tab()
  tab.resize(width, height)
  tab.set_reduced_motion(is_motion_reduced)
  tab.visit("/?morning=3")
  tab
}

fn page_top(tab: BrowserTab) -> F64 { tab.bounding_box(css(".page")).y }

// Pointing fails if something else is on top.
fn expect_in_sight(tab: BrowserTab, window_height: Int) {
  box = tab.bounding_box(css(words))
  expect 0.0 <= box.y and box.y + box.height <= F64(window_height)
  for y in [1.0, box.height / 2.0, box.height - 1.0] { tab.point_at(css(words), 5.0, y) }
  expect tab.bounding_box(css(words)) == box
}

test "on a sideways phone, an ending and a refusal come into sight" {
  set_time_limit(120s)
  (width, height) = each((667, 375), (844, 390), (568, 320))
  is_motion_reduced = each(false, true)
  tab = open_wednesday(width, height, is_motion_reduced)
  click_step(tab, 20)
  tab.click("Replay")
  top = page_top(tab)
  if not is_motion_reduced {
    wait(2s)
    expect headline(tab) == "Replaying the morning…" and page_top(tab) == top
    wait(10s)
  }

  expect headline(tab) == "She stands, after 29 steps."
  expect_in_sight(tab, height)
  tab.click("All")
  tab.hover(card(30))
  tab.click("Give as answer")
  expect headline(tab) == "That's not the answer yet."
  expect detail(tab).starts_with("She still sits without “Brush her back” (1).")
  expect_in_sight(tab, height)
}
