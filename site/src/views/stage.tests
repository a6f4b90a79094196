// The words that say how a replay or an answer went have to be seen.
import test_tabs { BrowserTab, css, open_blank_tab, wait }
import ../driver {
  card, click_step, detail, headline, open_saved, save_key, saved_text, says_unsaved, scroll,
}
import ../fixtures { attempt_of, friday, friday_solved, misses, save_of }

with test_tabs

const words = ".report [role=status]"

fn open_wednesday(width: Int, height: Int, is_motion_reduced: Bool) -> BrowserTab {
  tab = open_blank_tab()
  tab.resize(width, height)
  tab.set_reduced_motion(is_motion_reduced)
  tab.visit("/?morning=3")
  tab
}

fn page_top(tab: BrowserTab) -> F64 { tab.bounding_box(css(".page")).y }

// Pointing fails if something else is on top.
fn expect_in_sight(tab: BrowserTab, window_height: Int) {
  box = tab.bounding_box(css(words))
  expect 0.0 <= box.y and box.y + box.height <= F64(window_height)
  for y in [1.0, box.height / 2.0, box.height - 1.0] { tab.point_at(css(words), 5.0, y) }
  expect tab.bounding_box(css(words)) == box
}

test "on a sideways phone, an ending and a refusal come into sight" {
  set_time_limit(120s)
  (width, height) = each((667, 375), (844, 390), (568, 320))
  is_motion_reduced = each(false, true)
  tab = open_wednesday(width, height, is_motion_reduced)
  click_step(tab, 20)
  tab.click("Replay")
  top = page_top(tab)
  if not is_motion_reduced {
    wait(2s)
    expect headline(tab) == "Replaying the morning…" and page_top(tab) == top
    wait(10s)
  }

  expect headline(tab) == "She stands, after 29 steps."
  expect_in_sight(tab, height)
  tab.click("All")
  tab.hover(card(30))
  tab.click("Give as answer")
  expect headline(tab) == "That's not the answer yet."
  expect detail(tab).starts_with("She still sits without “Brush her back” (1).")
  expect_in_sight(tab, height)
}

// Every way to hear how a routine went. These use keys, which work however the page is scrolled.
type Telling = watched | skipped | cut_short | refused

fn hear(tab: BrowserTab, telling: Telling) {
  tab.press(if telling == :refused { "enter" } else { "r" })
  match telling {
    :watched => wait(10s)
    :skipped => tab.press("r")
    :cut_short => tab.store(:local, save_key(friday), "{saved_text(tab, friday) else ""} ")
    :refused => {}
  }
}

// The sizes are the corners of each layout. The second hunt has the most above the cards, and a
// long notebook lets the buttons scroll up to where the words are.
test "on any screen, and however it's scrolled, the words come into sight" {
  set_time_limit(120s)
  (width, height) = each((320, 320), (320, 560), (860, 320), (860, 560), (861, 320), (1920, 320))
  tab = open_saved(friday, save_of(friday_solved(), second: attempt_of(misses(20))))
  tab.resize(width, height)
  for telling in Telling.all {
    for place in 0..3 {
      tab.focus("Give as answer")
      scroll(tab, [-5000.0, 5000.0, 0.0][place])
      if place == 2 { scroll(tab, tab.bounding_box(css(".controls")).y - 20.0) }
      hear(tab, telling)
      expect (headline(tab) == "That's not the answer yet.") == (telling == :refused)
      expect headline(tab) != "Replaying the morning…"
      expect_in_sight(tab, height)
    }
  }
}

test "the warning that a morning isn't saved leaves the words in sight" {
  tab = open_wednesday(320, 320, false)
  tab.set_storage_full(true)
  tab.press("1")
  hear(tab, :skipped)
  expect says_unsaved(tab)
  expect_in_sight(tab, 320)
}

// Leaving out the saddle cuts the replay short, and makes for the longest report.
test "the page stays put when a card is chosen, or the words are already in sight" {
  set_time_limit(120s)
  (width, height) = each((320, 320), (375, 667), (568, 320), (860, 560), (861, 320), (1280, 800))
  tab = open_blank_tab()
  tab.resize(width, height)
  tab.visit("/?morning=2")
  tab.focus(card(15))
  scroll(tab, tab.bounding_box(card(15)).y - 20.0)
  top = page_top(tab)
  tab.press("r")
  for _ in 0..2 {
    tab.press("space")
    wait(10s)
    expect page_top(tab) == top
  }

  if height < 560 { return }
  hear(tab, :watched)
  expect page_top(tab) == top
}
