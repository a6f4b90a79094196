// What the page says when something has gone wrong, and where it says it.
import json
import random
import test_tabs { BrowserTab, css, open_tab, wait }
import ./driver {
  answer, keep_only, offer, open_saved, replay, save_unheard, saved_text, says_turned_away,
  says_unsaved, scroll, tries,
}
import ./fixtures {
  attempt_of, friday, friday_solved, hat_and_photo, misses, monday, save_of, tassels_and_hen,
  toenails_and_socks,
}
import ./save { Save }

with test_tabs

// The page's own, Stet's, and the list of toasts, which may have more than it shows at once.
const any_notice = "[role=alert], .toasts:has(.toast)"

fn expect_uncovered(tab: BrowserTab, selector: Str) {
  if tab.count(css(any_notice)) == 0 { return }
  for notice in tab.bounding_boxes(css(any_notice)) {
    for box in tab.bounding_boxes(css(selector)) { expect not notice.overlaps(box) }
  }
}

fn expect_controls_uncovered(tab: BrowserTab) { expect_uncovered(tab, ".tries, .big") }

fn replay_half_with_storage_full() -> BrowserTab {
  tab = open_tab("/")
  tab.resize(375, 667)
  tab.set_storage_full(true)
  expect not says_unsaved(tab)
  tab.click("First half")
  replay(tab)
  tab
}

test "with storage full, the board and the result say so after every move, and cover nothing" {
  tab = replay_half_with_storage_full()
  expect_controls_uncovered(tab)
  expect says_unsaved(tab)
  keep_only(tab, [10])
  replay(tab)
  expect_controls_uncovered(tab)
  expect says_unsaved(tab)
  answer(tab, hat_and_photo)
  expect_uncovered(tab, ".actions, hgroup, .effort p")
  expect says_unsaved(tab) and tab.is_visible("Monday, 3 tassels")
}

test "the words go once a save works, and that has the earlier try too" {
  tab = replay_half_with_storage_full()
  tab.set_storage_full(false)
  expect says_unsaved(tab)
  keep_only(tab, [10])
  replay(tab)
  expect not says_unsaved(tab)
  tab.reload()
  expect tries(tab) == 2
}

test "a printout of an unsaved result has the comic, and not the words" {
  tab = open_tab("/")
  tab.set_storage_full(true)
  answer(tab, hat_and_photo)
  expect says_unsaved(tab)
  tab.set_printing(true)
  expect not says_unsaved(tab)
  for caption in ["10. Put on her hat", "22. Take her photo"] { expect tab.is_visible(caption) }
}

test "going Back while Start over is asking covers nothing, and erases nothing" {
  tab = open_tab("/?morning=2")
  tab.resize(375, 667)
  tab.click("Monday, 0 tassels")
  answer(tab, hat_and_photo)
  tab.click("Start over")
  tab.back()
  wait(1s)
  expect tab.screen().contains("This page changed before you could answer")
  expect_controls_uncovered(tab)
  expect tab.is_visible("Monday, 3 tassels")
}

// Makes a move that's on the screen, or goes to another screen of the same morning.
fn play(tab: BrowserTab, choice: Int) {
  buttons = tab.texts(css("main button:not(.plain):enabled"))
    .filter(label => [offer, "First result", "Back to practice", "Start over"].has(label))
  if tab.count(css(".hunt")) == 1 and (choice < 5 or buttons.is_empty()) {
    if choice == 0 { tab.click("All") } else { keep_only(tab, [choice]) }
    if choice < 3 { replay(tab) } else { answer(tab, cause_to_find(tab)) }
    return
  }

  tab.click(buttons[choice % buttons.size])
  if tab.count(css("dialog")) == 1 { tab.click(css("dialog :is(.primary, .danger)")) }
}

fn cause_to_find(tab: BrowserTab) -> List<Int> {
  if tab.count(css(".known")) == 1 { tassels_and_hen } else { toenails_and_socks }
}

fn saved_moves(tab: BrowserTab) -> Text { saved_text(tab, friday) else json.encode(Save {}) }

// The twin makes the same moves in a browser that always has room, so it has what should be saved.
test "a board or a result says that it's unsaved exactly when a move would be lost" {
  set_time_limit(120s)
  seed = each(0..8)
  var rng = random.new(seed)
  (tab, twin) = (open_tab("/?morning=5"), open_tab("/?morning=5", browser: "twin"))
  tab.set_storage_full(true)
  for moves_made in 0..20 {
    choice = if moves_made == 0 { seed } else { rng.below(8) }
    for either in [tab, twin] { play(either, choice) }
    expect says_unsaved(tab) == (saved_moves(tab) != saved_moves(twin)) and not says_unsaved(twin)
    if rng.chance(0.3) { tab.set_storage_full(rng.chance(0.6)) }
  }
}

test "that a move was turned away is said until it's dismissed, or there's another move or morning" {
  tab = open_tab("/")
  keep_only(tab, [10, 22])
  replay(tab)
  save_unheard(tab, monday, Save {})
  tab.click("Replay")
  wait(10m)
  expect says_turned_away(tab)
  tab.click(each("OK", "Replay", "Give as answer", "Friday, 0 tassels"))
  wait(1s)
  expect not says_turned_away(tab)
}

test "the news that a move was turned away is in view, and doesn't hide the new price" {
  set_time_limit(120s)
  (width, height) = each((360, 700), (1280, 560))
  tab = open_tab("/")
  tab.resize(width, height)
  keep_only(tab, [10, 22])
  replay(tab)
  save_unheard(tab, monday, Save {})
  tab.click("Replay")
  wait(1s)
  box = tab.bounding_box(css(".toast"))
  expect 0.0 <= box.y and box.x + box.width <= F64(width)
  expect not box.overlaps(tab.bounding_box(css(".controls")))
}

// Everything that brings a notice to a board, or could.
type Trouble = unsaved | turned_away | question_left | stray_unsaved | copied

// The long notebook lets the buttons scroll right up the screen.
fn open_in_trouble(trouble: Trouble, width: Int, height: Int) -> BrowserTab {
  notebook = attempt_of(misses(20))
  tab = open_saved(friday, save_of(friday_solved(), practice: notebook))
  tab.resize(width, height)
  match trouble {
    :unsaved => {
      tab.set_storage_full(true)
      answer(tab, [1])
      expect says_unsaved(tab)
    }
    :turned_away => {
      tab.click("Try 1: stood after 2 steps")
      save_unheard(tab, friday, save_of(notebook))
      tab.click("Replay")
      expect says_turned_away(tab)
    }
    :question_left => {
      tab.click("Monday, 0 tassels")
      answer(tab, hat_and_photo)
      tab.click("Start over")
      tab.back()
    }
    :stray_unsaved => {
      tab.set_storage_full(true)
      tab.click("Strays")
    }
    :copied => {
      tab.click("First result")
      for _ in 0..3 { tab.click("Copy a challenge") }
      tab.click("Back to practice")
    }
  }

  tab
}

test "no notice covers the tries or the buttons, on any screen and however it's scrolled" {
  set_time_limit(120s)
  (width, height) = each((320, 320), (375, 667), (667, 375), (861, 320))
  tab = open_in_trouble(Trouble.all[each(0..Trouble.all.size)], width, height)
  expect_controls_uncovered(tab)
  scroll(tab, -5000.0)
  expect_controls_uncovered(tab)
  scroll(tab, 5000.0)
  scroll(tab, tab.bounding_box(css(".tries")).y - 30.0)
  expect_controls_uncovered(tab)
}
