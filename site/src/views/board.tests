import test_tabs { BrowserTab, css, open_tab }
import ../driver { card, click_step, kept }

with test_tabs

fn move_to(tab: BrowserTab, target: Str) { tab.point_at(target, 20.0, 20.0) }

fn press_card_of_empty_board(number: Int) -> BrowserTab {
  tab = open_tab("/")
  tab.resize(1280, 800)
  tab.click("None")
  move_to(tab, card(number))
  tab.pointer_down()
  tab
}

test "a drag flips a run of cards, and can be drawn back" {
  tab = press_card_of_empty_board(5)
  move_to(tab, card(9))
  expect kept(tab) == [5, 6, 7, 8, 9]
  move_to(tab, card(3))
  tab.pointer_up()
  move_to(tab, card(20))
  expect kept(tab) == [3, 4, 5]
}

test "a drag that ends where it began is just a click" {
  tab = press_card_of_empty_board(5)
  move_to(tab, card(9))
  move_to(tab, card(5))
  tab.pointer_up()
  expect kept(tab) == [5]
}

test "a drag that's let go outside the cards is over" {
  tab = press_card_of_empty_board(1)
  move_to(tab, card(2))
  move_to(tab, css("h1"))
  tab.pointer_up()
  move_to(tab, card(9))
  expect kept(tab) == [1, 2]
}

test "Shift extends the last click, and the keyboard can flip a card" {
  tab = open_tab("/")
  tab.click("None")
  tab.press_in(card(3), "space")
  tab.key_down("shift")
  click_step(tab, 6)
  tab.key_up("shift")
  expect kept(tab) == [3, 4, 5, 6]
}

test "in a narrow window, the llama doesn't cover a button that the keyboard goes back to" {
  tab = open_tab("/")
  tab.resize(850, 560)
  tab.focus(card(30))
  for _ in 0..30 { tab.press("shift+tab") }
  expect tab.is_focused("Second half")
  expect not tab.bounding_box("Second half").overlaps(tab.bounding_box(css(".stage")))
}

// The last size is a laptop's window at 400% zoom.
test "at any size, no bar covers a card or a tool that has the focus" {
  set_time_limit(120s)
  (width, height) = each((320, 568), (360, 700), (640, 600), (860, 560), (1280, 600), (320, 256))
  tab = open_tab("/?morning=2")
  tab.resize(width, height)
  click_step(tab, 15)  // Leaving out the saddle makes for the longest report.
  tab.focus("All")
  for key in List.filled(33, "tab") + List.filled(33, "shift+tab") {
    tab.press(key)
    box = tab.bounding_box(css(".board :focus"))
    for bar in tab.bounding_boxes(css(".stage, .controls")) { expect not box.overlaps(bar) }
  }
}
