// Start over: what it asks, and what a yes or a no then does.
import test_tabs { css, open_tab, wait }
import ./driver {
  answer, begin_practice, efforts, headline, is_practice, keep_only, kept, practice_monday,
  question, replay, saved_text, says_turned_away, solve, tries,
}
import ./fixtures { hat_and_photo, monday, toenails_and_socks }

with test_tabs

test "an unsolved morning has no Start over, and every try counts" {
  tab = open_tab("/")
  tab.click("First half")
  replay(tab)
  expect headline(tab) == "She stands, after 15 steps."
  expect tries(tab) == 1 and not tab.is_visible("Start over")
  tab.reload()
  expect tries(tab) == 1 and not tab.is_visible("Start over") and not is_practice(tab)
  answer(tab, hat_and_photo)
  expect efforts(tab)[0] == "4 tries, to get down to 2 steps" and not is_practice(tab)
  expect tab.is_visible("Monday, 3 tassels") and tab.is_visible("Start over")
}

test "each Start over asks about just what it will do" {
  tab = solve(monday, hat_and_photo)
  tab.click("Start over")
  expect question(tab) == [
    "Start over, for practice?",
    "Your score is kept, and practice earns no tassels. Her grudges stay the same.",
  ]
  tab.click("Practice")
  tab.click("First half")
  replay(tab)
  for (choice, tries_left) in [("Cancel", 1), ("Erase", 0)] {
    expect tab.is_visible("Monday, 3 tassels")
    tab.click("Start over")
    expect question(tab) == [
      "Start this round over?",
      "This round's tries will be erased, and nothing else. Your score is kept.",
    ]
    tab.click(choice)
    expect tries(tab) == tries_left
  }

  expect tab.is_visible("Monday, 3 tassels")
}

test "starting over asks first, whether it begins practice or erases a solved round" {
  yes = each("Practice", "Erase")
  tab = open_tab("/")
  if yes == "Erase" { practice_monday(tab) }
  answer(tab, hat_and_photo)
  tab.click("Start over")
  tab.click("Cancel")
  expect tab.is_visible("Why Dolores sat")
  tab.click("Start over")
  tab.click(yes)
  expect tries(tab) == 0 and kept(tab).size == 30 and is_practice(tab)
}

test "nothing but a yes erases a notebook, and no key spends a try behind the question" {
  tab = open_tab("/")
  practice_monday(tab)
  tab.click("First half")
  replay(tab)
  keep_only(tab, [10, 22])
  before = saved_text(tab, monday)
  tab.click("Start over")
  expect tab.count(css("dialog")) == 1
  tab.press("r")
  match each(0..3) {
    0 => tab.click("Cancel")
    1 => tab.press("escape")
    else => tab.reload()
  }

  wait(10s)
  expect tab.count(css("dialog")) == 0 and tries(tab) == 1
  expect saved_text(tab, monday) == before
}

test "going Back while asked about starting over erases nothing" {
  tab = open_tab("/?morning=2")
  tab.click("Monday, 0 tassels")
  practice_monday(tab)
  tab.click("First half")
  replay(tab)
  tab.click("Start over")
  expect tab.count(css("dialog")) == 1
  tab.back()
  expect tab.count(css("dialog")) == 0
  tab.forward()
  expect tries(tab) == 1
}

test "starting over erases that morning's round in every tab, and no score or other morning's round" {
  (first, second) = (open_tab("/?morning=5"), open_tab("/"))
  answer(first, toenails_and_socks)
  begin_practice(first)
  answer(first, [1])
  first.click("Monday, 0 tassels")
  practice_monday(first)
  answer(first, hat_and_photo)
  expect second.is_visible("Why Dolores sat") and is_practice(second)
  first.click("Start over")
  first.click("Erase")
  for tab in [first, second] {
    expect tries(tab) == 0 and is_practice(tab)
    expect tab.is_visible("Monday, 3 tassels")
    tab.click("Friday, 3 tassels")
    expect tries(tab) == 1 and is_practice(tab)
  }
}

test "erasing in one tab takes back what the other was showing of a try" {
  (first, second) = (open_tab("/"), open_tab("/"))
  practice_monday(first)
  keep_only(second, [10, 12, 22])
  second.click("Give as answer")
  if each(false, true) { second.click("Replay") }
  first.click("Start over")
  first.click("Erase")
  expect headline(second) == "3 steps, not tried yet." and tries(second) == 0
}

test "a yes to practice doesn't erase a round that another tab began behind the question" {
  (first, second) = (open_tab("/"), open_tab("/"))
  answer(first, hat_and_photo)
  first.click("Start over")
  begin_practice(second)
  answer(second, [1])
  first.click(css("dialog button", text: "Practice"))
  for tab in [first, second] { expect tries(tab) == 1 }
  expect says_turned_away(first) and not says_turned_away(second)
}

test "a yes erases the round that was asked about, and not one that has replaced it" {
  is_replaced = each(false, true)
  (first, second) = (open_tab("/"), open_tab("/"))
  practice_monday(first)
  answer(first, [1])
  first.click("Start over")
  if is_replaced {
    for button in ["Start over", "Erase"] { second.click(button) }
  }

  answer(second, [2])
  first.click("Erase")
  for tab in [first, second] {
    expect tries(tab) == if is_replaced { 1 } else { 0 }
  }

  expect says_turned_away(first) == is_replaced
}
