// A morning is scored once, and whatever is played after that is practice.
import test_tabs { css, open_tab }
import ./attempt { Attempt }
import ./driver {
  answer, begin_practice, challenge, efforts, has_saved, headline, is_practice, keep_only, kept,
  open_saved_text, practice_monday, question, replay, replay_each_alone, save_unheard,
  says_turned_away, solve, tries,
}
import ./fixtures {
  attempt_of, friday, hat_and_photo, monday, save_of, tassels_and_hen, toenails_and_socks,
}

with test_tabs

test "an unsolved morning has no Start over, and every try counts" {
  tab = open_tab("/")
  tab.click("First half")
  replay(tab)
  expect headline(tab) == "She stands, after 15 steps."
  expect tries(tab) == 1 and not tab.is_visible("Start over")
  tab.reload()
  expect tries(tab) == 1 and not tab.is_visible("Start over") and not is_practice(tab)
  answer(tab, hat_and_photo)
  expect efforts(tab)[0] == "4 tries, to get down to 2 steps" and not is_practice(tab)
  expect tab.is_visible("Monday, 3 tassels") and tab.is_visible("Start over")
}

test "a known answer doesn't better the score, the tassels or the challenge" {
  set_time_limit(120s)
  tab = open_tab("/")
  replay_each_alone(tab, [1, 2, 3, 4, 5, 6, 7, 8, 9, 10, 12, 13, 16, 20, 22, 25, 28, 30])
  answer(tab, hat_and_photo)
  expect efforts(tab)[0] == "19 tries, to get down to 2 steps"
  expect tab.is_visible("You tied with the search.") and tab.is_visible("Monday, 2 tassels")
  begin_practice(tab)
  answer(tab, hat_and_photo)
  for is_reloaded in [false, true] {
    if is_reloaded { tab.reload() }
    expect tab.texts(css("hgroup p"))
      == ["Practice Thirty steps came down to 2. This round earns no tassels."]
    expect tab.texts(css(".scores h3"))
      == ["The score that counts", "You, in practice", "The search"]
    expect tab.texts(css(".counted")) == ["19 tries, to get down to 2 steps, for 2 tassels"]
    expect efforts(tab) == ["3 tries, to get down to 2 steps", "19 tries, to get down to 2 steps"]
    expect tab.texts(css(".effort:nth-child(2) .ending")) == ["sat", "stood", "stood"]
    expect tab.count(css(".award .earned")) == 2 and tab.is_visible("Monday, 2 tassels")
    expect challenge(tab).starts_with("I took 19 tries")
  }

  tab.click("Next llama")
  expect tab.is_visible("Monday, 2 tassels") and not is_practice(tab)
}

test "Friday's other grudge can be looked for in practice, and has its own comic" {
  tab = open_tab("/?morning=5")
  replay_each_alone(tab, [1, 2])
  answer(tab, tassels_and_hen)
  expect efforts(tab)[0] == "5 tries, to get down to 5 steps"
  expect tab.is_visible("Friday, 2 tassels")
  expect tab.has_text(css(".award .missed"), "As short as the search's")
  begin_practice(tab)
  expect is_practice(tab) and tries(tab) == 0 and kept(tab).size == 30
  expect tab.is_visible("Friday, 2 tassels")
  answer(tab, toenails_and_socks)
  expect tab.texts(css(".caption"))
    == ["3. Trim her toenails", "17. Pull on her socks", "And so she sat."]
  expect tab.has_text(css("hgroup p"), "Thirty steps came down to 2.")
  expect tab.texts(css(".counted")) == ["5 tries, to get down to 5 steps, for 2 tassels"]
  expect tab.is_visible("Friday, 2 tassels") and challenge(tab).starts_with("I took 5 tries")
}

test "a shorter answer in fewer tries, in practice, leaves a morning with its one tassel" {
  set_time_limit(120s)
  tab = open_tab("/?morning=5")
  replay_each_alone(tab, [1, 2, 3, 4, 5, 6, 7, 9, 10, 11, 12, 14, 16, 17, 18, 22])
  answer(tab, tassels_and_hen)
  expect tab.texts(css(".award h3")) == ["The search beat you by 1 try."]
  expect tab.texts(css(".award li:not(.missed)")) == ["Earned: Found a cause"]
  begin_practice(tab)
  answer(tab, toenails_and_socks)
  expect tab.texts(css(".counted")) == ["19 tries, to get down to 5 steps, for 1 tassel"]
}

test "an unsolved save from before there was practice is a scored hunt" {
  tab = open_saved_text(friday, `{"tries":[[2,16,29],[2]],"answer":null}`)
  expect tries(tab) == 2 and not tab.is_visible("Start over") and not is_practice(tab)
  answer(tab, toenails_and_socks)
  expect efforts(tab)[0] == "4 tries, to get down to 2 steps"
  expect tab.is_visible("Friday, 3 tassels")
}

test "a solved save from before there was practice is the score, and outlasts a Start over" {
  tab = open_saved_text(friday, `{"tries":[[2,16,29],[2],[2,16],[16]],"answer":[2,16]}`)
  expect efforts(tab)[0] == "4 tries, to get down to 2 steps" and not is_practice(tab)
  expect tab.is_visible("Friday, 3 tassels")
  begin_practice(tab)
  tab.reload()
  answer(tab, tassels_and_hen)
  expect tab.texts(css(".counted")) == ["4 tries, to get down to 2 steps, for 3 tassels"]
  expect tab.is_visible("Friday, 3 tassels")
}

test "an answer that could cost one try more than its button said is turned away" {
  tab = open_tab("/")
  practice_monday(tab)
  solved = attempt_of([hat_and_photo, [22], [10]], answer: hat_and_photo)
  empty_round = save_of(solved, practice: Attempt {})
  expect has_saved(tab, monday, empty_round)
  keep_only(tab, [10, 22])
  replay(tab)
  expect tab.texts(css("#answer-cost")) == ["up to 2 tries to check"]
  save_unheard(tab, monday, empty_round)
  tab.click("Give as answer")
  expect has_saved(tab, monday, empty_round) and says_turned_away(tab)
  expect tries(tab) == 0 and tab.texts(css("#answer-cost")) == ["up to 3 tries to check"]
}

test "each Start over asks about just what it will do" {
  tab = solve(monday, hat_and_photo)
  tab.click("Start over")
  expect question(tab) == [
    "Start over, for practice?",
    "Your score is kept, and practice earns no tassels. Her grudges stay the same.",
  ]
  tab.click("Practice")
  tab.click("First half")
  replay(tab)
  for (choice, tries_left) in [("Cancel", 1), ("Erase", 0)] {
    expect tab.is_visible("Monday, 3 tassels")
    tab.click("Start over")
    expect question(tab) == [
      "Start this round over?",
      "This round's tries will be erased, and nothing else. Your score is kept.",
    ]
    tab.click(choice)
    expect tries(tab) == tries_left
  }

  expect tab.is_visible("Monday, 3 tassels")
}

test "a yes to practice doesn't erase a round that another tab began behind the question" {
  (first, second) = (open_tab("/"), open_tab("/"))
  answer(first, hat_and_photo)
  first.click("Start over")
  begin_practice(second)
  answer(second, [1])
  first.click(css("dialog button", text: "Practice"))
  for tab in [first, second] { expect tries(tab) == 1 }
  expect says_turned_away(first) and not says_turned_away(second)
}

test "a yes erases the round that was asked about, and not one that has replaced it" {
  is_replaced = each(false, true)
  (first, second) = (open_tab("/"), open_tab("/"))
  practice_monday(first)
  answer(first, [1])
  first.click("Start over")
  if is_replaced {
    for button in ["Start over", "Erase"] { second.click(button) }
  }

  answer(second, [2])
  first.click("Erase")
  for tab in [first, second] {
    expect tries(tab) == if is_replaced { 1 } else { 0 }
  }

  expect says_turned_away(first) == is_replaced
}

test "practice keeps the score on show when storage is full" {
  tab = open_tab("/")
  tab.set_storage_full(true)
  answer(tab, [1])
  practice_monday(tab)
  answer(tab, hat_and_photo)
  expect tab.texts(css(".counted")) == ["4 tries, to get down to 2 steps, for 3 tassels"]
}
