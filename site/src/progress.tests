import test_tabs { css, open_tab, wait }
import ./driver {
  answer, begin_practice, detail, efforts, has_saved, headline, is_practice, keep_only, kept,
  practice_monday, replay, save_key, save_unheard, saved_text, says_turned_away, tries,
}
import ./fixtures {
  attempt_of, friday, friday_solved, hat_and_photo, misses, monday, save_of, tassels_and_hen,
  toenails_and_socks,
}

with test_tabs

test "a reload keeps the notebook, and goes back to the shortest sit" {
  tab = open_tab("/")
  keep_only(tab, [1, 10, 22])
  replay(tab)
  keep_only(tab, [10])
  replay(tab)
  tab.reload()
  expect tries(tab) == 2 and kept(tab) == [1, 10, 22]
  answer(tab, hat_and_photo)
  tab.reload()
  expect tab.texts(css(".award h3")) == ["You beat the search by 15 tries."]
}

test "reloading in the middle of a replay doesn't refund the try" {
  tab = open_tab("/")
  tab.click("First half")
  tab.click("Replay")
  wait(500ms)
  tab.reload()
  expect tries(tab) == 1
}

test "two tabs share a notebook, even while both are replaying" {
  (first, second) = (open_tab("/"), open_tab("/"))
  first.click("First half")
  keep_only(second, [10, 22])
  first.click("Replay")
  second.click("Replay")
  wait(10s)
  for tab in [first, second] {
    expect tab.texts(css(".logbook .ending")) == ["sat", "stood", "sat"]
  }

  second.click("Give as answer")
  expect first.is_visible("Why Dolores sat")
}

test "starting over asks first, whether it begins practice or erases a solved round" {
  yes = each("Practice", "Erase")
  tab = open_tab("/")
  if yes == "Erase" { practice_monday(tab) }
  answer(tab, hat_and_photo)
  tab.click("Start over")
  tab.click("Cancel")
  expect tab.is_visible("Why Dolores sat")
  tab.click("Start over")
  tab.click(yes)
  expect tries(tab) == 0 and kept(tab).size == 30 and is_practice(tab)
}

test "nothing but a yes erases a notebook, and no key spends a try behind the question" {
  tab = open_tab("/")
  practice_monday(tab)
  tab.click("First half")
  replay(tab)
  keep_only(tab, [10, 22])
  before = saved_text(tab, monday)
  tab.click("Start over")
  expect tab.count(css("dialog")) == 1
  tab.press("r")
  match each(0..3) {
    0 => tab.click("Cancel")
    1 => tab.press("escape")
    else => tab.reload()
  }

  wait(10s)
  expect tab.count(css("dialog")) == 0 and tries(tab) == 1
  expect saved_text(tab, monday) == before
}

test "starting over erases that morning's round in every tab, and no score or other morning's round" {
  (first, second) = (open_tab("/?morning=5"), open_tab("/"))
  answer(first, toenails_and_socks)
  begin_practice(first)
  answer(first, [1])
  first.click("Monday, 0 tassels")
  practice_monday(first)
  answer(first, hat_and_photo)
  expect second.is_visible("Why Dolores sat") and is_practice(second)
  first.click("Start over")
  first.click("Erase")
  for tab in [first, second] {
    expect tries(tab) == 0 and is_practice(tab)
    expect tab.is_visible("Monday, 3 tassels")
    tab.click("Friday, 3 tassels")
    expect tries(tab) == 1 and is_practice(tab)
  }
}

test "erasing in one tab takes back what the other was showing of a try" {
  (first, second) = (open_tab("/"), open_tab("/"))
  practice_monday(first)
  keep_only(second, [10, 12, 22])
  second.click("Give as answer")
  if each(false, true) { second.click("Replay") }
  first.click("Start over")
  first.click("Erase")
  expect headline(second) == "3 steps, not tried yet." and tries(second) == 0
}

test "the game goes on if the save is unreadable, or storage is full" {
  tab = open_tab("/")
  tab.store(:local, save_key(monday), "not what was saved")
  tab.reload()
  tab.set_storage_full(true)
  tab.click("First half")
  replay(tab)
  expect headline(tab) == "She stands, after 15 steps."
  answer(tab, hat_and_photo)
  expect tab.texts(css(".award h3")) == ["You beat the search by 15 tries."]
}

// People already have saves like this, whose steps are counted from 0.
test "a save keeps its name and its layout" {
  tab = open_tab("/?morning=5")
  tab.store(:local, "llama.morning.5", `{"tries":[[2,16,29],[2]],"answer":null}`)
  tab.reload()
  expect tries(tab) == 2 and kept(tab) == [3, 17, 30]
  answer(tab, toenails_and_socks)
  expect tab.stored(:local, "llama.morning.5")
    == `{"tries":[[2,16,29],[2],[2,16],[16]],"answer":[2,16]}`
}

test "a try from another tab that hasn't been heard of yet is kept, and isn't paid for twice" {
  (button, expected) = each(("Replay", "2 tries"), ("Give as answer", "3 tries"))
  tab = open_tab("/")
  keep_only(tab, [10, 22])
  save_unheard(tab, monday, save_of(attempt_of([[10], [10, 22]])))
  expect tries(tab) == 0
  tab.click(button)
  wait(10s)
  expect tab.texts(css(".tries span, .effort p"))[0].starts_with(expected)
  expect not says_turned_away(tab)
}

// Either move would cost a tassel: the replay is an eighteenth try, and the answer is the long one.
test "a tab that hasn't heard that the morning is solved doesn't change its score" {
  tab = open_tab("/?morning=5")
  keep_only(tab, tassels_and_hen)
  solved = save_of(friday_solved(after: misses(14)))
  save_unheard(tab, friday, solved)
  tab.click(each("Replay", "Give as answer"))
  expect has_saved(tab, friday, solved)
  expect efforts(tab)[0] == "17 tries, to get down to 2 steps"
  expect tab.is_visible("Friday, 3 tassels") and says_turned_away(tab)
}

test "a replay on a morning that was solved meanwhile shows the comic, and says why" {
  tab = open_tab("/?morning=5")
  keep_only(tab, tassels_and_hen)
  save_unheard(tab, friday, save_of(friday_solved()))
  replay(tab)
  expect tab.texts(css(".caption"))
    == ["3. Trim her toenails", "17. Pull on her socks", "And so she sat."]
  expect efforts(tab)[0] == "3 tries, to get down to 2 steps"
  expect tab.count(css(".award .earned")) == 3 and says_turned_away(tab)
}

test "that a move was turned away is said until it's dismissed, or there's another move or morning" {
  tab = open_tab("/")
  keep_only(tab, [10, 22])
  replay(tab)
  save_unheard(tab, monday, Save {})
  tab.click("Replay")
  wait(10m)
  expect says_turned_away(tab)
  tab.click(each("OK", "Replay", "Give as answer", "Friday, 0 tassels"))
  wait(1s)
  expect not says_turned_away(tab)
}

test "a free move isn't charged for in a tab that hasn't heard of an erase" {
  tab = open_tab("/")
  answer(tab, [10, 12, 22])
  expect tab.texts(css("#replay-cost, #answer-cost")) == ["free", "free"]
  save_unheard(tab, monday, Save {})
  tab.click(each("Replay", "Give as answer"))
  expect headline(tab) == "3 steps, not tried yet." and tries(tab) == 0
  expect tab.texts(css("#replay-cost, #answer-cost")) == ["1 try", "up to 4 tries to check"]
  expect says_turned_away(tab)
}

test "a refusal doesn't count another tab's tries as its own" {
  tab = open_tab("/")
  keep_only(tab, [3, 10])
  save_unheard(tab, monday, save_of(attempt_of([[1], [2], [3], [4]])))
  tab.click("Give as answer")
  expect detail(tab) == "She stands, and an answer has to make her sit. Checking took 1 try."
  expect tries(tab) == 5
}

test "the news that a move was turned away is in view, and doesn't hide the new price" {
  set_time_limit(120s)
  (width, height) = each((360, 700), (1280, 560))
  tab = open_tab("/")
  tab.resize(width, height)
  keep_only(tab, [10, 22])
  replay(tab)
  save_unheard(tab, monday, Save {})
  tab.click("Replay")
  wait(1s)
  box = tab.bounding_box(css(".toast"))
  expect 0.0 <= box.y and box.x + box.width <= F64(width)
  expect not box.overlaps(tab.bounding_box(css(".controls")))
}
