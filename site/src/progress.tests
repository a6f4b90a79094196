// What the browser keeps, and tabs that hear of each other's moves. behind.tests has those that
// don't.
import test_tabs { css, open_tab, wait }
import ./driver {
  answer, begin_practice, efforts, headline, hunt_again, is_practice, keep_only, kept,
  open_saved_text, practice_monday, replay, save_key, saved_text, tries,
}
import ./fixtures { friday, hat_and_photo, monday, tassels_and_hen, toenails_and_socks }

with test_tabs

test "a reload keeps the notebook, and goes back to the shortest sit" {
  tab = open_tab("/")
  keep_only(tab, [1, 10, 22])
  replay(tab)
  keep_only(tab, [10])
  replay(tab)
  tab.reload()
  expect tries(tab) == 2 and kept(tab) == [1, 10, 22]
  answer(tab, hat_and_photo)
  tab.reload()
  expect tab.texts(css(".award h3")) == ["You beat the search by 15 tries."]
}

test "reloading in the middle of a replay doesn't refund the try" {
  tab = open_tab("/")
  tab.click("First half")
  tab.click("Replay")
  wait(500ms)
  tab.reload()
  expect tries(tab) == 1
}

test "two tabs share a notebook, even while both are replaying" {
  (first, second) = (open_tab("/"), open_tab("/"))
  first.click("First half")
  keep_only(second, [10, 22])
  first.click("Replay")
  second.click("Replay")
  wait(10s)
  for tab in [first, second] {
    expect tab.texts(css(".notebook .ending")) == ["sat", "stood", "sat"]
  }

  second.click("Give as answer")
  expect first.is_visible("Why Dolores sat")
}

test "the game goes on if the save is unreadable, or storage is full" {
  tab = open_tab("/")
  tab.store(:local, save_key(monday), "not what was saved")
  tab.reload()
  tab.set_storage_full(true)
  tab.click("First half")
  replay(tab)
  expect headline(tab) == "She stands, after 15 steps."
  answer(tab, hat_and_photo)
  expect tab.texts(css(".award h3")) == ["You beat the search by 15 tries."]
}

test "practice keeps the score on show when storage is full" {
  tab = open_tab("/")
  tab.set_storage_full(true)
  answer(tab, [1])
  practice_monday(tab)
  answer(tab, hat_and_photo)
  expect tab.texts(css(".counted")) == ["4 tries, to get down to 2 steps, for 3 tassels"]
}

// People already have saves like these, whose steps are counted from 0.
test "a save keeps its name and its layout" {
  tab = open_tab("/?morning=5")
  tab.store(:local, "llama.morning.5", `{"tries":[[2,16,29],[2]],"answer":null}`)
  tab.reload()
  expect tries(tab) == 2 and kept(tab) == [3, 17, 30]
  answer(tab, toenails_and_socks)
  expect tab.stored(:local, "llama.morning.5")
    == `{"tries":[[2,16,29],[2],[2,16],[16]],"answer":[2,16]}`
}

test "an unsolved save from before there was practice is a scored hunt" {
  tab = open_saved_text(friday, `{"tries":[[2,16,29],[2]],"answer":null}`)
  expect tries(tab) == 2 and not tab.is_visible("Start over") and not is_practice(tab)
  answer(tab, toenails_and_socks)
  expect efforts(tab)[0] == "4 tries, to get down to 2 steps"
  expect tab.is_visible("Friday, 3 tassels")
}

test "a solved save from before there was practice is the score, and outlasts a Start over" {
  tab = open_saved_text(friday, `{"tries":[[2,16,29],[2],[2,16],[16]],"answer":[2,16]}`)
  expect efforts(tab)[0] == "4 tries, to get down to 2 steps" and not is_practice(tab)
  expect tab.is_visible("Friday, 3 tassels")
  begin_practice(tab)
  tab.reload()
  answer(tab, tassels_and_hen)
  expect tab.texts(css(".counted")) == ["4 tries, to get down to 2 steps, for 3 tassels"]
  expect tab.is_visible("Friday, 3 tassels")
}

test "a second hunt and a practice round keep their layout" {
  tab = hunt_again(friday, toenails_and_socks)
  answer(tab, [1])
  tab.click("First result")
  begin_practice(tab)
  answer(tab, [2])
  expect saved_text(tab, friday)
    == `{"tries":[[2,16],[16],[2]],"answer":[2,16],"practice":{"tries":[[1]]},"second":{"tries":[[0]]}}`
}
