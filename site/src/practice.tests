// A morning is scored once, and whatever is played after that is practice.
import test_tabs { css, open_tab }
import ./driver {
  answer, begin_practice, challenge, efforts, is_practice, kept, replay_each_alone, tries,
}
import ./fixtures { hat_and_photo, tassels_and_hen, toenails_and_socks }

with test_tabs

test "a known answer doesn't better the score, the tassels or the challenge" {
  set_time_limit(120s)
  tab = open_tab("/")
  replay_each_alone(tab, [1, 2, 3, 4, 5, 6, 7, 8, 9, 10, 12, 13, 16, 20, 22, 25, 28, 30])
  answer(tab, hat_and_photo)
  expect efforts(tab)[0] == "19 tries, to get down to 2 steps"
  expect tab.is_visible("You tied with the search.") and tab.is_visible("Monday, 2 tassels")
  begin_practice(tab)
  answer(tab, hat_and_photo)
  for is_reloaded in [false, true] {
    if is_reloaded { tab.reload() }
    expect tab.texts(css("hgroup p"))
      == ["Practice Thirty steps came down to 2. This round earns no tassels."]
    expect tab.texts(css(".scores h3"))
      == ["The score that counts", "You, in practice", "The search"]
    expect tab.texts(css(".counted")) == ["19 tries, to get down to 2 steps, for 2 tassels"]
    expect efforts(tab) == ["3 tries, to get down to 2 steps", "19 tries, to get down to 2 steps"]
    expect tab.texts(css(".effort:nth-child(2) .ending")) == ["sat", "stood", "stood"]
    expect tab.count(css(".award .earned")) == 2 and tab.is_visible("Monday, 2 tassels")
    expect challenge(tab).starts_with("I took 19 tries")
  }

  tab.click("Next llama")
  expect tab.is_visible("Monday, 2 tassels") and not is_practice(tab)
}

test "Friday's other grudge can be looked for in practice, and has its own comic" {
  tab = open_tab("/?morning=5")
  replay_each_alone(tab, [1, 2])
  answer(tab, tassels_and_hen)
  expect efforts(tab)[0] == "5 tries, to get down to 5 steps"
  expect tab.is_visible("Friday, 2 tassels")
  expect tab.has_text(css(".award .missed"), "As short as the search's")
  begin_practice(tab)
  expect is_practice(tab) and tries(tab) == 0 and kept(tab).size == 30
  expect tab.is_visible("Friday, 2 tassels")
  answer(tab, toenails_and_socks)
  expect tab.texts(css(".caption"))
    == ["3. Trim her toenails", "17. Pull on her socks", "And so she sat."]
  expect tab.has_text(css("hgroup p"), "Thirty steps came down to 2.")
  expect tab.texts(css(".counted")) == ["5 tries, to get down to 5 steps, for 2 tassels"]
  expect tab.is_visible("Friday, 2 tassels") and challenge(tab).starts_with("I took 5 tries")
}

test "a shorter answer in fewer tries, in practice, leaves a morning with its one tassel" {
  set_time_limit(120s)
  tab = open_tab("/?morning=5")
  replay_each_alone(tab, [1, 2, 3, 4, 5, 6, 7, 9, 10, 11, 12, 14, 16, 17, 18, 22])
  answer(tab, tassels_and_hen)
  expect tab.texts(css(".award h3")) == ["The search beat you by 1 try."]
  expect tab.texts(css(".award li:not(.missed)")) == ["Earned: Found a cause"]
  begin_practice(tab)
  answer(tab, toenails_and_socks)
  expect tab.texts(css(".counted")) == ["19 tries, to get down to 5 steps, for 1 tassel"]
}
