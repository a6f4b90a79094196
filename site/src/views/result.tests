import test_tabs { css, open_tab }
import ../driver { answer, challenge, efforts, replay, replay_each_alone, solve }
import ../fixtures { friday, hat_and_photo, tassels_and_hen, toenails_and_socks }

with test_tabs

test "an answer is told as a comic, with a panel for each step and one for the end" {
  tab = open_tab("/")
  answer(tab, [22, 10])
  expect tab.is_focused(css("h2", text: "Why Dolores sat"))
  expect tab.texts(css(".caption"))
    == ["10. Put on her hat", "22. Take her photo", "And so she sat."]
  expect tab.texts(css(".thought")) == ["I look like a mushroom.", "Delete that."]
  expect tab.texts(css(".moral")) == ["She will wear the hat. She will not have evidence of it."]
  expect tab.count(css(".panel .sitting")) == 1
}

test "the score counts the answer's checks, and sets both hunts side by side" {
  tab = open_tab("/")
  tab.click("First half")
  replay(tab)
  answer(tab, hat_and_photo)
  expect tab.texts(css(".award h3")) == ["You beat the search by 15 tries."]
  expect efforts(tab) == ["4 tries, to get down to 2 steps", "19 tries, to get down to 2 steps"]
  expect tab.texts(css(".effort:nth-child(2) .ending")) == ["stood", "sat", "stood", "stood"]
  expect tab.count(css(".effort:nth-child(3) .trial")) == 19
  expect tab.count(css(".award .earned")) == 3
}

test "a slow hunt misses a tassel" {
  tab = open_tab("/")
  replay_each_alone(tab, [1, 2, 3, 4, 5, 6, 7, 8, 9, 12, 13, 16, 20, 25, 28, 30])
  answer(tab, hat_and_photo)
  expect tab.texts(css(".award h3")) == ["You tied with the search."]
  expect tab.count(css(".award .earned")) == 2
  expect tab.has_text(css(".award .missed"), "In fewer tries than the search")
}

test "a challenge has the score and a link to the same morning" {
  tab = solve(friday, toenails_and_socks)
  tab.click("Copy a challenge")
  expect tab.is_visible("Copied, with no spoilers.")
  (words, link) = (tab.copied() else "").cut_text(" Your turn: ")
  expect words
    == "I took 3 tries to learn why La Duquesa the llama sat. The automatic search took 18."
  expect link is some(address) and address.starts_with("http") and address.ends_with("/?morning=5")
}

test "a challenge's link has nothing else from the address" {
  tab = open_tab("/?from=friend&morning=1#top")
  answer(tab, hat_and_photo)
  expect challenge(tab).ends_with("/?morning=1")
}

test "Friday's longer cause counts, but isn't as short as the search's" {
  tab = solve(friday, tassels_and_hen)
  expect tab.texts(css("hgroup p"))
    == ["Thirty steps came down to 5. You beat the search by 15 tries."]
  expect efforts(tab)[1] == "18 tries, to get down to 2 steps"
  expect tab.has_text(css(".award .missed"), "As short as the search's")
  expect tab.is_visible("Friday, 2 tassels") and tab.count(css("nav .earned")) == 2
  expect tab.texts(css(".slight .caption")) == ["9. Add ear tassels", "25. Perch the hen"]
}

test "a printout has the comic, and none of the buttons or scores" {
  tab = open_tab("/")
  answer(tab, hat_and_photo)
  screen_only = ["How to play", "Start over", "The search"]
  for words in screen_only { expect tab.is_visible(words) }
  tab.set_printing(true)
  for words in screen_only { expect not tab.is_visible(words) }
  expect tab.is_visible("Why Dolores sat") and tab.is_visible("And so she sat.")
}
