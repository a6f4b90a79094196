// Looking back from practice at the result that was scored.
import test_tabs { BrowserTab, css, open_tab }
import ./driver {
  answer, begin_practice, efforts, is_practice, keep_only, kept, offer, panels, recap_lines, replay,
  search_rows, tries,
}

with test_tabs

const friday_key = "llama.morning.5"

test "once the second hunt is given up, the first result shows what it held back" {
  tab = open_tab("/?morning=5")
  answer(tab, [3, 17])
  begin_practice(tab)
  keep_only(tab, [3])
  replay(tab)
  keep_only(tab, [9, 11])
  saved = tab.stored(:local, friday_key)
  tab.click("First result")
  expect panels(tab) == [3, 17] and efforts(tab)[0] == "3 tries, to get down to 2 steps"
  expect search_rows(tab) == 18 and tab.texts(css(".offer")) == ["You gave up the second hunt."]
  expect not tab.is_visible(offer) and not tab.is_visible("Start over")
  expect recap_lines(tab) == [
    "“Offer an apple” (7) made up for “Trim her toenails” (3).",
    "The goat took “Offer a carrot” (18).",
    "She made up her mind at “Perch the hen” (25).",
  ]

  tab.click("Back to practice")
  expect is_practice(tab) and tries(tab) == 1 and kept(tab) == [9, 11]
  expect tab.stored(:local, friday_key) == saved
}

test "after a won second hunt, the first result has both comics, and a reload opens on practice" {
  tab = open_tab("/?morning=5")
  answer(tab, [3, 17])
  tab.click(offer)
  answer(tab, [9, 11, 13, 21, 25])
  begin_practice(tab)
  tab.click("First result")
  expect panels(tab) == [3, 17, 9, 11, 13, 21, 25] and tab.is_visible("You earned a gold rosette.")
  expect efforts(tab)[2..]
    == ["3 tries, to get down to 5 steps", "29 tries, to get down to 5 steps"]
  expect tab.is_focused(css("h2", text: "Why La Duquesa sat"))
  tab.set_printing(true)
  for words in ["17. Pull on her socks", "25. Perch the hen"] { expect tab.is_visible(words) }
  tab.set_printing(false)
  tab.reload()
  expect is_practice(tab) and tries(tab) == 0
}

test "a practice result leads to the first result, and back" {
  tab = open_tab("/?morning=3")
  answer(tab, [2, 4, 7])
  begin_practice(tab)
  answer(tab, [9, 20, 27])
  tab.click("First result")
  expect panels(tab) == [2, 4, 7] and not is_practice(tab)
  expect tab.is_visible("There's no other grudge to find.")
  expect tab.is_focused(css("h2", text: "Why Inés sat"))
  tab.click("Back to practice")
  expect panels(tab) == [9, 20, 27] and is_practice(tab)
  expect tab.is_focused(css("h2", text: "Why Inés sat"))
}
