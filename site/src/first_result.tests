// Looking back, from practice or a second hunt, at the result that was scored.
import test_tabs { BrowserTab, css, open_tab, wait }
import ./driver {
  answer, begin_practice, challenge, efforts, headline, hunt_again, is_practice, keep_only, kept,
  offer, panels, practice_monday, recap_lines, replay, saved_text, search_rows, solve, tries,
}
import ./fixtures { friday, tassels_and_hen, toenails_and_socks }

with test_tabs

test "once the second hunt is given up, the first result shows what it held back" {
  tab = solve(friday, toenails_and_socks)
  begin_practice(tab)
  keep_only(tab, [3])
  replay(tab)
  keep_only(tab, [9, 11])
  saved = saved_text(tab, friday)
  tab.click("First result")
  expect panels(tab) == [3, 17] and efforts(tab)[0] == "3 tries, to get down to 2 steps"
  expect search_rows(tab) == 18 and tab.texts(css(".offer")) == ["You gave up the second hunt."]
  expect not tab.is_visible(offer) and not tab.is_visible("Start over")
  expect recap_lines(tab) == [
    "“Offer an apple” (7) made up for “Trim her toenails” (3).",
    "The goat took “Offer a carrot” (18).",
    "She made up her mind at “Perch the hen” (25).",
  ]

  tab.click("Back to practice")
  expect is_practice(tab) and tries(tab) == 1 and kept(tab) == [9, 11]
  expect saved_text(tab, friday) == saved
}

test "after a won second hunt, the first result has both comics, and a reload opens on practice" {
  tab = hunt_again(friday, toenails_and_socks)
  answer(tab, tassels_and_hen)
  begin_practice(tab)
  tab.click("First result")
  expect panels(tab) == [3, 17, 9, 11, 13, 21, 25] and tab.is_visible("You earned a gold rosette.")
  expect efforts(tab)[2..]
    == ["3 tries, to get down to 5 steps", "29 tries, to get down to 5 steps"]
  expect tab.is_focused(css("h2", text: "Why La Duquesa sat"))
  tab.set_printing(true)
  for words in ["17. Pull on her socks", "25. Perch the hen"] { expect tab.is_visible(words) }
  tab.set_printing(false)
  tab.reload()
  expect is_practice(tab) and tries(tab) == 0
}

test "a practice result leads to the first result, and back" {
  tab = solve(3, [2, 4, 7])
  begin_practice(tab)
  answer(tab, [9, 20, 27])
  tab.click("First result")
  expect panels(tab) == [2, 4, 7] and not is_practice(tab)
  expect tab.is_visible("There's no other grudge to find.")
  expect tab.is_focused(css("h2", text: "Why Inés sat"))
  tab.click("Back to practice")
  expect panels(tab) == [9, 20, 27] and is_practice(tab)
  expect tab.is_focused(css("h2", text: "Why Inés sat"))
}

test "a look at the first result keeps the chosen steps, and no key spends a try there" {
  tab = hunt_again(friday, toenails_and_socks)
  keep_only(tab, [1, 2])
  tab.click("Replay")
  tab.click("First result")
  expect tab.has_text(css(".offer"), "under way, with 1 try so far.")
  for key in ["1", "r"] { tab.press(key) }
  wait(10s)
  tab.click(offer)
  expect kept(tab) == [1, 2] and tries(tab) == 1
}

test "a look back cuts a replay short, and its try is kept" {
  tab = open_tab("/")
  practice_monday(tab)
  for button in ["First half", "Replay"] { tab.click(button) }
  expect tab.is_visible("Skip to the end")
  tab.click("First result")
  expect panels(tab) == [10, 22]
  tab.click("Back to practice")
  expect headline(tab) == "She stands, after 15 steps." and tries(tab) == 1
  expect not tab.is_visible("Skip to the end")
}

fn look_back_after_one_try() -> BrowserTab {
  tab = open_tab("/")
  practice_monday(tab)
  answer(tab, [1])
  tab.click("First result")
  tab
}

test "a look back has the challenge that counts, and ends on going to another morning" {
  tab = look_back_after_one_try()
  expect challenge(tab).starts_with("I took 3 tries")
  for link in ["Next llama", "Monday, 3 tassels"] { tab.click(link) }
  expect is_practice(tab) and tries(tab) == 1
}

test "a look back outlasts another tab's erasing the round, and keeps the chosen steps" {
  tab = look_back_after_one_try()
  other = open_tab("/")
  for button in ["Start over", "Erase"] { other.click(button) }
  expect panels(tab) == [10, 22]
  tab.click("Back to practice")
  expect tries(tab) == 0 and kept(tab) == [1] and headline(tab) == "1 step, not tried yet."
}

// How the scored play ended, before Start over.
type Ending = no_other | offered | begun | won

table last_word(ending: Ending) -> Str {
  :no_other          => "There's no other grudge to find."
  :offered or :begun => "You gave up the second hunt."
  :won               => "You found both of her grudges, and earned a gold rosette."
}

fn play_to(ending: Ending) -> BrowserTab {
  if ending == :no_other { return solve(3, [2, 4, 7]) }
  if ending == :offered { return solve(friday, toenails_and_socks) }
  tab = hunt_again(friday, toenails_and_socks)
  answer(tab, if ending == :won { tassels_and_hen } else { [1] })
  if ending == :begun { tab.click("First result") }
  tab
}

// All that a result shows of what the player did and earned.
fn earned(tab: BrowserTab) -> List<Text> {
  tab.texts(css("hgroup, .strip, .award, .effort p, .effort:nth-child(2) .trial, .other"))
}

fn saves(tab: BrowserTab) -> List<Text?> {
  tab.stored_keys(:local).map(key => tab.stored(:local, key))
}

// How far the practice round has got.
type Practice = untouched | tried | refused | solved

test "whatever is played after it, the scored result can be seen whole, in one tab and for nothing" {
  set_time_limit(120s)
  ending = each(Ending.no_other, :offered, :begun, :won)
  practice = each(Practice.untouched, :tried, :refused, :solved)
  tab = play_to(ending)
  before = earned(tab)
  begin_practice(tab)
  if practice != :untouched { answer(tab, [1]) }
  if practice == :tried { keep_only(tab, [1, 2]) }
  if practice == :solved {
    answer(tab, if ending == :no_other { [9, 20, 27] } else { toenails_and_socks })
  }

  other = open_tab(tab.address())
  (round, other_round, saved) = (tab.screen(), other.screen(), saves(tab))

  tab.click("First result")
  for key in ["1", "r"] { tab.press(key) }
  expect earned(tab) == before and tab.texts(css(".offer")) == [last_word(ending)]
  expect recap_lines(tab).size == 3 and tab.count(css(".withheld")) == 0
  expect other.screen() == other_round and saves(tab) == saved
  tab.click("Back to practice")
  expect tab.screen() == round and saves(tab) == saved
}

test "a look back ends when another tab gives the hunt up, and outlasts its moves in practice" {
  tab = play_to(:begun)
  other = open_tab("/?morning=5")
  other.click("First result")
  begin_practice(other)
  expect is_practice(tab) and tries(tab) == 0
  tab.click("First result")
  answer(other, [1])
  expect panels(tab) == [3, 17] and not is_practice(tab)
  tab.click("Back to practice")
  expect is_practice(tab) and tries(tab) == 1
}
