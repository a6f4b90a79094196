// The hunt for her other grudge.
import test_tabs { BrowserTab, css, open_tab, wait }
import ./driver {
  answer, begin_practice, challenge, click_step, detail, efforts, headline, hunt_again, is_practice,
  is_second_hunt, keep_only, kept, marks, offer, open_saved, open_saved_text, panels, question,
  replay, search_rows, solve, tries,
}
import ./fixtures {
  attempt_of, friday, friday_solved, misses, save_of, tassels_and_hen, toenails_and_socks,
}

with test_tabs

const old_news = "That's old news, so it costs no try."
const shortest = "Back to the shortest sit"

fn answer_cost(tab: BrowserTab) -> Text { tab.texts(css("#answer-cost")).join("") }

test "the offer hides the search's rows, and leads to a board that shows the known grudge" {
  tab = solve(friday, toenails_and_socks)
  expect tab.is_visible("Friday, 3 tassels")
  for _ in 0..2 {
    expect efforts(tab) == ["3 tries, to get down to 2 steps", "18 tries, to get down to 2 steps"]
    expect search_rows(tab) == 0 and tab.count(css(".effort .trial")) == 3
    expect tab.has_text(css(".withheld"), "could give her other grudge away")
    tab.click(offer)
    expect is_second_hunt(tab) and tries(tab) == 0 and kept(tab).size == 30
    expect tab.texts(css(".known li")) == ["Trim her toenails", "Pull on her socks"]
    expect tab.is_visible("The search took 29") and not tab.is_visible("Start over")
    expect tab.texts(css(".notebook .ending")) == ["stood", "stood", "sat", "sat"]
    tab.reload()
    expect is_second_hunt(tab)
    tab.click("First result")
  }
}

test "the first hunt's routines stay free, below the line where the second's begin" {
  tab = hunt_again(friday, toenails_and_socks)
  tab.click("First hunt, try 3: stood after 1 step")
  expect kept(tab) == [3] and tab.texts(css("#replay-cost")) == ["free"]
  replay(tab)
  keep_only(tab, [1])
  replay(tab)
  expect tries(tab) == 1
  expect tab.texts(css(".notebook .count, .notebook .divide"))
    == ["1", "The second hunt's tries begin above this line.", "3", "2", "1", "–"]
}

test "old news is named at once, costs nothing, and is only replayed if it's been seen" {
  tab = hunt_again(friday, tassels_and_hen)
  expect tab.is_disabled(shortest)
  keep_only(tab, [9, 11, 13, 18, 21, 25])
  replay(tab)
  expect headline(tab) == "She stands, after 6 steps." and tries(tab) == 1
  expect marks(tab) == ["♥ hummed"] and tab.texts(css("#mark-17")) == ["♥ hummed"]
  expect tab.is_disabled(shortest)

  click_step(tab, 12)
  expect headline(tab) == old_news and marks(tab) == []
  expect detail(tab)
    == "You know that she sits after “Add ear tassels” (9), then “Perch the hen” (25)."
  for button in ["Replay", "Give as answer", shortest] { expect tab.is_disabled(button) }
  for key in ["r", "b"] { tab.press(key) }
  expect headline(tab) == old_news and kept(tab) == [9, 11, 12, 13, 18, 21, 25]

  keep_only(tab, [9, 25])
  expect headline(tab) == "That can't be done, so it costs no try."
  expect detail(tab) == "“Perch the hen” (25) needs “Lash on the tent” (21) first."

  tab.click("All")
  expect headline(tab) == old_news and tab.texts(css("#replay-cost")) == ["free"]
  expect tab.is_disabled("Give as answer") and tab.is_disabled(shortest)
  tab.click("Replay")
  expect headline(tab) == "Replaying the morning…"
  wait(10s)

  for button in ["First result", offer] { tab.click(button) }
  tab.reload()
  expect tries(tab) == 1 and tab.is_disabled(shortest)
}

test "a treat that only keeps a routine from being old news is spare" {
  tab = hunt_again(friday, toenails_and_socks)
  tab.click("None")
  tab.click(shortest)
  expect kept(tab).size == 30 and headline(tab) == "Thirty ordinary steps, and La Duquesa sat."
  keep_only(tab, [3, 7, 9, 11, 13, 17, 21, 25])
  expect answer_cost(tab) == "up to 1 try to check"
  tab.click("Give as answer")
  expect headline(tab) == "That's not the answer yet." and tries(tab) == 1
  expect detail(tab) == "She still sits without “Offer an apple” (7). Checking took 1 try."
}

test "a free refusal only cites the notebook if that has the row" {
  has_row = each(false, true)
  tab = open_tab("/?morning=5")
  if has_row {
    click_step(tab, 7)
    replay(tab)
  }

  answer(tab, toenails_and_socks)
  for button in [offer, "Give as answer"] { tab.click(button) }
  grounds = if has_row {
    "Your notebook already showed that."
  } else {
    "That leaves the grudge you know, so checking took no try."
  }

  expect detail(tab) == "She still sits without “Offer an apple” (7). {grounds}" and tries(tab) == 0
  click_step(tab, 30)
  tab.click("Give as answer")
  expect detail(tab) == "She still sits without “Offer an apple” (7). Checking took 1 try."
}

test "with no other grudge to find, the result says so, and shows the search's rows" {
  morning = each(3, 119)
  tab = open_tab("/?morning={morning}")
  answer(tab, if morning == 3 { [9, 20, 27] } else { [14, 17] })
  expect tab.is_visible("There's no other grudge to find.") and not tab.is_visible(offer)
  expect search_rows(tab) > 0 and efforts(tab)[1].starts_with("{search_rows(tab)} tries")
  tab.click("Start over")
  expect question(tab) == [
    "Start over, for practice?",
    "Your score is kept, and practice earns no tassels. Her grudges stay the same.",
  ]
}

// Practice has no offer, and no old news. Its result shows the search's rows.
fn expect_plain_practice(tab: BrowserTab, steps: [Int]) {
  expect is_practice(tab) and tries(tab) == 0
  answer(tab, steps)
  expect search_rows(tab) == 18 and tab.count(css(".offer")) == 0
  expect tab.is_visible("Friday, 3 tassels")
}

// This and the next are saves from before there was a second hunt, as they were written.
test "Start over gives up a second hunt for good, after a question that says so" {
  tab = open_saved_text(friday, `{"tries":[[2,16],[16],[2]],"answer":[2,16]}`)
  tab.click(offer)
  keep_only(tab, [1])
  replay(tab)
  for button in ["First result", "Start over"] { tab.click(button) }
  expect question(tab) == [
    "Give up the second hunt, and start over?",
    "It will be given up for good. Your score is kept, and practice earns no tassels or rosette.",
  ]
  for button in ["Cancel", offer] { tab.click(button) }
  expect is_second_hunt(tab) and tries(tab) == 1
  for button in ["First result", "Start over", "Practice"] { tab.click(button) }
  expect_plain_practice(tab, tassels_and_hen)
  for button in ["Start over", "Erase"] { tab.click(button) }
  expect_plain_practice(tab, toenails_and_socks)
}

test "a save that already has a practice round has no second hunt" {
  tab = open_saved_text(
    friday,
    `{"tries":[[2,16],[16],[2]],"answer":[2,16],"practice":{"tries":[],"answer":null}}`,
  )
  expect_plain_practice(tab, tassels_and_hen)
}

test "a win shows both comics, each with its tries and rows, and leaves the score alone" {
  tab = hunt_again(friday, toenails_and_socks)
  keep_only(tab, tassels_and_hen)
  expect answer_cost(tab) == "up to 3 tries to check"
  tab.click("Give as answer")
  expect tab.is_focused(css("h2", text: "Her other grudge"))
  for is_reloaded in [false, true] {
    if is_reloaded { tab.reload() }
    expect panels(tab) == toenails_and_socks + tassels_and_hen
    expect tab.has_text(css(".other .moral"), "chicken") and not tab.is_visible(offer)
    expect efforts(tab) == [
      "3 tries, to get down to 2 steps",
      "18 tries, to get down to 2 steps",
      "3 tries, to get down to 5 steps",
      "29 tries, to get down to 5 steps",
    ]
    expect tab.count(css(".other .effort:nth-child(3) .trial")) == 29
      and search_rows(tab) == 18 + 29
    expect tab.count(css(".effort:nth-child(2) .trial")) == 3 + 3
    expect tab.is_visible("You earned a gold rosette.") and tab.count(css(".other .star")) == 1
    expect challenge(tab).starts_with("I took 3 tries")
    expect tab.is_visible("Friday, 3 tassels and a gold rosette")
  }

  begin_practice(tab)
  expect is_practice(tab) and tab.is_visible("Friday, 3 tassels and a gold rosette")
  tab.click("Monday, 0 tassels")
  expect tab.is_visible("Friday, 3 tassels and a gold rosette")
    and tab.count(css("nav .rosette")) == 1
}

test "the second hunt's own tries count toward it, and the first's tassels stay" {
  tab = hunt_again(friday, tassels_and_hen)
  keep_only(tab, [9, 11, 13, 18, 21, 25])
  replay(tab)
  answer(tab, toenails_and_socks)
  expect efforts(tab)[2..]
    == ["4 tries, to get down to 2 steps", "18 tries, to get down to 2 steps"]
  expect tab.count(css(".award .earned")) == 2 and tab.count(css("nav .earned")) == 2
}

test "a sit from the first hunt is the shortest, and isn't paid for again" {
  tab = open_tab("/?morning=5")
  keep_only(tab, tassels_and_hen)
  replay(tab)
  answer(tab, toenails_and_socks)
  tab.click(offer)
  expect kept(tab).size == 30
  tab.click(shortest)
  expect kept(tab) == tassels_and_hen and answer_cost(tab) == "up to 2 tries to check"
  tab.click("Give as answer")
  expect efforts(tab)[0].starts_with("4 tries") and efforts(tab)[2].starts_with("2 tries")
}

test "a rosette is only gold for strictly fewer tries than the second search's 29" {
  total = each(28, 29)
  tab = open_saved(friday, save_of(friday_solved(), second: attempt_of(misses(total - 3))))
  answer(tab, tassels_and_hen)
  expect efforts(tab)[2] == "{total} tries, to get down to 5 steps"
  expect tab.texts(css(".other .award h3"))
    == [if total == 28 { "You earned a gold rosette." } else { "You earned a rosette." }]
  for place in [".other", "nav"] { expect tab.count(css("{place} .star")) == Int(total == 28) }
  expect tab.is_visible("Friday, 3 tassels and a rosette") == (total == 29)
}

test "any copy of a step makes old news, and the Strays link has this stray's prizes" {
  tab = hunt_again(6, [13, 15, 17, 20])
  expect tab.is_visible("Strays, 3 tassels") and tab.count(css("nav a:last-child .earned")) == 3
  keep_only(tab, [10, 13, 17, 20])
  expect detail(tab)
    == "You know that she sits after “Take her photo” (10), then “Tighten the cinch” (20)."
  answer(tab, [5, 13, 17, 18, 21])
  expect efforts(tab)[2] == "3 tries, to get down to 5 steps"
  expect tab.count(css("nav a:last-child .rosette")) == 1

  expect open_tab("/?morning=7").is_visible("Strays, 0 tassels")
  tab.click("Strays, 3 tassels and a gold rosette")
  expect tab.address().ends_with("?morning=6")
  tab.click("Monday, 0 tassels")
  expect tab.is_visible("Strays") and tab.count(css("nav a:last-child svg")) == 0
}

test "her grudges can share a step" {
  tab = hunt_again(43, [5, 13, 15, 17])
  answer(tab, [2, 13, 15, 17, 20])
  expect efforts(tab)[2] == "4 tries, to get down to 5 steps"
}

test "both comics print, and the offer doesn't" {
  tab = solve(friday, toenails_and_socks)
  tab.set_printing(true)
  expect not tab.is_visible(offer)
  tab.set_printing(false)
  tab.click(offer)
  answer(tab, tassels_and_hen)
  tab.set_printing(true)
  for words in [
    "Why La Duquesa sat",
    "17. Pull on her socks",
    "Her other grudge",
    "25. Perch the hen",
  ] {
    expect tab.is_visible(words)
  }

  expect not tab.is_visible("You earned a gold rosette.")
}

// Stray 852's known grudge has three long names, and both Friday and the stray get a rosette.
test "the offer, the board, both comics and the bar fit a phone" {
  set_time_limit(120s)
  width = each(320, 360)
  tab = hunt_again(friday, toenails_and_socks)
  answer(tab, tassels_and_hen)
  tab.resize(width, 700)
  tab.visit("/?morning=852")
  stage_height = tab.bounding_box(css(".stage")).height
  answer(tab, [11, 12, 14, 18, 19])
  expect tab.is_visible(offer) and not tab.overflows_horizontally(css("html"))
  tab.click(offer)
  keep_only(tab, [11, 12, 14, 18, 19])
  expect headline(tab) == old_news and not tab.overflows_horizontally(css("html"))
  expect tab.bounding_box(css(".stage")).height == stage_height
  answer(tab, [8, 11, 12, 19, 20, 22, 24])
  expect tab.count(css("nav .rosette")) == 2 and not tab.overflows_horizontally(css("html"))
}
