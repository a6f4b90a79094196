// The result's list of how the morning went.
import test_tabs { BrowserTab, css, open_tab }
import ../driver {
  answer, begin_practice, challenge, efforts, hunt_again, is_practice, offer, recap_lines,
  saved_text, solve, tries,
}
import ../fixtures { friday, hat_and_photo, tassels_and_hen, toenails_and_socks }

with test_tabs

const heading = "How the morning went"

test "Monday has one line, between the comic and the scores" {
  tab = open_tab("/")
  expect not tab.is_visible(heading)
  answer(tab, hat_and_photo)
  expect recap_lines(tab) == ["She made up her mind at “Take her photo” (22)."]
  expect tab.texts(css(".strip + .recap h3")) == [heading]
    and tab.count(css(".recap + .scores")) == 1
}

test "Wednesday's list is of the whole morning, whatever the answer, and costs nothing" {
  wednesday: List<Text> = [
    "“Offer an apple” (6) made up for “Pat the dog” (2) and “Sip your coffee” (4).",
    "“Offer a carrot” (12) made up for “Pat the dog” (9).",
    "She made up her mind at “Check your watch” (27).",
  ]

  tab = solve(3, [2, 4, 7])
  expect recap_lines(tab) == wednesday
  saved = saved_text(tab, 3)
  tab.reload()
  expect recap_lines(tab) == wednesday and saved_text(tab, 3) == saved
  begin_practice(tab)
  expect not tab.is_visible(heading)
  answer(tab, [9, 20, 27])
  expect is_practice(tab) and recap_lines(tab) == wednesday
  expect challenge(tab).starts_with("I took 4 tries")
}

test "Thursday's goat has a line, and the apple that cancelled nothing has none" {
  expect recap_lines(solve(4, [5, 13, 22]))
    == ["The goat took “Offer a carrot” (17).", "She made up her mind at “Sneeze” (22)."]
}

test "on Stray 119 the second photo didn't count, and the goat comes too late" {
  expect recap_lines(solve(119, [14, 17])) == [
    "“Offer an apple” (8) made up for “Take her photo” (2).",
    "She made up her mind at “Set the saddle” (17).",
  ]
}

test "on Stray 139 she made up her mind over a grudge that no answer can have" {
  tab = solve(139, [8, 15])
  expect tab.is_visible("There's no other grudge to find.")
  expect efforts(tab) == ["3 tries, to get down to 2 steps", "28 tries, to get down to 2 steps"]
  expect recap_lines(tab) == [
    "“Offer a carrot” (10) made up for “Buckle the halter” (8).",
    "She made up her mind at “Hang the basket” (22).",
  ]
}

test "on Stray 938 the theft comes before the hum" {
  expect recap_lines(solve(938, [14, 22])) == [
    "The goat took “Offer clover” (11).",
    "“Offer a carrot” (13) made up for “Comb her tail” (1).",
    "She made up her mind at “Tie on the bell” (22).",
  ]
}

test "a result with both comics has the list once, which fits a phone and isn't printed" {
  set_time_limit(120s)
  tab = hunt_again(21, [14, 24])
  answer(tab, [1, 4, 18, 20, 21])
  expect tab.count(css(".strip")) == 2 and tab.count(css(".recap")) == 1
  expect recap_lines(tab) == [
    "“Offer a carrot” (8) made up for “Trim her toenails” (1), “Check your watch” (4) and “Sneeze” (7).",
    "The goat took “Offer an apple” (19).",
    "She made up her mind at “Pat the dog” (24).",
  ]

  for width in [320, 375] {
    tab.resize(width, 700)
    for part in ["html", ".recap"] { expect not tab.overflows_horizontally(css(part)) }
  }

  screen_only = [heading, "The goat took “Offer an apple” (19)."]
  for words in screen_only { expect tab.is_visible(words) }
  tab.set_printing(true)
  for words in screen_only { expect not tab.is_visible(words) }
}

// The page says why there's no list, and nowhere names the steps that are still to be found.
fn expect_held_back(tab: BrowserTab, secrets: [Text]) {
  expect tab.texts(css(".recap > *")) == [
    heading,
    "This could give her other grudge away, so it's hidden until the second hunt is won or given up.",
  ]
  for secret in secrets { expect not tab.screen().contains(secret) }
}

test "the list is held back from the offer until the second hunt is won or given up" {
  (first, second, secrets) = each<(List<Int>, List<Int>, List<Text>)>(
    (toenails_and_socks, tassels_and_hen, ["Add ear tassels", "Perch the hen"]),
    (tassels_and_hen, toenails_and_socks, ["Trim her toenails", "Pull on her socks"]),
  )

  tab = solve(friday, first)
  expect_held_back(tab, secrets)
  tab.reload()
  expect_held_back(tab, secrets)
  tab.click(offer)
  expect not tab.is_visible(heading) and tries(tab) == 0
  for button in ["First result", "Start over", "Cancel"] { tab.click(button) }
  expect_held_back(tab, secrets)

  if each(true, false) { tab.click(offer) } else { begin_practice(tab) }
  answer(tab, second)
  expect recap_lines(tab) == [
    "“Offer an apple” (7) made up for “Trim her toenails” (3).",
    "The goat took “Offer a carrot” (18).",
    "She made up her mind at “Perch the hen” (25).",
  ]
}
