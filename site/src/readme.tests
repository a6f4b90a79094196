// What README.md tells a new player. If one of these has to change, so does that.
import test_tabs { css, open_tab }
import ./driver { detail, efforts, headline, keep_only, replay, tries }
import ./library
import ./search { search, search_again }

test "the short Monday plays as shown" with test_tabs {
  tab = open_tab("/")
  expect headline(tab) == "Thirty ordinary steps, and Dolores sat."

  tab.click("First half")
  replay(tab)
  expect headline(tab) == "She stands, after 15 steps." and tries(tab) == 1

  keep_only(tab, [10, 12, 22])
  replay(tab)
  expect headline(tab) == "She sits, after 3 steps."

  tab.click("Give as answer")
  expect detail(tab) == "She still sits without “Sip your coffee” (12). Checking took 2 tries."

  for button in ["Leave it out", "Give as answer"] { tab.click(button) }
  expect tab.texts(css(".caption"))
    == ["10. Put on her hat", "22. Take her photo", "And so she sat."]
  expect tab.is_visible("You beat the search by 13 tries.")
  expect efforts(tab) == ["6 tries, to get down to 2 steps", "19 tries, to get down to 2 steps"]
  expect tab.is_visible("Monday, 3 tassels") and tab.texts(css("nav [aria-current]")) == ["Mon"]
}

test "on 18 strays, only one of the two grudges can be found" {
  set_time_limit(120s)
  var count = 0
  for number in library.first_stray..=library.last_number {
    morning = library.story(number).morning
    answer = search(morning).answer else panic("it's solved")
    found = morning.blamed(answer) else panic("she sits after any answer")
    if search_again(morning, found) is none { count += 1 }
  }

  expect count == 18
}
