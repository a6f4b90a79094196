import test_tabs { css, open_tab, wait }
import ./driver {
  answer, click_step, detail, efforts, headline, keep_only, kept, marks, replay, tries,
}
import ./fixtures { hat_and_photo }
import ./library
import ./search { search }

with test_tabs

test "the page opens on Dolores, sitting after all thirty steps" {
  tab = open_tab("/")
  expect headline(tab) == "Thirty ordinary steps, and Dolores sat."
  expect tab.count(css(".yard .llama.sitting")) == 1
  expect kept(tab).size == 30
  expect tab.texts(css(".step .label"))[..3]
    == ["Brush her neck", "Brush her back", "Take her photo"]
}

test "she wears what's kept, and doesn't give away how it will end" {
  tab = open_tab("/")
  expect tab.count(css(".yard [data-gear=hat]")) == 1
  tab.click("10. Put on her hat")
  expect tab.count(css(".yard [data-gear=hat]")) == 0
  expect headline(tab) == "29 steps, not tried yet."
  keep_only(tab, [10, 22])
  expect tab.count(css(".yard .piece")) == 1 and tab.count(css(".yard .llama.standing")) == 1
}

test "the halves are of the steps that are kept" {
  tab = open_tab("/")
  keep_only(tab, [1, 2, 4, 5, 30])
  tab.click("First half")
  expect kept(tab) == [1, 2, 4]
  tab.click("Second half")
  expect kept(tab) == [4] and tab.is_disabled("First half")
}

test "an impossible routine is explained, and can be mended either way" {
  tab = open_tab("/")
  keep_only(tab, [1, 14, 18])
  expect headline(tab) == "That can't be done, so it costs no try."
  expect detail(tab) == "“Set the saddle” (14) needs “Lay the blanket” (13) first."
  expect marks(tab) == ["needs 13"]
  expect tab.count(css(".yard .stuck[data-gear=saddle]")) == 1
  tab.click("Put back what's needed")
  expect kept(tab) == [1, 13, 14, 18]
  click_step(tab, 13)
  tab.click("Drop what's stuck")
  expect kept(tab) == [1]
}

test "a long list of stuck steps is cut short" {
  tab = open_tab("/")
  click_step(tab, 14)
  expect marks(tab).size == 6
  expect detail(tab)
    == "“Tighten the cinch” (15) needs “Set the saddle” (14) first. 5 more steps are stuck too."
}

test "each morning has its own notebook, and its tassels show in the bar" {
  tab = open_tab("/")
  expect tab.is_visible("The search took 19")
  answer(tab, hat_and_photo)
  tab.click("Next llama")
  expect headline(tab) == "Thirty ordinary steps, and Remedios sat." and tries(tab) == 0
  expect tab.is_visible("The search took 29")
  expect tab.count(css("nav .earned")) == 3
  tab.click("Monday, 3 tassels")
  expect tab.is_visible("Why Dolores sat")
}

test "a replay doesn't follow the player to another morning" {
  tab = open_tab("/")
  tab.click("First half")
  tab.click("Replay")
  tab.click("Wednesday, 0 tassels")
  wait(10s)
  expect headline(tab) == "Thirty ordinary steps, and Inés sat." and tries(tab) == 0
  tab.back()
  expect tries(tab) == 1
}

test "Strays goes back to the one that was last met" {
  tab = open_tab("/")
  tab.click("Strays")
  expect headline(tab) == "Thirty ordinary steps, and Quinoa sat."
  tab.click("Meet another stray")
  tab.click("Friday, 0 tassels")
  tab.click("Strays")
  expect tab.texts(css(".gossip strong")) == ["Stray 7."]
}

test "the last stray leads back to the first" {
  tab = open_tab("/?morning=999")
  tab.click("Meet another stray")
  expect tab.texts(css(".gossip strong")) == ["Stray 6."]
}

// The mornings are pinned in native code, and a browser makes them again in JavaScript.
test "a link opens the puzzle that's pinned for its number" {
  number = each(library.Number(6), 42, 333, 666, 999)
  morning = library.story(number).morning
  searched = search(morning)
  tab = open_tab("/?morning={number}")
  expect tab.texts(css(".step .label")) == morning.schedule.map(step => Text(step.label))
  expect tab.is_visible("The search took {searched.tries()}")
  answer(tab, (searched.answer else panic("it's solved")).positions().map(at => at + 1))
  expect tab.count(css(".moral")) == 1
}

test "an address that names no morning says so" {
  tab = open_tab("/?morning={each("0", "1000", "llama")}")
  tab.click("Start with Monday.")
  expect kept(tab).size == 30
}

test "hums and thefts are marked, but only once they've been seen" {
  tab = open_tab("/?morning=4")
  expect marks(tab) == ["goat ate it"] and tab.count(css(".yard .goat")) == 1
  click_step(tab, 9)
  expect marks(tab) == [] and tab.count(css(".yard .goat")) == 0
  tab.click("Replay")
  wait(1s)
  expect marks(tab) == []
  wait(1200ms)
  expect marks(tab) == ["♥ hummed"] and tab.texts(css(".yard .noise")) == ["♥ hmmm"]
  wait(10s)
  expect headline(tab) == "She stands, after 29 steps."
  expect tab.count(css(".notebook .hummed")) == 1
}

test "on Friday a treat is tagged with her hum, unless her other grudge is already complete" {
  tab = open_tab("/?morning=5")
  treat = each(18, 28)
  keep_only(tab, [9, treat])
  replay(tab)
  expect tab.texts(css("#mark-{treat - 1}")) == ["♥ hummed"]
  keep_only(tab, [3, 9, 17, treat])
  replay(tab)
  expect headline(tab) == "She sits, after 4 steps." and marks(tab) == []
}

test "a morning can be played by its shortcuts" {
  tab = open_tab("/")
  tab.press("1")
  tab.press("2")
  expect kept(tab) == [9, 10, 11, 12, 13, 14, 15]
  tab.press("r")
  expect headline(tab) == "That can't be done, so it costs no try." and tries(tab) == 0
  click_step(tab, 11)
  tab.press("r")
  tab.press("r")
  expect headline(tab) == "She stands, after 6 steps." and tries(tab) == 1
  tab.press("b")
  expect kept(tab).size == 30
}

test "no key spends a try behind the help, or once the morning is solved" {
  tab = open_tab("/")
  keep_only(tab, [10, 22])
  tab.click("How to play")
  tab.press("r")
  tab.click("Back to the llama")
  wait(5s)
  expect tries(tab) == 0
  tab.click("Give as answer")
  for key in ["a", "1", "r"] { tab.press(key) }
  wait(5s)
  expect efforts(tab)[0] == "3 tries, to get down to 2 steps"
}

test "clicking at random never breaks the page" {
  set_time_limit(120s)
  open_tab("/?morning=4").run_random_steps(150)
}

test "on a phone nothing spills sideways, and the llama and Replay stay in view" {
  tab = open_tab("/?morning=2")
  tab.resize(360, 700)
  keep_only(tab, [11, 24])
  expect not tab.overflows_horizontally(css("html"))
  for target in [css(".yard"), "Replay"] {
    box = tab.bounding_box(target)
    expect 0.0 <= box.y and box.y + box.height <= 700.0
  }

  expect not tab.overflows_horizontally(css(".report"))
  tab.click("Put back what's needed")
  tab.click("Give as answer")
  expect tab.is_visible("Why Remedios sat") and not tab.overflows_horizontally(css("html"))
}
