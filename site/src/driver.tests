// Ways for a page test to play, and to read the page back. Steps are numbered as on the cards.
import json
import test_tabs { BrowserTab, css, open_blank_tab, open_tab, role, wait }
import ./fixtures { hat_and_photo }
import ./save { Save }

pub fn card(number: Int) -> Text { css(".cards li:nth-child({number}) button") }

pub fn click_step(tab: BrowserTab, number: Int) { tab.click(card(number)) }

pub fn keep_only(tab: BrowserTab, numbers: [Int]) {
  tab.click("None")
  for number in numbers { click_step(tab, number) }
}

pub fn kept(tab: BrowserTab) -> List<Int> {
  tab.texts(css(".step[aria-pressed=true] .place")).filter_map(text => text.to_int())
}

pub fn headline(tab: BrowserTab) -> Text { tab.texts(css(".report h2")).join("") }

pub fn detail(tab: BrowserTab) -> Text { tab.texts(css(".report p")).join("") }

pub fn marks(tab: BrowserTab) -> List<Text> { tab.texts(css(".mark:not(:empty)")) }

pub fn tries(tab: BrowserTab) -> Int? { tab.texts(css(".tries span")).join("").cut(' ').0.to_int() }

pub fn says_turned_away(tab: BrowserTab) -> Bool {
  tab.is_visible(
    "This morning was changed in another tab, so that move wasn't made. No try was spent."
  )
}

pub fn says_unsaved(tab: BrowserTab) -> Bool {
  tab.is_visible("This morning isn't saved. Your latest moves will be lost when you leave it.")
}

pub fn scroll(tab: BrowserTab, pixels: F64) { tab.scroll_by(css("html"), 0.0, pixels) }

// Replays what's kept, and watches it to the end.
pub fn replay(tab: BrowserTab) {
  tab.click("Replay")
  wait(10s)
}

pub fn replay_each_alone(tab: BrowserTab, numbers: [Int]) {
  for number in numbers {
    keep_only(tab, [number])
    replay(tab)
  }
}

pub fn answer(tab: BrowserTab, numbers: [Int]) {
  keep_only(tab, numbers)
  tab.click("Give as answer")
}

// Opens a morning, and gives this answer at once.
pub fn solve(morning: Int, numbers: [Int]) -> BrowserTab {
  tab = open_tab("/?morning={morning}")
  answer(tab, numbers)
  tab
}

// Solves a morning, and begins its second hunt.
pub fn hunt_again(morning: Int, first_answer: [Int]) -> BrowserTab {
  tab = solve(morning, first_answer)
  tab.click(offer)
  tab
}

// Starts over, from the result that counts.
pub fn begin_practice(tab: BrowserTab) {
  tab.click("Start over")
  tab.click(role(:button, "Practice"))
}

// Solves Monday in 3 tries, for three tassels, and begins a practice round.
pub fn practice_monday(tab: BrowserTab) {
  answer(tab, hat_and_photo)
  begin_practice(tab)
}

pub fn is_practice(tab: BrowserTab) -> Bool { tab.texts(css("main .badge")) == ["Practice"] }

pub fn is_second_hunt(tab: BrowserTab) -> Bool { tab.texts(css("main .badge")) == ["Second hunt"] }

pub const offer = "Find her other grudge"

pub fn efforts(tab: BrowserTab) -> List<Text> { tab.texts(css(".effort p")) }

pub fn search_rows(tab: BrowserTab) -> Int { tab.count(css(".effort:nth-child(3) .trial")) }

// The steps' numbers in each comic, one comic after the other.
pub fn panels(tab: BrowserTab) -> List<Int> {
  tab.texts(css(".caption")).filter_map(text => text.cut('.').0.to_int())
}

// The lines under "How the morning went".
pub fn recap_lines(tab: BrowserTab) -> List<Text> { tab.texts(css(".recap li")) }

pub fn challenge(tab: BrowserTab) -> Text {
  tab.click("Copy a challenge")
  tab.copied() else ""
}

// The question's title and its detail.
pub fn question(tab: BrowserTab) -> List<Text> { tab.texts(css("dialog h2, dialog p")) }

pub fn save_key(morning: Int) -> Text { "llama.morning.{morning}" }

pub fn saved_text(tab: BrowserTab, morning: Int) -> Text? { tab.stored(:local, save_key(morning)) }

pub fn has_saved(tab: BrowserTab, morning: Int, save: Save) -> Bool {
  saved_text(tab, morning) == json.encode(save)
}

pub fn open_saved(morning: Int, save: Save) -> BrowserTab {
  open_saved_text(morning, json.encode(save))
}

// Only for a test of the stored layout. Any other builds its save with fixtures.tests.
pub fn open_saved_text(morning: Int, text: Str) -> BrowserTab {
  tab = open_blank_tab()
  tab.store(:local, save_key(morning), text)
  tab.visit("/?morning={morning}")
  tab
}

// Saves as another tab would while this one is asleep, and so leaves this one behind.
pub fn save_unheard(tab: BrowserTab, morning: Int, save: Save) {
  tab.store(:local, save_key(morning), json.encode(save), is_heard: false)
}
