// A tab that's been asleep shows one save, while storage may hold any other.
import json
import test_tabs { BrowserTab, css, open_tab, wait }
import ./attempt { Attempt }
import ./driver {
  answer, detail, efforts, has_saved, headline, hunt_again, is_practice, is_second_hunt, keep_only,
  offer, open_saved, practice_monday, replay, save_unheard, saved_text, says_turned_away, tries,
}
import ./fixtures {
  attempt_of, friday, friday_solved, hat_and_photo, misses, monday, positions_of, save_of,
  tassels_and_hen, toenails_and_socks,
}
import ./save { Round, Save }

with test_tabs

const monday_solved = attempt_of([[1], hat_and_photo, [22], [10]], answer: hat_and_photo)

test "a try from another tab that hasn't been heard of yet is kept, and isn't paid for twice" {
  (button, expected) = each(("Replay", "2 tries"), ("Give as answer", "3 tries"))
  tab = open_tab("/")
  keep_only(tab, [10, 22])
  save_unheard(tab, monday, save_of(attempt_of([[10], [10, 22]])))
  expect tries(tab) == 0
  tab.click(button)
  wait(10s)
  expect tab.texts(css(".tries span, .effort p"))[0].starts_with(expected)
  expect not says_turned_away(tab)
}

test "a refusal doesn't count another tab's tries as its own" {
  tab = open_tab("/")
  keep_only(tab, [3, 10])
  save_unheard(tab, monday, save_of(attempt_of([[1], [2], [3], [4]])))
  tab.click("Give as answer")
  expect detail(tab) == "She stands, and an answer has to make her sit. Checking took 1 try."
  expect tries(tab) == 5
}

test "a free move isn't charged for in a tab that hasn't heard of an erase" {
  tab = open_tab("/")
  answer(tab, [10, 12, 22])
  expect tab.texts(css("#replay-cost, #answer-cost")) == ["free", "free"]
  save_unheard(tab, monday, Save {})
  tab.click(each("Replay", "Give as answer"))
  expect headline(tab) == "3 steps, not tried yet." and tries(tab) == 0
  expect tab.texts(css("#replay-cost, #answer-cost")) == ["1 try", "up to 4 tries to check"]
  expect says_turned_away(tab)
}

test "an answer that could cost one try more than its button said is turned away" {
  tab = open_tab("/")
  practice_monday(tab)
  solved = attempt_of([hat_and_photo, [22], [10]], answer: hat_and_photo)
  empty_round = save_of(solved, practice: Attempt {})
  expect has_saved(tab, monday, empty_round)
  keep_only(tab, [10, 22])
  replay(tab)
  expect tab.texts(css("#answer-cost")) == ["up to 2 tries to check"]
  save_unheard(tab, monday, empty_round)
  tab.click("Give as answer")
  expect has_saved(tab, monday, empty_round) and says_turned_away(tab)
  expect tries(tab) == 0 and tab.texts(css("#answer-cost")) == ["up to 3 tries to check"]
}

// Either move would cost a tassel: the replay is an eighteenth try, and the answer is the long one.
test "a tab that hasn't heard that the morning is solved doesn't change its score" {
  tab = open_tab("/?morning=5")
  keep_only(tab, tassels_and_hen)
  solved = save_of(friday_solved(after: misses(14)))
  save_unheard(tab, friday, solved)
  tab.click(each("Replay", "Give as answer"))
  expect has_saved(tab, friday, solved)
  expect efforts(tab)[0] == "17 tries, to get down to 2 steps"
  expect tab.is_visible("Friday, 3 tassels") and says_turned_away(tab)
}

test "a replay on a morning that was solved meanwhile shows the comic, and says why" {
  tab = open_tab("/?morning=5")
  keep_only(tab, tassels_and_hen)
  save_unheard(tab, friday, save_of(friday_solved()))
  replay(tab)
  expect tab.texts(css(".caption"))
    == ["3. Trim her toenails", "17. Pull on her socks", "And so she sat."]
  expect efforts(tab)[0] == "3 tries, to get down to 2 steps"
  expect tab.count(css(".award .earned")) == 3 and says_turned_away(tab)
}

// Monday's cause, and a spare step on either side of its first.
const cards: List<Int> = [1, 10, 12, 22]

// A routine of those cards, with a bit for each.
type Pick = Int where 1 <= it < 16

type Move = replay | answer

table button(move: Move) -> (Str, Str) {
  :replay => ("Replay", "#replay-cost")
  :answer => ("Give as answer", "#answer-cost")
}

fn cards_of(pick: Pick) -> List<Int> {
  var kept = List<Int>()
  for bit, card in cards {
    if (pick >> bit) % 2 == 1 { kept.push(card) }
  }

  kept
}

fn attempt_picking(picks: Set<Pick>) -> Attempt {
  var tries = List<List<Int>>()
  for pick in picks { tries.push(cards_of(pick)) }
  attempt_of(tries)
}

fn monday_playing(round: Round, attempt: Attempt) -> Save {
  match round {
    :scored => save_of(attempt)
    :second => panic("Monday has no other grudge")
    :practice => save_of(monday_solved, practice: attempt)
  }
}

fn monday_save(tab: BrowserTab) -> Save {
  json.try_decode<Save>(saved_text(tab, monday) else "") else panic("it was saved")
}

fn monday_attempt(tab: BrowserTab, round: Round) -> Attempt {
  save = monday_save(tab)
  if round == :scored { save.scored() } else { save.practice else panic("it was begun") }
}

// The number in "up to 4 tries to check", or 0 for "free".
fn tries_in(words: Str) -> Int {
  words.split(' ').list().filter_map(word => word.to_int()).sum()
}

test "whatever a tab has missed, a move costs no more than its button said, and says what it cost" (
  shown: Set<Pick>,
  newest: Set<Pick>,
  chosen: Pick,
  move: Move,
  is_scored: Bool,
) {
  set_time_limit(120s)
  round = if is_scored { Round.scored } else { :practice }
  tab = open_saved(monday, monday_playing(round, attempt_picking(shown)))
  keep_only(tab, cards_of(chosen))
  (label, cost) = button(move)
  if tab.is_disabled(label) { return }
  quoted = tries_in(tab.texts(css(cost))[0])

  before = attempt_picking(newest)
  save_unheard(tab, monday, monday_playing(round, before))
  tab.click(label)
  after = monday_attempt(tab, round)
  expect has_saved(tab, monday, monday_playing(round, after))
  paid = after.tries.size - before.tries.size
  expect after.tries[..before.tries.size] == before.tries
  expect paid <= quoted
  is_refused = headline(tab) == "That's not the answer yet."
  if is_refused {
    said = if paid == 0 { "already showed that." } else { "took {paid.with_noun("try", "tries")}." }
    expect detail(tab).ends_with(said)
  }

  // Either the move is made, or the page says why not.
  was_made = is_refused or tab.is_visible("Skip to the end") or tab.is_visible("Why Dolores sat")
  expect says_turned_away(tab) == not was_made
  if not was_made { expect after == before }

  // A move is only turned away if a try that it counted on has gone.
  if every pick in shown { newest.has(pick) } {
    expect after.tries.has(positions_of(cards_of(chosen)))
  }
}

// How far a morning has got. The last four are only for Friday, which has a second hunt.
type Stage =
  | unsolved
  | solved
  | practicing
  | practiced
  | begun
  | won
  | given_up
  | won_and_practicing

const monday_stages: List<Stage> = [:unsolved, :solved, :practicing, :practiced]

const friday_stages: List<Stage> = [
  :unsolved, :solved, :begun, :won, :given_up, :won_and_practicing,
]

fn save_at(morning: Int, stage: Stage) -> Save {
  solved = if morning == monday { monday_solved } else { friday_solved() }
  begun = attempt_of([[1]])
  won = attempt_of(
    [[1], tassels_and_hen, [11, 13, 21, 25], [9, 11, 13, 21]],
    answer: tassels_and_hen,
  )

  match stage {
    :unsolved => save_of(begun)
    :solved => save_of(solved)
    :practicing => save_of(solved, practice: begun)
    :practiced => save_of(solved, practice: solved)
    :begun => save_of(solved, second: begun)
    :won => save_of(solved, second: won)
    :given_up => save_of(solved, second: begun, practice: begun)
    :won_and_practicing => save_of(solved, second: won, practice: begun)
  }
}

// Opens a tab at one stage, and moves the save on to another without the tab's hearing of it.
fn open_behind(morning: Int, shown: Stage, newest: Stage) -> BrowserTab {
  tab = open_saved(morning, save_at(morning, shown))
  save_unheard(tab, morning, save_at(morning, newest))
  tab
}

test "a move is turned away, and says so, unless its round is still being played" {
  set_time_limit(120s)
  shown = each(Stage.unsolved, :practicing)
  newest = monday_stages[each(0..monday_stages.size)]
  tab = open_behind(monday, shown, newest)
  keep_only(tab, [10, 22])
  tab.click(each("Replay", "Give as answer"))
  expect says_turned_away(tab) == (newest != shown)
  expect has_saved(tab, monday, save_at(monday, newest)) == (newest != shown)
  expect is_practice(tab) == (newest is :practicing | :practiced)
  if newest != :unsolved { expect monday_save(tab).scored() == monday_solved }
}

test "Start over in a tab that's behind erases no scored try, and no round that it didn't ask about" {
  set_time_limit(120s)
  shown = each(Stage.solved, :practicing, :practiced)
  newest = monday_stages[each(0..monday_stages.size)]
  tab = open_behind(monday, shown, newest)
  tab.click("Start over")
  tab.click(if shown == :solved { "Practice" } else { "Erase" })

  // A round that's been solved since is still the one that was asked about.
  may_start =
    newest == :solved or newest == shown or (shown == :practicing and newest == :practiced)
  expect says_turned_away(tab) == not may_start
  fresh = save_of(monday_solved, practice: Attempt {})
  expect has_saved(tab, monday, if may_start { fresh } else { save_at(monday, newest) })
}

fn has_rosette(tab: BrowserTab) -> Bool { tab.count(css("nav .rosette")) == 1 }

test "a move is only spent in a second hunt if it was meant for one, and that's still open" {
  set_time_limit(120s)
  shown = each(Stage.unsolved, :begun, :given_up)
  newest = friday_stages[each(0..friday_stages.size)]
  tab = open_behind(friday, shown, newest)
  keep_only(tab, tassels_and_hen)
  button = each("Replay", "Give as answer")
  tab.click(button)
  is_made = newest == shown or (shown == :given_up and newest == :won_and_practicing)
  expect says_turned_away(tab) == not is_made
    and has_saved(tab, friday, save_at(friday, newest)) == not is_made
  has_won = is_made and shown == :begun and button == "Give as answer"
  expect has_rosette(tab) == (has_won or newest is :won | :won_and_practicing)
}

test "the offer is turned away once the second hunt is over, and keeps another tab's tries" {
  newest = friday_stages[each(0..friday_stages.size)]
  tab = open_behind(friday, :solved, newest)
  tab.click(offer)
  is_open = newest is :solved | :begun
  expect is_second_hunt(tab) == is_open and says_turned_away(tab) == not is_open
  if is_open { expect tries(tab) == Int(newest == :begun) }
  if newest != :solved { expect has_saved(tab, friday, save_at(friday, newest)) }
}

test "Start over in a tab that's behind keeps a rosette, and gives up no hunt that it didn't ask about" {
  set_time_limit(120s)
  shown = each(Stage.solved, :won, :given_up)
  newest = friday_stages[each(0..friday_stages.size)]
  tab = open_behind(friday, shown, newest)
  tab.click("Start over")
  tab.click(if shown == :given_up { "Erase" } else { "Practice" })
  may_start = match newest {
    :unsolved => false
    :solved | :begun => shown == :solved
    :won => true
    :given_up | :won_and_practicing => shown == :given_up
    :practicing | :practiced => panic("these are only tried on Monday")
  }

  before = save_at(friday, newest)
  expect says_turned_away(tab) == not may_start
  expect has_saved(
    tab,
    friday,
    if may_start { Save { ..before, practice: Attempt {} } } else { before },
  )
  expect has_rosette(tab) == (newest is :won | :won_and_practicing)
}

test "in a second hunt, a move that could now cost more than its button said is turned away" {
  tab = open_saved(friday, save_of(friday_solved(), second: attempt_of([tassels_and_hen])))
  save_unheard(tab, friday, save_at(friday, :begun))
  expect tab.texts(css("#replay-cost, #answer-cost")) == ["free", "up to 2 tries to check"]
  tab.click(each("Replay", "Give as answer"))
  expect says_turned_away(tab) and has_saved(tab, friday, save_at(friday, :begun))
}

test "an answer is turned away if another tab has given the second hunt up" {
  tab = hunt_again(friday, toenails_and_socks)
  keep_only(tab, tassels_and_hen)
  given_up = save_of(friday_solved(), second: Attempt {}, practice: Attempt {})
  save_unheard(tab, friday, given_up)
  tab.click("Give as answer")
  expect says_turned_away(tab) and is_practice(tab) and tries(tab) == 0
  expect tab.is_visible("Friday, 3 tassels") and has_saved(tab, friday, given_up)
}

// The browser was cleared, and Friday was solved again with her other grudge.
test "a move that has become old news is turned away, and shows no hum" {
  tab = open_saved(friday, save_at(friday, :begun))
  save_unheard(tab, friday, save_of(attempt_of([], answer: tassels_and_hen), second: Attempt {}))
  keep_only(tab, [3, 7] + tassels_and_hen)
  tab.click(each("Replay", "Give as answer"))
  expect says_turned_away(tab) and headline(tab) == "That's old news, so it costs no try."
  expect tab.count(css(".mark.hummed")) == 0 and tries(tab) == 0
}
