// A tab that's been asleep shows one save, while storage may hold any other.
import json
import test_tabs { BrowserTab, css, open_blank_tab }
import ./attempt { Attempt }
import ./driver {
  detail, headline, is_practice, is_second_hunt, keep_only, offer, open_friday_saved_as,
  says_turned_away, tries,
}
import ./save { Round, Save }

with test_tabs

const key = "llama.morning.1"

// Monday's cause, and a spare step on either side of its first.
const cards: List<Int> = [1, 10, 12, 22]

// A routine of those cards, with a bit for each.
type Pick = Int where 1 <= it < 16

type Move = replay | answer

table button(move: Move) -> (Str, Str) {
  :replay => ("Replay", "#replay-cost")
  :answer => ("Give as answer", "#answer-cost")
}

fn cards_of(pick: Pick) -> List<Int> {
  var kept = List<Int>()
  for bit, card in cards {
    if (pick >> bit) % 2 == 1 { kept.push(card) }
  }

  kept
}

fn positions_of(pick: Pick) -> List<Int> { cards_of(pick).map(card => card - 1) }

fn attempt_of(picks: Set<Pick>) -> Attempt {
  var attempt = Attempt {}
  for pick in picks { attempt.tries.push(positions_of(pick)) }
  attempt
}

// Monday, solved in four tries.
const score = Attempt { tries: [[0], [9, 21], [21], [9]], answer: [9, 21] }

fn save_of(round: Round, attempt: Attempt) -> Save {
  match round {
    :scored => Save { tries: attempt.tries, answer: attempt.answer }
    :second => panic("Monday has no other grudge")
    :practice => Save { tries: score.tries, answer: score.answer, practice: attempt }
  }
}

fn stored(tab: BrowserTab) -> Save {
  json.try_decode<Save>(tab.stored(:local, key) else "") else panic("it was saved")
}

fn stored_round(tab: BrowserTab, round: Round) -> Attempt {
  save = stored(tab)
  if round == :scored { save.scored() } else { save.practice else panic("it was begun") }
}

// The number in "up to 4 tries to check", or 0 for "free".
fn tries_in(words: Str) -> Int {
  words.split(' ').list().filter_map(word => word.to_int()).sum()
}

test "whatever a tab has missed, a move costs no more than its button said, and says what it cost" (
  shown: Set<Pick>,
  newest: Set<Pick>,
  chosen: Pick,
  move: Move,
  is_scored: Bool,
) {
  set_time_limit(120s)
  round = if is_scored { Round.scored } else { :practice }
  tab = open_blank_tab()
  tab.store(:local, key, json.encode(save_of(round, attempt_of(shown))))
  tab.visit("/")
  keep_only(tab, cards_of(chosen))
  (label, cost) = button(move)
  if tab.is_disabled(label) { return }
  quoted = tries_in(tab.texts(css(cost))[0])

  before = attempt_of(newest)
  tab.store(:local, key, json.encode(save_of(round, before)), is_heard: false)
  tab.click(label)
  after = stored_round(tab, round)
  expect stored(tab) == save_of(round, after)
  paid = after.tries.size - before.tries.size
  expect after.tries[..before.tries.size] == before.tries
  expect paid <= quoted
  is_refused = headline(tab) == "That's not the answer yet."
  if is_refused {
    said = if paid == 0 { "already showed that." } else { "took {paid.with_noun("try", "tries")}." }
    expect detail(tab).ends_with(said)
  }

  // Either the move is made, or the page says why not.
  was_made = is_refused or tab.is_visible("Skip to the end") or tab.is_visible("Why Dolores sat")
  expect says_turned_away(tab) == not was_made
  if not was_made { expect after == before }

  // A move is only turned away if a try that it counted on has gone.
  if every pick in shown { newest.has(pick) } { expect after.tries.has(positions_of(chosen)) }
}

// How far a morning has got.
type Stage = hunting | solved | practicing | practiced

fn save_at(stage: Stage) -> Save {
  begun = Attempt { tries: [[0]] }
  match stage {
    :hunting => save_of(:scored, begun)
    :solved => save_of(:scored, score)
    :practicing => save_of(:practice, begun)
    :practiced => save_of(:practice, score)
  }
}

// Opens a tab at one stage, and moves the save on to another without the tab's hearing of it.
fn open_behind(shown: Stage, newest: Stage) -> BrowserTab {
  tab = open_blank_tab()
  tab.store(:local, key, json.encode(save_at(shown)))
  tab.visit("/")
  tab.store(:local, key, json.encode(save_at(newest)), is_heard: false)
  tab
}

test "a move is turned away, and says so, unless its round is still being played" {
  set_time_limit(120s)
  shown = each(Stage.hunting, :practicing)
  newest = each(Stage.hunting, :solved, :practicing, :practiced)
  tab = open_behind(shown, newest)
  keep_only(tab, [10, 22])
  tab.click(each("Replay", "Give as answer"))
  expect says_turned_away(tab) == (newest != shown)
  expect (stored(tab) == save_at(newest)) == (newest != shown)
  expect is_practice(tab) == (newest is :practicing | :practiced)
  if newest != :hunting { expect stored(tab).scored() == score }
}

test "Start over in a tab that's behind erases no scored try, and no round that it didn't ask about" {
  set_time_limit(120s)
  shown = each(Stage.solved, :practicing, :practiced)
  newest = each(Stage.hunting, :solved, :practicing, :practiced)
  tab = open_behind(shown, newest)
  tab.click("Start over")
  tab.click(if shown == :solved { "Practice" } else { "Erase" })

  // A round that's been solved since is still the one that was asked about.
  may_start =
    newest == :solved or newest == shown or (shown == :practicing and newest == :practiced)
  expect says_turned_away(tab) == not may_start
  expect stored(tab) == if may_start { save_of(:practice, Attempt {}) } else { save_at(newest) }
}

// How far Friday has got, after the toenails and the socks.
type Later = unsolved | offered | begun | won | given_up | won_and_practicing

const friday_key = "llama.morning.5"
const tassels_and_hen: List<Int> = [9, 11, 13, 21, 25]

fn friday_at(stage: Later) -> Save {
  solved = Save { tries: [[2, 16], [16], [2]], answer: [2, 16] }
  begun = Attempt { tries: [[0]] }
  won = Attempt {
    tries: [[0], [8, 10, 12, 20, 24], [10, 12, 20, 24], [8, 10, 12, 20]],
    answer: [8, 10, 12, 20, 24],
  }

  match stage {
    :unsolved => Save { tries: [[0]] }
    :offered => solved
    :begun => Save { ..solved, second: begun }
    :won => Save { ..solved, second: won }
    :given_up => Save { ..solved, second: begun, practice: begun }
    :won_and_practicing => Save { ..solved, second: won, practice: begun }
  }
}

fn open_friday_behind(shown: Save, newest: Save) -> BrowserTab {
  tab = open_friday_saved_as(json.encode(shown))
  tab.store(:local, friday_key, json.encode(newest), is_heard: false)
  tab
}

fn holds(tab: BrowserTab, save: Save) -> Bool {
  tab.stored(:local, friday_key) == json.encode(save)
}

fn has_rosette(tab: BrowserTab) -> Bool { tab.count(css("nav .rosette")) == 1 }

test "a move is only spent in a second hunt if it was meant for one, and that's still open" {
  set_time_limit(120s)
  shown = each(Later.unsolved, :begun, :given_up)
  newest = Later.all[each(0..Later.all.size)]
  tab = open_friday_behind(friday_at(shown), friday_at(newest))
  keep_only(tab, tassels_and_hen)
  button = each("Replay", "Give as answer")
  tab.click(button)
  is_made = newest == shown or (shown == :given_up and newest == :won_and_practicing)
  expect says_turned_away(tab) == not is_made and holds(tab, friday_at(newest)) == not is_made
  has_won = is_made and shown == :begun and button == "Give as answer"
  expect has_rosette(tab) == (has_won or newest is :won | :won_and_practicing)
}

test "the offer is turned away once the second hunt is over, and keeps another tab's tries" {
  newest = Later.all[each(0..Later.all.size)]
  tab = open_friday_behind(friday_at(:offered), friday_at(newest))
  tab.click(offer)
  is_open = newest is :offered | :begun
  expect is_second_hunt(tab) == is_open and says_turned_away(tab) == not is_open
  if is_open { expect tries(tab) == Int(newest == :begun) }
  if newest != :offered { expect holds(tab, friday_at(newest)) }
}

test "Start over in a tab that's behind keeps a rosette, and gives up no hunt that it didn't ask about" {
  set_time_limit(120s)
  shown = each(Later.offered, :won, :given_up)
  newest = Later.all[each(0..Later.all.size)]
  tab = open_friday_behind(friday_at(shown), friday_at(newest))
  tab.click("Start over")
  tab.click(if shown == :given_up { "Erase" } else { "Practice" })
  may_start = match newest {
    :unsolved => false
    :offered | :begun => shown == :offered
    :won => true
    :given_up | :won_and_practicing => shown == :given_up
  }

  before = friday_at(newest)
  expect says_turned_away(tab) == not may_start
  expect holds(tab, if may_start { Save { ..before, practice: Attempt {} } } else { before })
  expect has_rosette(tab) == (newest is :won | :won_and_practicing)
}

test "in a second hunt, a move that could now cost more than its button said is turned away" {
  tab = open_friday_behind(
    Save { ..friday_at(:offered), second: Attempt { tries: [[8, 10, 12, 20, 24]] } },
    friday_at(:begun),
  )
  expect tab.texts(css("#replay-cost, #answer-cost")) == ["free", "up to 2 tries to check"]
  tab.click(each("Replay", "Give as answer"))
  expect says_turned_away(tab) and holds(tab, friday_at(:begun))
}

// The browser was cleared, and Friday was solved again with her other grudge.
test "a move that has become old news is turned away, and shows no hum" {
  tab = open_friday_behind(friday_at(:begun), Save {
    answer: [8, 10, 12, 20, 24],
    second: Attempt {},
  })

  keep_only(tab, [3, 7] + tassels_and_hen)
  tab.click(each("Replay", "Give as answer"))
  expect says_turned_away(tab) and headline(tab) == "That's old news, so it costs no try."
  expect tab.count(css(".mark.hummed")) == 0 and tries(tab) == 0
}
