// A tab that's been asleep shows one save, while storage may hold any other.
import json
import test_tabs { BrowserTab, css, open_blank_tab }
import ./attempt { Attempt }
import ./driver { detail, headline, keep_only, says_turned_away }

with test_tabs

const key = "llama.morning.1"

// Monday's cause, and a spare step on either side of its first.
const cards: List<Int> = [1, 10, 12, 22]

// A routine of those cards, with a bit for each.
type Pick = Int where 1 <= it < 16

type Move = replay | answer

table button(move: Move) -> (Str, Str) {
  :replay => ("Replay", "#replay-cost")
  :answer => ("Give as answer", "#answer-cost")
}

fn cards_of(pick: Pick) -> List<Int> {
  var kept = List<Int>()
  for bit, card in cards {
    if (pick >> bit) % 2 == 1 { kept.push(card) }
  }

  kept
}

fn positions_of(pick: Pick) -> List<Int> { cards_of(pick).map(card => card - 1) }

fn save_of(picks: Set<Pick>) -> Attempt {
  var save = Attempt {}
  for pick in picks { save.tries.push(positions_of(pick)) }
  save
}

fn stored(tab: BrowserTab) -> Attempt {
  json.try_decode<Attempt>(tab.stored(:local, key) else "") else panic("it was saved")
}

// The number in "up to 4 tries to check", or 0 for "free".
fn tries_in(words: Str) -> Int {
  words.split(' ').list().filter_map(word => word.to_int()).sum()
}

test "whatever a tab has missed, a move costs no more than its button said, and says what it cost" (
  shown: Set<Pick>,
  newest: Set<Pick>,
  chosen: Pick,
  move: Move,
) {
  set_time_limit(120s)
  tab = open_blank_tab()
  tab.store(:local, key, json.encode(save_of(shown)))
  tab.visit("/")
  keep_only(tab, cards_of(chosen))
  (label, cost) = button(move)
  if tab.is_disabled(label) { return }
  quoted = tries_in(tab.texts(css(cost))[0])

  before = save_of(newest)
  tab.store(:local, key, json.encode(before), is_heard: false)
  tab.click(label)
  after = stored(tab)
  paid = after.tries.size - before.tries.size
  expect after.tries[..before.tries.size] == before.tries
  expect paid <= quoted
  is_refused = headline(tab) == "That's not the answer yet."
  if is_refused {
    said = if paid == 0 { "already showed that." } else { "took {paid.with_noun("try", "tries")}." }
    expect detail(tab).ends_with(said)
  }

  // Either the move is made, or the page says why not.
  was_made = is_refused or tab.is_visible("Skip to the end") or tab.is_visible("Why Dolores sat")
  expect says_turned_away(tab) == not was_made
  if not was_made { expect after == before }

  // A move is only turned away if a try that it counted on has gone.
  if every pick in shown { newest.has(pick) } { expect after.tries.has(positions_of(chosen)) }
}
